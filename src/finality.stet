// The proof that closing fixes a count's results. Nothing calls this code.
import calls { Seen }
import server/backend { User }
import ../share/pooling { Results, Totals }
import ./counts
import ./results
import ./state { State }

// Whatever a later version makes of the sightings and the rulings, everyone is sent the results
// from just before the closing, with the totals that the leader confirmed.
pub fn closing_fixes_results(
  leader: User,
  watcher: User,
  edit db: State,
  id: Text,
  seen: Seen<Totals>,
  later: State,
) -> ProofOnly<Bool> {
  claim if succeeds { result }

  if counts.one(leader, db, id).is_closed { return proof_only(true) }
  at_closing = results.of_count(leader, db, id)
  counts.close(leader, edit db, id, seen)
  db.sightings = copy later.sightings
  db.name_rulings = copy later.name_rulings
  db.set_aside = copy later.set_aside
  shown = results.of_count(watcher, db, id)
  prove at_closing.totals == seen.value
  prove results.are_saved_as_final(db, id, at_closing)
  prove identical(shown.plan, at_closing.plan)
  proof just_one_is_saved(db, id, shown, at_closing)
  proof_only(identical(shown, at_closing) and counts.one(watcher, db, id).totals == seen.value)
}

proof fn just_one_is_saved(db: State, id: Text, one: Results, other: Results) {
  require results.are_saved_as_final(db, id, one) and results.are_saved_as_final(db, id, other)
  require identical(one.plan, other.plan)
  claim identical(one, other)

  prove identical(one.totals, other.totals)
  prove every i in 0..one.species.size { one.species[i] == other.species[i] }
}
