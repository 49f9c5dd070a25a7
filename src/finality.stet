// The proof that closing fixes a count's results. Nothing calls this code.
import calls { Seen }
import server/backend { User }
import ../share/pooling { Totals }
import ./counts
import ./results
import ./state { State }

// Whatever a later version makes of the sightings, everyone is sent the results from just before
// the closing, with the totals that the leader confirmed.
pub fn closing_fixes_results(
  leader: User,
  watcher: User,
  edit db: State,
  id: Text,
  seen: Seen<Totals>,
  later: State,
) -> ProofOnly<Bool> {
  claim if succeeds { result }

  if counts.one(leader, db, id).is_closed { return proof_only(true) }
  at_closing = results.of_count(leader, db, id)
  counts.close(leader, edit db, id, seen)
  db.sightings = copy later.sightings
  shown = results.of_count(watcher, db, id)
  prove at_closing.totals == seen.value
  prove results.are_saved_as_final(db, id, at_closing)
  prove identical(shown.plan, at_closing.plan)
  prove identical(shown.totals, at_closing.totals)
  prove every i in 0..shown.species.size { shown.species[i] == at_closing.species[i] }
  prove identical(shown, at_closing)
  proof_only(identical(shown, at_closing) and counts.one(watcher, db, id).totals == seen.value)
}
