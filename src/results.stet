// The results that a count's watchers are sent.
import server/backend { User }
import server/private_rows { Private }
import server/rules
import ../share/names
import ../share/pooling { Entry, Results }
import ./access { Viewer }
import ./state { FinalResults, Sighting, State, database }

export query of_count(user: User, db: State, id: Text) -> Results {
  claim succeeds == (db.counts.has(id) and db.watchers.has((id, user.id)))

  // So what's proved of `pool` is true of the reply, with the saved plan and every saved sighting.
  claim if succeeds and db.counts.row(id) is some(count) and not count.is_closed {
    identical(
      result,
      pooling.pool(count.plan, entries_for(access.sightings(db, access.viewer(db, user, id)))),
    )
  }

  // No rule for names or for counting has a say in a closed count's.
  claim if succeeds and db.counts.row(id) is some(count) and count.is_closed {
    db.final_results.row(id)
      == Private(id, FinalResults { species: result.species, totals: result.totals })
  }

  shown_to(db, access.viewer(db, user, id))
}

pub fn shown_to(db: State, viewer: Viewer) -> Results {
  if not viewer.count.is_closed { return work_out(db, viewer) }
  FinalResults { species, totals } = access.final_results(db, viewer)
  Results { plan: viewer.count.plan, species, totals }
}

pub fn work_out(db: State, viewer: Viewer) -> Results {
  pooling.pool(viewer.count.plan, entries_for(access.sightings(db, viewer)))
}

pub fn make_final(edit db: State, id: Str, take pooled: Results) {
  Results { species, totals, .. } = take pooled
  db.final_results.insert(id, Private(id, FinalResults { species, totals }))
}

// Earlier releases closed a count without saving its results. This is done before any request, so
// that they're fixed even if nobody looks at them until the rules have changed.
pub fn finish_earlier_closings() {
  for id in database.state().counts.all().keys() {
    if lacks_final_results(database.state(), id) {
      database.change(rules.no_caller(), (db, _) => finish_closing(edit db, id))
    }
  }
}

fn lacks_final_results(db: State, id: Str) -> Bool {
  db.counts.get(id)?.is_closed == true and not db.final_results.has(id)
}

pub fn finish_closing(edit db: State, id: Str) {
  if lacks_final_results(db, id) and db.counts.get(id) is some(count) {
    make_final(edit db, id, work_out(db, access.viewer_at_start(id, count)))
  }
}

fn entries_for(sightings: [(Text, Sighting)]) -> List<Entry> {
  claim result.size == sightings.size
  claim every i in 0..result.size {
    result[i].species_id == names.key(sightings[i].1.details.species)
      and result[i].report == sightings[i].1.details.report()
  }

  sightings.map(((_, saved)) => Entry {
    species_id: names.key(saved.details.species),
    name: saved.details.species.trim(),
    report: saved.details.report(),
  })
}
