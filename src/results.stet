// The results that a count's watchers are sent.
import server/backend { User }
import ../share/names
import ../share/pooling { Entry, Results }
import ./access { Viewer }
import ./state { Sighting, State }

export query of_count(user: User, db: State, id: Text) -> Results {
  claim succeeds == (db.counts.has(id) and db.watchers.has((id, user.id)))

  // So what's proved of `pool` is true of the reply, with the saved plan and every saved sighting.
  claim if succeeds {
    db.counts.row(id) is some(count)
      and identical(
        result,
        pooling.pool(count.plan, entries_for(access.sightings(db, access.viewer(db, user, id)))),
      )
  }

  work_out(db, access.viewer(db, user, id))
}

pub fn work_out(db: State, viewer: Viewer) -> Results {
  pooling.pool(viewer.count.plan, entries_for(access.sightings(db, viewer)))
}

fn entries_for(sightings: [(Text, Sighting)]) -> List<Entry> {
  claim result.size == sightings.size
  claim every i in 0..result.size {
    result[i].species_id == names.key(sightings[i].1.details.species)
      and result[i].report == sightings[i].1.details.report()
  }

  sightings.map(((_, saved)) => Entry {
    species_id: names.key(saved.details.species),
    name: saved.details.species.trim(),
    report: saved.details.report(),
  })
}
