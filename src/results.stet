// The results that a count's watchers are sent.
import server/backend { User }
import server/private_rows { Private }
import ../share/meanings { Meanings }
import ../share/names
import ../share/pooling { Entry, Results, Totals }
import ./access { Viewer }
import ./state { FinalSpecies, FinalTotals, Sighting, State }

export query of_count(user: User, db: State, id: Text) -> Results {
  claim succeeds == (db.counts.has(id) and db.watchers.has((id, user.id)))
  claim if succeeds and db.counts.row(id) is some(count) { identical(result.plan, count.plan) }

  claim if succeeds and db.counts.row(id) is some(count) and not count.is_closed {
    identical(result, work_out(db, access.viewer(db, user, id)))
  }

  // No rule for names or for counting has a say in a closed count's.
  claim if succeeds and db.counts.row(id) is some(count) and count.is_closed {
    are_saved_as_final(db, id, result)
  }

  viewer = access.viewer(db, user, id)
  if not viewer.count.is_closed { return work_out(db, viewer) }
  totals = access.final_totals(db, viewer)
  species = List.filled_by(totals.rows(), place => access.final_species(db, viewer, place))
  Results { plan: viewer.count.plan, species, totals }
}

pub fn totals_for(db: State, viewer: Viewer) -> Totals {
  if viewer.count.is_closed { access.final_totals(db, viewer) } else { work_out(db, viewer).totals }
}

pub fn work_out(db: State, viewer: Viewer) -> Results {
  // So what's proved of `pool` is true of this, with the saved plan, the saved rulings on names,
  // and every saved sighting that isn't set aside.
  spec kept = counted(db, viewer)
  spec expected = pooling.pool(viewer.count.plan, entries_for(kept), meanings_for(db, viewer))
  claim identical(result, Results { ..expected, totals: result.totals })
  claim Totals { ..result.totals, set_aside: 0, changed_since: 0, doubtful: 0 } == expected.totals
  claim result.totals.reported() == db.sightings.count_under(viewer.count_id())
  claim result.totals.changed_since == access.count_changed_since(db, viewer)
  claim result.totals.doubtful == kept.count(((_, saved)) => saved.details.is_doubtful())

  sightings = counted(db, viewer)
  var pooled = pooling.pool(viewer.count.plan, entries_for(sightings), meanings_for(db, viewer))
  pooled.totals.set_aside = db.sightings.count_under(viewer.count_id()) - sightings.size
  pooled.totals.changed_since = access.count_changed_since(db, viewer)
  pooled.totals.doubtful = sightings.count(((_, saved)) => saved.details.is_doubtful())
  pooled
}

pub fn counted(db: State, viewer: Viewer) -> List<(Text, Sighting)> {
  claim result == access.sightings(db, viewer)
    .filter(((id, _)) => not db.set_aside.has((viewer.count_id(), id)))

  var sightings = access.sightings(db, viewer)
  sightings.retain(((id, _)) => not db.set_aside.has((viewer.count_id(), id)))
  sightings
}

pub fn meanings_for(db: State, viewer: Viewer) -> Meanings {
  Meanings(access.name_rulings(db, viewer).map(((_, saved)) => copy saved))
}

pub fn entries_for(sightings: [(Text, Sighting)]) -> List<Entry> {
  claim result.size == sightings.size
  claim every i in 0..result.size {
    result[i].name_id == names.key(sightings[i].1.details.species)
      and result[i].report == sightings[i].1.details.report()
  }

  sightings.map(((_, saved)) => Entry {
    name_id: names.key(saved.details.species),
    name: saved.details.species.trim(),
    report: saved.details.report(),
  })
}

// ## Final results

pub spec fn are_saved_as_final(db: State, id: Str, pooled: Results) -> Bool {
  db.final_totals.row(id) == Private(id, FinalTotals { totals: pooled.totals })
    and pooled.species.size == pooled.totals.rows()
    and every place in 0..pooled.species.size {
      db.final_species.row((id, place))
        == Private(id, FinalSpecies { species: pooled.species[place] })
    }
}

pub fn make_final(edit db: State, id: Str, pooled: Results) {
  proved require pooled.species.size == pooled.totals.rows()
  claim are_saved_as_final(db, id, pooled)

  db.final_totals.insert(id, Private(id, FinalTotals { totals: pooled.totals }))
  for place, species in pooled.species {
    db.final_species.insert((id, place), Private(id, FinalSpecies { species }))
  }
}
