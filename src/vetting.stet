// The proof that rulings never raise the headline, and leave no trace once they're undone. Nothing
// calls this code. `work_out` gives an open count's results.
import ../share/meanings { Meanings }
import ../share/never_higher
import ../share/pooling { Results, Totals }
import ./access { Viewer }
import ./results
import ./state { State }

pub fn rulings_never_raise_the_headline(db: State, viewer: Viewer) -> ProofOnly<Bool> {
  claim result

  (vetted, ruled) = (results.work_out(db, viewer), results.meanings_for(db, viewer))
  (all, kept) = (access.sightings(db, viewer), results.counted(db, viewer))
  (reported, counted) = (results.entries_for(all), results.entries_for(kept))
  unvetted = pooling.pool(viewer.count.plan, reported, Meanings {})
  pooled = pooling.pool(viewer.count.plan, counted, ruled)
  prove vetted.totals.at_least == pooled.totals.at_least
  prove every i in 0..kept.size { all.has(kept[i]) }
  prove every i in 0..counted.size {
    any j in 0..all.size { all[j] == kept[i] and reported[j] == counted[i] }
  }

  proof never_higher.than_unvetted(viewer.count.plan, reported, counted, ruled)
  proof_only(vetted.totals.at_least <= unvetted.totals.at_least)
}

pub fn no_rulings_leave_it_unvetted(db: State, viewer: Viewer) -> ProofOnly<Bool> {
  claim result

  id = viewer.count_id()
  if db.name_rulings.count_under(id) + db.set_aside.count_under(id) > 0 { return proof_only(true) }
  reported = db.sightings.count_under(id)
  (vetted, ruled) = (results.work_out(db, viewer), results.meanings_for(db, viewer))
  (all, kept) = (access.sightings(db, viewer), results.counted(db, viewer))
  unvetted = pooling.pool(viewer.count.plan, results.entries_for(all), Meanings {})
  prove every sighting_id: Text { not db.set_aside.has((id, sighting_id)) }
  prove identical(kept, all)
  rulings = access.name_rulings(db, viewer)
  prove rulings.is_empty()
  prove identical(ruled, Meanings {})
  changed_since = access.count_changed_since(db, viewer)
  prove changed_since == 0 and vetted.totals.changed_since == 0
  prove reported == all.size
  prove vetted.totals.set_aside == 0
  prove identical(vetted.species, unvetted.species)
  doubtful = all.count(((_, saved)) => saved.details.is_doubtful())
  prove vetted.totals.doubtful == doubtful
  proof_only(
    identical(vetted, Results { ..unvetted, totals: Totals { ..unvetted.totals, doubtful } })
  )
}
