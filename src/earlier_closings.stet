// Earlier releases closed a count without saving its results, so they're worked out here, once.
// They follow today's rules, apart from the rows' spellings. The first releases compared names
// differently, so these may not be the numbers that such a count showed.
import server/rules
import ../share/pooling { Results, SpeciesResult }
import ./access { Viewer }
import ./results
import ./state { State, database }

// This is done before any request, so that they're fixed even if nobody looks at them until the
// rules have changed.
pub fn finish_all() {
  for id in database.state().counts.all().keys() {
    if lacks_final_results(database.state(), id) {
      database.change(rules.no_caller(), (db, _) => finish(edit db, id))
    }
  }
}

fn lacks_final_results(db: State, id: Str) -> Bool {
  db.counts.get(id)?.is_closed == true and not db.final_totals.has(id)
}

pub fn finish(edit db: State, id: Str) {
  claim if (old db).counts.row(id) is some(count)
      and count.is_closed
      and not (old db).final_totals.has(id) {
    results.are_saved_as_final(
      db,
      id,
      with_first_spellings(old db, access.viewer_at_start(id, count)),
    )
  }

  if lacks_final_results(db, id) and db.counts.get(id) is some(count) {
    results.make_final(edit db, id, with_first_spellings(db, access.viewer_at_start(id, count)))
  }
}

// Those releases spelled a row as its first report does, even with a question mark.
fn with_first_spellings(db: State, viewer: Viewer) -> Results {
  spec today = results.work_out(db, viewer)
  claim identical(result, Results { ..today, species: result.species })
  claim result.species.size == today.species.size
  claim every i in 0..today.species.size {
    result.species[i] == SpeciesResult { ..today.species[i], name: result.species[i].name }
  }

  var first_spellings = Map<Text, Text>()
  for entry in results.entries_for(results.counted(db, viewer)) {
    _ = first_spellings.get_or_insert(entry.name_id, entry.name)
  }

  pooled = results.work_out(db, viewer)
  species = pooled.species.map(one => SpeciesResult {
    ..one,
    name: first_spellings.get(one.id) else one.name,
  })

  Results { ..pooled, species }
}
