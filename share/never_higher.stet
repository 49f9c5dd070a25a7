// The proof that no rulings make the headline, "At least", higher than it would be with none. None
// of this runs.
import ./clock { Minute }
import ./meanings { Meanings }
import ./plan { Plan }
import ./pooling { Entry, SpeciesResult }
import ./tally { Report }

// `counted` is what's left of `reported` once any sightings have been set aside.
pub proof fn than_unvetted(plan: Plan, reported: [Entry], counted: [Entry], meanings: Meanings) {
  require every entry in counted { reported.has(entry) }
  claim pooling.pool(plan, counted, meanings).totals.at_least
    <= pooling.pool(plan, reported, Meanings {}).totals.at_least

  vetted = pooling.pool(plan, counted, meanings).species
  unvetted = pooling.pool(plan, reported, Meanings {}).species
  prove every row in vetted { row.best.birds <= birds_as(row.id, unvetted, meanings) } by {
    no_more_than_its_names(plan, reported, counted, meanings, row, unvetted)
  }

  rows_share_no_name(vetted, unvetted, meanings)
  prove every one in vetted + unvetted { one.best.birds >= 0 }
  prove pooling.pool(plan, counted, meanings).totals.at_least <= vetted.sum(row => row.best.birds)
  prove vetted.sum(row => row.best.birds) <= unvetted.sum(one => one.best.birds)
  prove every one in unvetted { not one.is_unidentified }
}

// What the names that count as one species came to before they were pooled.
spec fn birds_as(species_id: Str, unvetted: [SpeciesResult], meanings: Meanings) -> Int {
  unvetted.sum(one => if meanings.species_of(one.id) == species_id { one.best.birds } else { 0 })
}

proof fn rows_share_no_name(
  vetted: [SpeciesResult],
  unvetted: [SpeciesResult],
  meanings: Meanings,
) {
  require vetted.all_distinct(row => row.id)
  require every row in vetted { row.best.birds <= birds_as(row.id, unvetted, meanings) }
  claim vetted.sum(row => row.best.birds)
    <= unvetted.sum(one => if vetted.any(row => row.id == meanings.species_of(one.id)) {
      one.best.birds
    } else {
      0
    })

  if vetted.is_empty() { return }
  rows_share_no_name(vetted[1..], unvetted, meanings)
}

proof fn no_more_than_its_names(
  plan: Plan,
  reported: [Entry],
  counted: [Entry],
  meanings: Meanings,
  row: SpeciesResult,
  unvetted: [SpeciesResult],
) {
  require every entry in counted { reported.has(entry) }
  require pooling.is_pooled_from(row, plan, counted, meanings)
  require every one in unvetted { pooling.is_pooled_from(one, plan, reported, Meanings {}) }
  require every entry in reported {
    any one in unvetted { one.id == entry.name_id }
  }

  claim row.best.birds <= birds_as(row.id, unvetted, meanings)

  parts = unvetted.filter(one => meanings.species_of(one.id) == row.id)
  prove every report in row.reports {
    any part in parts { part.reports.has(report) }
  } by {
    is_in_a_part(plan, reported, unvetted)
  }

  no_more_than_its_parts(plan, row.reports, row.best.start, parts)
}

proof fn is_in_a_part(plan: Plan, reported: [Entry], unvetted: [SpeciesResult]) {
  require every one in unvetted { pooling.is_pooled_from(one, plan, reported, Meanings {}) }
  claim every entry in reported {
    every one in unvetted {
      if one.id == entry.name_id { one.reports.has(entry.report) }
    }
  }
}

// In one window, pooled reports come to no more than the best windows of the names that they're
// from.
proof fn no_more_than_its_parts(
  plan: Plan,
  reports: [Report],
  start: Minute,
  parts: [SpeciesResult],
) {
  require plan.first_minute() <= start <= plan.last_minute()
  require every part in parts { part.best == tally.best_window(plan, part.reports) }
  require every report in reports {
    any part in parts { part.reports.has(report) }
  }

  claim tally.window_total(plan, reports, start) <= parts.sum(part => part.best.birds)

  if parts.is_empty() { return }
  rest = reports.filter(report => not parts[0].reports.has(report))
  no_more_than_both(plan, reports, start, parts[0].reports, rest)
  no_more_than_its_parts(plan, rest, start, parts[1..])
}

proof fn no_more_than_both(
  plan: Plan,
  reports: [Report],
  start: Minute,
  one: [Report],
  other: [Report],
) {
  require every report in reports { one.has(report) or other.has(report) }
  claim tally.window_total(plan, reports, start)
    <= tally.window_total(plan, one, start) + tally.window_total(plan, other, start)
}
