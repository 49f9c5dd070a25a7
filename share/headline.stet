// The proof that the headline, "At least", is never more than the birds that were there. It takes
// never_too_many.stet from one species to all of them. None of this runs.
import ./meanings { Meanings }
import ./never_too_many { Bird, is_truthful, keeps_travel_time }
import ./plan { Plan }
import ./pooling { Entry, SpeciesResult }

// No bird beat the travel time, and no sighting has more of its species than were at its post.
// The unidentified ones may say anything.
pub spec fn is_true_morning(
  plan: Plan,
  entries: [Entry],
  meanings: Meanings,
  birds: [Bird],
) -> Bool {
  (every bird in birds { keeps_travel_time(bird, plan.travel_minutes) })
    and every entry in entries {
      meanings.unidentified.has(meanings.species_of(entry.name_id))
        or is_truthful(entry.report, of_species(birds, meanings.species_of(entry.name_id)))
    }
}

pub spec fn of_species(birds: [Bird], species_id: Str) -> [Bird] {
  birds.filter(bird => bird.species_id == species_id)
}

pub proof fn never_more_than_were_there(
  plan: Plan,
  entries: [Entry],
  meanings: Meanings,
  birds: [Bird],
) {
  require is_true_morning(plan, entries, meanings, birds)
  claim pooling.pool(plan, entries, meanings).totals.at_least <= birds.size

  species_share_no_bird(
    plan,
    entries,
    meanings,
    birds,
    pooling.pool(plan, entries, meanings).species,
  )
}

// This one holds even if the sightings are wrong.
pub proof fn never_more_than_raw_total(plan: Plan, entries: [Entry], meanings: Meanings) {
  claim pooling.pool(plan, entries, meanings).totals.at_least
    <= pooling.pool(plan, entries, meanings).totals.raw_total

  prove every one in pooling.pool(plan, entries, meanings).species {
    one.best.birds <= one.raw_total
  } by {
    never_too_many.never_more_than_raw_total(plan, one.reports)
  }
}

proof fn species_share_no_bird(
  plan: Plan,
  entries: [Entry],
  meanings: Meanings,
  birds: [Bird],
  species: [SpeciesResult],
) {
  require is_true_morning(plan, entries, meanings, birds)
  require every one in species { pooling.is_pooled_from(one, plan, entries, meanings) }
  require every i in 0..species.size {
    every j in 0..i { species[i].id != species[j].id }
  }

  claim species.sum(one => if one.is_unidentified { 0 } else { one.best.birds })
    <= birds.count(bird => species.any(one => one.id == bird.species_id))

  if species.is_empty() { return }
  if not species[0].is_unidentified {
    species_is_not_overcounted(plan, entries, meanings, birds, species[0])
  }

  species_share_no_bird(plan, entries, meanings, birds, species[1..])
}

proof fn species_is_not_overcounted(
  plan: Plan,
  entries: [Entry],
  meanings: Meanings,
  birds: [Bird],
  one: SpeciesResult,
) {
  require is_true_morning(plan, entries, meanings, birds)
  require pooling.is_pooled_from(one, plan, entries, meanings) and not one.is_unidentified
  claim one.best.birds <= birds.count(bird => bird.species_id == one.id)

  never_too_many.never_more_than_were_there(plan, one.reports, of_species(birds, one.id))
}
