// Pools a count's sightings into a number for each species, and adds those up.
import ./headline
import ./meanings { Meanings }
import ./plan { Plan }
import ./sighting { has_question_mark }
import ./spelling
import ./tally { Report, WindowSum }

// A sighting, as the results need it. `name_id` is the same however the name is spelled.
pub data Entry { name_id: Text, name: Text, report: Report }

// The reports are in order of time.
pub data SpeciesResult {
  key id: Text,
  name: Text,
  best: WindowSum,
  raw_total: Int,
  reports: List<Report>,
  other_names: List<Text> = [],  // In the order that they were first reported.
  is_unidentified: Bool = false,
}

pub data Totals {
  at_least: Int,
  raw_total: Int,
  species: Int,
  sightings: Int,
  unidentified: Int = 0,  // The rows that follow the species.

  // These are numbers of sightings. A count that was closed before there were rulings has none.
  set_aside: Int = 0,
  changed_since: Int = 0,  // Those that were corrected after they were set aside.
  doubtful: Int = 0,       // Those that count, though their names have a question mark.
}

pub fn Totals.rows(self) -> Int { @species + @unidentified }
pub fn Totals.reported(self) -> Int { @sightings + @set_aside }

// This has the plan that it was worked out from, so that a chart never mixes two.
pub data Results { plan: Plan, species: List<SpeciesResult>, totals: Totals }

pub spec fn reports_of(entries: [Entry], meanings: Meanings, species_id: Str) -> [Report] {
  entries
    .filter(entry => meanings.species_of(entry.name_id) == species_id)
    .map(entry => entry.report)
}

// A species' numbers come from all of its sightings, and no others.
pub spec fn is_pooled_from(
  one: SpeciesResult,
  plan: Plan,
  entries: [Entry],
  meanings: Meanings,
) -> Bool {
  one.reports.size > 0
    and is_permutation(one.reports, reports_of(entries, meanings, one.id))
    and one.best == tally.best_window(plan, one.reports)
    and one.raw_total == one.reports.sum(report => report.birds)
    and one.is_unidentified == meanings.unidentified.has(one.id)
}

// A reader takes a question mark to be about all of a row's birds. So its name has one only if
// nobody reported that name without.
spec fn casts_no_false_doubt(name: Str, id: Str, entries: [Entry], meanings: Meanings) -> Bool {
  not has_question_mark(name) or every entry in entries {
    if entry.name_id == id and meanings.species_of(entry.name_id) == id {
      has_question_mark(entry.name)
    }
  }
}

// The most numerous species comes first, and the unidentified names follow the species.
pub fn pool(plan: Plan, entries: [Entry], meanings: Meanings) -> Results {
  claim identical(result.plan, plan)

  // Each sighting lands in just one species.
  claim every entry in entries {
    any one in result.species { one.id == meanings.species_of(entry.name_id) }
  }

  claim result.species.all_distinct(one => one.id)

  claim every one in result.species { is_pooled_from(one, plan, entries, meanings) }
  claim every one in result.species { casts_no_false_doubt(one.name, one.id, entries, meanings) }
  claim result.totals.at_least
    == result.species.sum(one => if one.is_unidentified { 0 } else { one.best.birds })
  claim result.totals.raw_total == entries.sum(entry => entry.report.birds)
  claim result.totals.species == result.species.count(one => not one.is_unidentified)
  claim result.totals.rows() == result.species.size
  claim result.totals.sightings == entries.size

  var species = each_species(plan, entries, meanings)
  species.sort_by(one => (one.is_unidentified, -one.best.birds, one.id[..]))
  Results { plan, totals: add_up(species), species }
}

fn each_species(plan: Plan, entries: [Entry], meanings: Meanings) -> List<SpeciesResult> {
  claim every entry in entries {
    any one in result { one.id == meanings.species_of(entry.name_id) }
  }

  claim result.all_distinct(one => one.id)
  claim every one in result { is_pooled_from(one, plan, entries, meanings) }
  claim every one in result { casts_no_false_doubt(one.name, one.id, entries, meanings) }
  claim result.sum(one => one.raw_total) == entries.sum(entry => entry.report.birds)
  claim result.sum(one => one.reports.size) == entries.size

  group_by_species(entries, meanings).map((id, group) => result_for(plan, meanings, id, group))
}

// One species' sightings, in the order that they were reported.
data Group {
  own_spellings: List<Str> = [],  // From each report that's under the species' own name.
  other_names: List<Text> = [],
  reports: List<Report> = [],
}

fn Group.add(edit self, entry: Entry, is_own_name: Bool, is_new_other: Bool) {
  from entry

  claim @reports == old @reports + [entry.report]

  @reports.push(entry.report)
  if is_own_name { @own_spellings.push(entry.name) }
  if is_new_other { @other_names.push(entry.name) }
}

fn group_by_species(entries: [Entry], meanings: Meanings) -> Map<Text, Group> {
  claim every entry in entries { result.has(meanings.species_of(entry.name_id)) }
  claim every id, group in result {
    group.reports.size > 0 and group.reports == reports_of(entries, meanings, id)
  }

  claim every entry in entries {
    if meanings.species_of(entry.name_id) == entry.name_id
        and result.get(entry.name_id) is some(group) {
      group.own_spellings.has(entry.name)
    }
  }

  claim result.values().sum(group => group.reports.size) == entries.size
  claim result.values().sum(group => group.reports.sum(report => report.birds))
    == entries.sum(entry => entry.report.birds)

  var groups = Map<Text, Group>(), other_ids = Set<Text>()
  for done, entry in entries {
    invariant every earlier in entries[..done] { groups.has(meanings.species_of(earlier.name_id)) }
    invariant every id, group in groups {
      group.reports.size > 0 and group.reports == reports_of(entries[..done], meanings, id)
    }

    invariant every earlier in entries[..done] {
      if meanings.species_of(earlier.name_id) == earlier.name_id
          and groups.get(earlier.name_id) is some(group) {
        group.own_spellings.has(earlier.name)
      }
    }

    invariant groups.values().sum(group => group.reports.size) == done
    invariant groups.values().sum(group => group.reports.sum(report => report.birds))
      == entries[..done].sum(earlier => earlier.report.birds)

    species_id = meanings.species_of(entry.name_id)
    is_own_name = entry.name_id == species_id
    is_new_other = not is_own_name and other_ids.add(entry.name_id)
    groups.get_or_insert(species_id, Group {}).add(entry, is_own_name, is_new_other)
  }

  groups
}

fn result_for(plan: Plan, meanings: Meanings, id: Str, group: Group) -> SpeciesResult {
  claim result.id == id and is_permutation(result.reports, group.reports)
  claim result.reports.size == group.reports.size
  claim if has_question_mark(result.name) { group.own_spellings.all(has_question_mark) }
  claim result.raw_total == group.reports.sum(report => report.birds)

  reports = group.reports.sorted_by(report => report.minute)
  SpeciesResult {
    id,

    // Real rulings always leave a spelling, but the proofs ask for an answer with any Meanings.
    name: spelling.of_row(group.own_spellings, meanings.typed_spellings.get(id) else []) else id,
    best: tally.best_window(plan, reports),
    raw_total: tally.raw_total(reports),
    reports,
    other_names: group.other_names,
    is_unidentified: meanings.unidentified.has(id),
  }
}

// No bird is of two species, so these can be added whatever their windows are. An unidentified bird
// may be of any of them.
fn add_up(species: [SpeciesResult]) -> Totals {
  Totals {
    at_least: species.sum(one => if one.is_unidentified { 0 } else { one.best.birds }),
    raw_total: species.sum(one => one.raw_total),
    species: species.count(one => not one.is_unidentified),
    sightings: species.sum(one => one.reports.size),
    unidentified: species.count(one => one.is_unidentified),
  }
}
