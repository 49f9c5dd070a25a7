// Pools a count's sightings into a number for each species.
import server/backend { User }
import ../share/names
import ../share/plan { Plan }
import ../share/tally { BestWindow, Report }
import ./access { Viewer }
import ./state { State }

// `id` is the same however the species' name is spelled. The reports are in order of time.
pub data SpeciesResult {
  key id: Text,
  name: Text,
  best: BestWindow,
  raw_total: Int,
  reports: List<Report>,
}

pub data Totals { at_least: Int, raw_total: Int, species: Int, sightings: Int }

// This has the plan that it was worked out from, so that a chart never mixes two.
pub data Results { plan: Plan, species: List<SpeciesResult>, totals: Totals }

export query of_count(user: User, db: State, id: Text) -> Results {
  work_out(db, access.viewer(db, user, id))
}

// The most numerous species comes first.
pub fn work_out(db: State, viewer: Viewer) -> Results {
  var species = List<SpeciesResult>()
  for id, group in group_by_species(db, viewer) {
    species.push(SpeciesResult {
      id,
      name: group.name,
      best: tally.best_window(viewer.count.plan, group.reports),
      raw_total: tally.raw_total(group.reports),
      reports: group.reports.sorted_by(report => report.minute),
    })
  }

  species.sort_by(one => (-one.best.birds, one.id[..]))
  Results { plan: viewer.count.plan, totals: add_up(species), species }
}

data Group { name: Text, reports: List<Report> = [] }

fn group_by_species(db: State, viewer: Viewer) -> Map<Text, Group> {
  var groups = Map<Text, Group>()
  for (_, saved) in access.sightings(db, viewer) {
    name = saved.details.species.trim()
    groups.get_or_insert(names.key(name), Group { name }).reports.push(saved.details.report())
  }

  groups
}

// No bird is of two species, so these can be added whatever their windows are.
fn add_up(species: [SpeciesResult]) -> Totals {
  Totals {
    at_least: species.sum(one => one.best.birds),
    raw_total: species.sum(one => one.raw_total),
    species: species.size,
    sightings: species.sum(one => one.reports.size),
  }
}
