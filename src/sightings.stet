// Reporting sightings, and correcting your own.
import calls { Edit, Seen }
import server/backend { Tx, User }
import server/private_rows { Private }
import ../share/plan { Plan }
import ../share/ruling { Standing }
import ../share/sighting { Details, is_strictly_valid_species, species_message }
import ./access
import ./account
import ./state { Sighting, State }

pub data Listed {
  key id: Text,
  details: Details,
  standing: Standing,
  post_name: Text,
  watcher_name: Text,
  is_mine: Bool,
  may_edit: Bool,
}

// The one that was reported last comes first.
export query list(user: User, db: State, id: Text) -> List<Listed> {
  viewer = access.viewer(db, user, id)
  access.sightings(db, viewer).reversed().map(((sighting_id, saved)) => Listed {
    id: sighting_id,
    details: saved.details,
    standing: access.standing(db, viewer, sighting_id, saved),
    post_name: viewer.count.plan.post_name(saved.details.post_id),
    watcher_name: account.name_of(db, saved.watcher_id),
    is_mine: viewer.has_reported(saved),
    may_edit: access.edit_refusal(viewer, saved) is none,
  })
}

export mutation report(
  user: User,
  edit db: State,
  edit tx: Tx,
  id: Text,
  details: Details,
) -> Text {
  // The rules would be kept by refusing every report, so this says that a good one is saved as
  // sent.
  claim succeeds
    == ((old db).watchers.has((id, user.id))
      and (old db).counts.row(id) is some(count)
      and not count.is_closed
      and is_strictly_valid_species(details.species)
      and details.is_within(count.plan))
  claim if succeeds {
    db.sightings.row((id, result)) == Private(id, Sighting { watcher_id: user.id, details })
  }

  viewer = access.viewer(db, user, id)
  viewer.check_open()
  check_details(viewer.count.plan, details)
  sighting_id = tx.new_id()
  db.sightings.insert((id, sighting_id), Private(id, Sighting { watcher_id: user.id, details }))
  sighting_id
}

export mutation change(
  user: User,
  edit db: State,
  id: Text,
  sighting_id: Text,
  change: Edit<Details>,
) -> Details {
  claim if succeeds {
    (old db).sightings.row((id, sighting_id)) is some(stored)
      and stored.read(private_rows.read_as(id)) is some(was)
      and db.sightings.row((id, sighting_id)) == Private(id, Sighting {
        watcher_id: user.id,
        details: result,
        corrections: if result == was.details { was.corrections } else { was.corrections + 1 },
      })
  }

  viewer = access.viewer(db, user, id)
  saved = access.sighting_to_edit(db, viewer, sighting_id)
  details = change.over(saved.details)
  check_details(viewer.count.plan, details)
  corrections = if details == saved.details { saved.corrections } else { saved.corrections + 1 }
  db.sightings.put((id, sighting_id), Private(id, Sighting { ..saved, details, corrections }))
  details
}

export mutation delete(
  user: User,
  edit db: State,
  id: Text,
  sighting_id: Text,
  seen: Seen<Details>,
) {
  claim if succeeds {
    not db.sightings.has((id, sighting_id)) and not db.set_aside.has((id, sighting_id))
  }

  saved = access.sighting_to_edit(db, access.viewer(db, user, id), sighting_id)
  seen.check_unchanged(saved.details)
  db.sightings.remove((id, sighting_id))
  db.set_aside.remove((id, sighting_id))
}

fn check_details(plan: Plan, details: Details) {
  claim succeeds == (is_strictly_valid_species(details.species) and details.fits(plan))

  check_species(details.species)
  if not plan.has_post(details.post_id) {
    fail calls.invalid("That post is no longer on the count. Choose another.", field: "post_id")
  }

  if not plan.has_time(details.time) {
    fail calls.invalid("Enter a time within the count's hours, {plan.hours()}.", field: "time")
  }
}

pub fn check_species(name: Str) {
  if not is_strictly_valid_species(name) { fail calls.invalid(species_message, field: "species") }
}
