// How the leader vets a count before closing it.
import calls { Seen }
import server/backend { Tx, User }
import server/private_rows { Private }
import ../share/meanings { Meanings }
import ../share/names
import ../share/ruling { NameRuling, Reason, Standing }
import ./access { Viewer }
import ./sightings
import ./state { SavedRuling, SetAside, State }

// ## Names

pub data ListedRuling { key id: Text, ruling: NameRuling }

// The earliest comes first.
export query on_names(user: User, db: State, id: Text) -> List<ListedRuling> {
  rulings = access.name_rulings(db, access.viewer(db, user, id))
  rulings.map(((ruling_id, saved)) => ListedRuling { id: ruling_id, ruling: saved })
}

export mutation rule_on_name(
  user: User,
  edit db: State,
  edit tx: Tx,
  id: Text,
  ruling: NameRuling,
) -> Text {
  claim if succeeds {
    db.name_rulings.row((id, result)) == Private(id, SavedRuling { ruling })
  }

  claim if succeeds { changes_one_ruling(old db, db, (id, result)) }

  viewer = access.open_leader(db, user, id)
  check_ruling(access.name_rulings(db, viewer).map(((_, saved)) => copy saved), ruling)
  ruling_id = tx.new_id()
  db.name_rulings.insert((id, ruling_id), Private(id, SavedRuling { ruling }))
  ruling_id
}

// A ruling is never edited, so its id says just what the leader saw.
export mutation undo(user: User, edit db: State, id: Text, ruling_id: Text) {
  claim succeeds == (may_rule(old db, user, id) and (old db).name_rulings.has((id, ruling_id)))
  claim if succeeds {
    not db.name_rulings.has((id, ruling_id)) and changes_one_ruling(old db, db, (id, ruling_id))
  }

  _ = access.open_leader(db, user, id)
  if not db.name_rulings.has((id, ruling_id)) {
    fail calls.not_found("That ruling has already been undone.")
  }

  db.name_rulings.remove((id, ruling_id))
}

fn check_ruling(standing: [NameRuling], ruling: NameRuling) {
  (name, name_id) = (ruling.name.trim(), names.key(ruling.name))
  if standing.any(other => names.key(other.name) == name_id) {
    fail calls.invalid("{name} already has a ruling. Undo that one first.")
  }

  :counts_as(species) = ruling.verdict else return
  sightings.check_species(species)
  if Meanings(standing).species_of(names.key(species)) == name_id {
    fail calls.invalid("That would lead {name} back to itself.", field: "species")
  }
}

// ## Sightings

export mutation set_aside(
  user: User,
  edit db: State,
  id: Text,
  sighting_id: Text,
  seen: Seen<Standing>,
  reason: Reason,
) {
  claim if succeeds { is_as_seen(old db, (id, sighting_id), seen) }
  claim if succeeds {
    db.set_aside.row((id, sighting_id))
        == Private(id, SetAside { reason, corrections: seen.value.corrections })
      and changes_one_aside(old db, db, (id, sighting_id))
  }

  standing = standing_as_seen(db, access.open_leader(db, user, id), sighting_id, seen)
  if standing.reason is not none { fail calls.invalid("That sighting is already set aside.") }
  db.set_aside.insert((id, sighting_id), Private(id, SetAside {
    reason,
    corrections: standing.corrections,
  }))
}

export mutation put_back(
  user: User,
  edit db: State,
  id: Text,
  sighting_id: Text,
  seen: Seen<Standing>,
) {
  claim if succeeds { is_as_seen(old db, (id, sighting_id), seen) }
  claim if succeeds {
    not db.set_aside.has((id, sighting_id)) and changes_one_aside(old db, db, (id, sighting_id))
  }

  _ = standing_as_seen(db, access.open_leader(db, user, id), sighting_id, seen)
  db.set_aside.remove((id, sighting_id))
}

fn standing_as_seen(db: State, viewer: Viewer, sighting_id: Str, seen: Seen<Standing>) -> Standing {
  standing = access.standing(db, viewer, sighting_id, access.sighting(db, viewer, sighting_id))
  seen.check_unchanged(
    standing,
    message: "That sighting has just changed. Look at it, and decide again.",
  )
  standing
}

// ## What it means
// None of this runs.

spec fn may_rule(db: State, user: User, id: Str) -> Bool {
  db.watchers.has((id, user.id))
    and db.counts.row(id) is some(count)
    and count.leader_id == user.id
    and not count.is_closed
}

spec fn changes_one_ruling(before: State, after: State, key: (Text, Text)) -> Bool {
  identical(after, State { ..before, name_rulings: after.name_rulings })
    and after.name_rulings.differs_only_at(before.name_rulings, key)
}

spec fn changes_one_aside(before: State, after: State, key: (Text, Text)) -> Bool {
  identical(after, State { ..before, set_aside: after.set_aside })
    and after.set_aside.differs_only_at(before.set_aside, key)
}

// `sightings.change` counts every correction.
spec fn is_as_seen(db: State, key: (Text, Text), seen: Seen<Standing>) -> Bool {
  db.sightings.row(key) is some(stored)
    and stored.read(private_rows.read_as(key.0)) is some(saved)
    and saved.corrections == seen.value.corrections
}
