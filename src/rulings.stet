// How the leader vets a count before closing it.
import calls
import server/backend { Tx, User }
import server/private_rows { Private }
import ../share/meanings { Meanings }
import ../share/names
import ../share/ruling { NameRuling }
import ./access
import ./state { SavedRuling, State }

pub data ListedRuling { key id: Text, ruling: NameRuling }

// The earliest comes first.
export query on_names(user: User, db: State, id: Text) -> List<ListedRuling> {
  rulings = access.name_rulings(db, access.viewer(db, user, id))
  rulings.map(((ruling_id, saved)) => ListedRuling { id: ruling_id, ruling: saved })
}

export mutation rule_on_name(
  user: User,
  edit db: State,
  edit tx: Tx,
  id: Text,
  ruling: NameRuling,
) -> Text {
  viewer = access.open_leader(db, user, id)
  check_ruling(access.name_rulings(db, viewer).map(((_, saved)) => copy saved), ruling)
  ruling_id = tx.new_id()
  db.name_rulings.insert((id, ruling_id), Private(id, SavedRuling { ruling }))
  ruling_id
}

// A ruling is never edited, so its id says just what the leader saw.
export mutation undo(user: User, edit db: State, id: Text, ruling_id: Text) {
  _ = access.open_leader(db, user, id)
  if not db.name_rulings.has((id, ruling_id)) {
    fail calls.not_found("That ruling has already been undone.")
  }

  db.name_rulings.remove((id, ruling_id))
}

fn check_ruling(standing: [NameRuling], ruling: NameRuling) {
  (name, name_id) = (ruling.name.trim(), names.key(ruling.name))
  if standing.any(other => names.key(other.name) == name_id) {
    fail calls.invalid("{name} already has a ruling. Undo that one first.")
  }

  :counts_as(species) = ruling.verdict else return
  if not names.is_readable(species, 60) {
    fail calls.invalid("Name the species, in up to 60 characters.", field: "species")
  }

  if Meanings(standing).species_of(names.key(species)) == name_id {
    fail calls.invalid("That would lead {name} back to itself.", field: "species")
  }
}
