// Who may do what. Queries and mutations get their rows from these functions, and don't test the
// user themselves.
import calls
import server/backend { User }
import server/private_rows { Private, Reader }
import ../share/pooling { SpeciesResult, Totals }
import ../share/ruling { NameRuling, Standing }
import ./state { Count, Sighting, State }

// Someone who is on a count. Only this module can make one.
pub check Viewer { reader: Reader, user_id: Text, pub readonly count: Count }

// A stranger gets the same answer whether or not the count exists.
pub fn viewer(db: State, user: User, count_id: Str) -> Viewer {
  claim succeeds == (db.counts.has(count_id) and db.watchers.has((count_id, user.id)))
  claim if succeeds {
    result.reader.owner == count_id and result.user_id == user.id
  }

  if db.watchers.has((count_id, user.id)) and db.counts.get(count_id) is some(count) {
    return Viewer { reader: private_rows.read_as(count_id), user_id: user.id, count }
  }

  fail calls.not_found("You aren't on that count, or it has been deleted.")
}

pub fn leader(db: State, user: User, count_id: Str) -> Viewer {
  found = viewer(db, user, count_id)
  if not found.is_leader() { fail calls.forbidden("Only the count's leader can do that.") }
  found
}

// The leader of a count that hasn't been closed. Only they may change its plan or its rulings, or
// delete it.
pub fn open_leader(db: State, user: User, count_id: Str) -> Viewer {
  found = leader(db, user, count_id)
  found.check_open()
  found
}

// The server has no user as it starts, so it reads as the leader. main.stet keeps this to
// earlier_closings.stet.
pub fn viewer_at_start(count_id: Str, count: Count) -> Viewer {
  Viewer { reader: private_rows.read_as(count_id), user_id: count.leader_id, count }
}

pub fn Viewer.count_id(self) -> Str { @reader.owner }
pub fn Viewer.is_leader(self) -> Bool { @count.leader_id == @user_id }
pub fn Viewer.may_rule(self) -> Bool { @is_leader() and not @count.is_closed }

const closed_message = "The leader has closed this count, so it can't be changed."

pub fn Viewer.check_open(self) {
  if @count.is_closed { fail calls.forbidden(closed_message) }
}

pub fn own_count_ids(db: State, user: User) -> List<Text> {
  db.watchers.all_with_key(it => it.user, user.id).keys().map(((count_id, _)) => Text(count_id))
}

// The count that this one repeats. Its results are only for those who are on it, so to anyone else
// it's as if it had been deleted.
pub fn repeated_id(db: State, viewer: Viewer) -> Text? {
  id = try viewer.count.repeats
  if db.counts.has(id) and db.watchers.has((id, viewer.user_id)) { id } else { none }
}

// ## Links

// Returns none for anyone but the leader.
pub fn link_code(db: State, viewer: Viewer) -> Text? {
  if not viewer.is_leader() { return none }
  stored = try db.link_codes.get(viewer.count_id())
  Text(try stored.read(viewer.reader))
}

// A link only shows which count it's for. Its holder has to join before they can be a Viewer.
pub fn linked_count(db: State, count_id: Str, code: Str) -> Count {
  is_current = db.link_codes.get(count_id) == Private(count_id, Text(code))
  if is_current and db.counts.get(count_id) is some(count) { return count }
  fail calls.not_found("That link doesn't work. Ask the count's leader for a new one.")
}

// ## Final results

pub fn final_totals(db: State, viewer: Viewer) -> Totals {
  stored = db.final_totals.get(viewer.count_id())
  viewer.open(stored else panic("a closed count has its totals")).totals
}

pub fn final_species(db: State, viewer: Viewer, place: Int) -> SpeciesResult {
  stored = db.final_species.get((viewer.count_id(), place))
  viewer.open(stored else panic("a closed count has each of its species")).species
}

// ## Rulings

// Everyone on a count may read its rulings. They're in the order that they were made.
pub fn name_rulings(db: State, viewer: Viewer) -> List<(Text, NameRuling)> {
  // It has each of the count's rulings once, and no others.
  claim result.size == db.name_rulings.count_under(viewer.reader.owner)
  claim every id: Text {
    if db.name_rulings.row((viewer.reader.owner, id)) is some(stored) {
      any found in result {
        found.0 == id and stored.read(viewer.reader)?.ruling == some(found.1)
      }
    }
  }

  claim every found in result { db.name_rulings.has((viewer.reader.owner, found.0)) }

  rows = db.name_rulings.all().under(viewer.count_id()).to_list()
  rows.map((((_, id), stored)) => (Text(id), viewer.open(stored).ruling))
}

pub fn standing(db: State, viewer: Viewer, sighting_id: Str, saved: Sighting) -> Standing {
  corrections = saved.corrections
  stored = db.set_aside.get((viewer.count_id(), sighting_id)) else return Standing { corrections }
  aside = viewer.open(stored)
  Standing { corrections, reason: aside.reason, has_changed: corrections != aside.corrections }
}

pub fn count_changed_since(db: State, viewer: Viewer) -> Int {
  claim 0 <= result <= db.set_aside.count_under(viewer.reader.owner)

  db.set_aside.all().under(viewer.count_id()).to_list().count(((key, aside)) => {
    db.sightings.get(key) is some(stored)
      and viewer.open(stored).corrections != viewer.open(aside).corrections
  })
}

// ## Sightings

// Everyone on a count may read all of its sightings. They're in the order that they were reported.
pub fn sightings(db: State, viewer: Viewer) -> List<(Text, Sighting)> {
  // It has each of the count's sightings once, and no others.
  claim result.size == db.sightings.count_under(viewer.reader.owner)
  claim every id: Text {
    if db.sightings.row((viewer.reader.owner, id)) is some(stored) {
      any found in result {
        found.0 == id and stored.read(viewer.reader) == some(found.1)
      }
    }
  }

  claim every found in result {
    db.sightings.row((viewer.reader.owner, found.0)) is some(stored)
      and stored.read(viewer.reader) == some(found.1)
  }

  rows = db.sightings.all().under(viewer.count_id()).to_list()
  rows.map((((_, id), stored)) => (Text(id), viewer.open(stored)))
}

pub fn sighting(db: State, viewer: Viewer, id: Str) -> Sighting {
  stored = db.sightings.get((viewer.count_id(), id))
    else fail calls.not_found("That sighting has been deleted.")
  viewer.open(stored)
}

pub fn sighting_to_edit(db: State, viewer: Viewer, id: Str) -> Sighting {
  found = sighting(db, viewer, id)
  if edit_refusal(viewer, found) is some(reason) { fail calls.forbidden(reason) }
  found
}

// Returns why the viewer may not edit or delete a sighting, or none if they may. The list asks this
// too, so the page offers only what the server would allow.
pub fn edit_refusal(viewer: Viewer, saved: Sighting) -> Str? {
  claim (result is none) == (saved.watcher_id == viewer.user_id and not viewer.count.is_closed)

  if viewer.count.is_closed { return closed_message }
  if viewer.has_reported(saved) { none } else { "You can only change your own sightings." }
}

pub fn Viewer.has_reported(self, saved: Sighting) -> Bool { saved.watcher_id == @user_id }

fn Viewer.open<T: Copy + Owned>(self, stored: Private<T>) -> T {
  stored.read(@reader) else panic("a row is owned by the count in its key")
}
