// These tests break each rule in state_rules.stet on purpose. The mutations never do, so nothing
// else would notice if a rule were weakened or removed.
import ../share/plan { at, hide, marsh_plan }
import ../share/pooling
import ./helpers/marsh { pooled_by_spelling, seen }

// Returns the first rule that stops `user_id` making this edit, starting from a State in which Ann
// leads one count and Bo has a sighting in it.
fn broken_rule(
  user_id: Str,
  role: Int = 0,
  is_closed: Bool = false,
  make_edit: fn(edit State),
) -> Text? {
  var before = State {}
  before.counts.insert("marsh", Count { ..led_by("ann"), is_closed })
  if is_closed { save_results(edit before, 4) }
  for watcher_id in ["ann", "bo"] { join(edit before, watcher_id) }
  before.link_codes.insert("marsh", link("current"))
  before.sightings.insert(("marsh", "first"), teal_from("bo"))
  before.name_rulings.insert(("marsh", "first"), teal_as("Wigeon"))
  before.set_aside.insert(("marsh", "first"), aside_for("Too many"))
  var after = copy before, tx = saved_state.fake_tx(user_id, Moment.epoch(), role)
  make_edit(edit after)
  saved_state.run_rules(before, after, edit tx)
  tx.broken_rule.map(error => Text(error.text()))
}

fn is_allowed(
  user_id: Str,
  role: Int = 0,
  is_closed: Bool = false,
  make_edit: fn(edit State),
) -> Bool {
  broken_rule(user_id, role, is_closed, make_edit) is none
}

// ## Counts

test "whoever starts a count leads it, and only they can change it" {
  expect is_allowed("bo", db => start_count(edit db, "bo"))
  expect broken_rule("bo", db => start_count(edit db, "ann"))
    == "whoever starts a count leads it, and only they can change it"
  expect not is_allowed(each("ann", "bo"), db => db.counts.put("marsh", led_by("bo")))
  expect is_allowed("ann", db => slow_down(edit db, "marsh"))
  expect not is_allowed("bo", Role.admin.rank(), db => slow_down(edit db, "marsh"))
}

test "a count can only repeat one that its leader was on, and never forgets which" {
  rule = "a count can only repeat one that its leader was on, and never forgets which"
  expect is_allowed("bo", db => start_count(edit db, "bo", repeats: "marsh"))
  expect broken_rule("cy", db => start_count(edit db, "cy", repeats: each("marsh", "new"))) == rule
  expect broken_rule("ann", db => db.counts.put("marsh", Count {
    ..led_by("ann"),
    repeats: "marsh",
  })) == rule
}

// ## Watchers

test "people join for themselves, and only the leader removes them" {
  expect is_allowed("cy", db => join(edit db, "cy"))
  expect not is_allowed("ann", db => join(edit db, "cy"))
  expect is_allowed("ann", db => remove(edit db, "bo"))
  expect broken_rule("bo", db => db.watchers.remove(("marsh", each("ann", "bo"))))
    == "people join for themselves, and only the leader removes them"
}

test "a count's leader is one of its watchers" {
  rule = "a count's leader is one of its watchers"
  expect broken_rule("ann", db => remove(edit db, "ann")) == rule
  expect broken_rule("bo", db => db.counts.put("new", led_by("bo"))) == rule
}

// ## Links

test "joining a count takes its current link" {
  link_code: Private<Text>? = each(none, some(link("old")), some(Private("lake", Text("current"))))
  key = (each("marsh", "no such count"), "cy")
  expect broken_rule("cy", db => db.watchers.put(key, Watcher {
    joined_at: Moment.epoch(),
    link_code,
  })) == "joining a count takes its current link"
}

test "only the leader can replace a count's link" {
  code = Private("marsh", Text("a code"))
  expect is_allowed("ann", db => db.link_codes.put("marsh", code))
  expect not is_allowed("bo", db => db.link_codes.put("marsh", code))
}

test "removing a watcher ends the link that they had" {
  expect broken_rule("ann", db => db.watchers.remove(("marsh", "bo")))
    == "removing a watcher ends the link that they had"
}

// ## Sightings

test "a count's watchers add, edit and delete only their own sightings" {
  key = ("marsh", each("first", "new"))
  expect is_allowed("bo", db => db.sightings.put(key, teal_from("bo", time: "09:00")))
  expect not is_allowed("ann", db => db.sightings.put(key, teal_from("bo", time: "09:00")))
  expect not is_allowed("bo", db => db.sightings.put(key, teal_from("ann")))
  expect not is_allowed("cy", db => db.sightings.put(key, teal_from("cy")))
  expect not is_allowed("ann", db => db.sightings.put(("marsh", "first"), teal_from("ann")))
  expect not is_allowed("ann", db => db.sightings.remove(("marsh", "first")))
}

test "a sighting is from one of its count's posts, within its hours" {
  stray = each(teal_from("bo", time: "10:01"), teal_from("bo", post_id: 99))
  expect not is_allowed("bo", db => db.sightings.put(("marsh", "new"), stray))
}

test "a change to a count leaves none of its sightings out" {
  var count = led_by("ann")
  if each(true, false) { count.plan.starts = at("08:01") } else { count.plan.posts[0].id = 99 }
  expect not is_allowed("ann", db => db.counts.put("marsh", count))
  expect not is_allowed("ann", db => db.counts.remove("marsh"))
}

// ## Rulings

test "only the leader of an open count makes or undoes a ruling" {
  (rule, kind) = ("only the leader of an open count makes or undoes a ruling", each(0..4))
  expect is_allowed("ann", db => vet(edit db, kind))
  expect broken_rule("bo", Role.admin.rank(), db => vet(edit db, kind)) == rule
  expect broken_rule("ann", is_closed: true, db => vet(edit db, kind)) == rule
}

test "a sighting's ruling can go with it, when its watcher deletes it" {
  expect is_allowed("bo", db => {
    db.sightings.remove(("marsh", "first"))
    db.set_aside.remove(("marsh", "first"))
  })
}

test "a ruling never changes a sighting, even the leader's own" {
  expect broken_rule("ann", db => {
    vet(edit db, each(0..4))
    db.sightings.put(("marsh", "new"), teal_from("ann"))
  }) == "a ruling never changes a sighting"
}

// ## Closed counts

test "a closed count and its sightings never change" {
  key = ("marsh", each("first", "new"))
  expect not is_allowed(
    "bo",
    is_closed: true,
    db => db.sightings.put(key, teal_from("bo", time: "09:00")),
  )
  expect not is_allowed("bo", is_closed: true, db => db.sightings.remove(("marsh", "first")))
  expect not is_allowed("ann", is_closed: true, db => slow_down(edit db, "marsh"))
  expect not is_allowed("ann", is_closed: true, db => db.counts.put("marsh", led_by("ann")))
}

test "only a closed count has final results, and they never change" {
  rule = "only a closed count has final results, and they never change"
  expect is_allowed("ann", db => {
    db.counts.put("marsh", Count { ..led_by("ann"), is_closed: true })
    save_results(edit db, 4)
  })

  expect broken_rule("ann", is_closed: each(true, false), db => save_results(edit db, 5)) == rule
  expect broken_rule("ann", is_closed: true, db => db.final_totals.remove("marsh")) == rule
  expect broken_rule("ann", is_closed: true, db => db.final_species.remove(("marsh", 0))) == rule
}

test "a final species is only saved along with its count's totals" {
  (place, is_closed) = (each(0, 1), each(true, false))
  species = Private("marsh", FinalSpecies { species: results_for_teal(5).species[0] })
  expect broken_rule(
    "ann",
    is_closed: is_closed,
    db => db.final_species.put(("marsh", place), species),
  ) == "only a closed count has final results, and they never change"
}

// ## Names

test "only the leader changes a count's former names" {
  expect is_allowed("ann", db => db.former_names.put(("marsh", "Gate"), hide))
  expect not is_allowed("bo", db => db.former_names.put(("marsh", "Gate"), hide))
}

test "each post and species has a name of its own" {
  rule = "each post and species has a name of its own"
  var count = led_by("ann")
  count.plan.posts[2].name = each("\u{feff}", "Reeds.")
  expect broken_rule("ann", db => db.counts.put("marsh", count)) == rule

  nameless = Private("marsh", Sighting { watcher_id: "bo", details: seen(4, "?", hide, "08:00") })
  expect broken_rule("bo", db => db.sightings.put(("marsh", "new"), nameless)) == rule
}

test "a count that an earlier release saved with look-alike posts can still be closed" {
  var before = State {}, count = led_by("ann")
  count.plan.posts[2].name = "Reeds."
  before.counts.insert("marsh", count)
  before.sightings.insert(("marsh", "first"), teal_from("bo", post_id: count.plan.posts[2].id))
  var after = copy before, tx = saved_state.fake_tx("ann", Moment.epoch(), 0)
  after.counts.put("marsh", Count { ..count, is_closed: true })
  saved_state.run_rules(before, after, edit tx)
  expect tx.broken_rule is none
}

test "only staff can set someone else's name" {
  expect is_allowed("ann", db => db.names.put("ann", "Ann"))
  expect not is_allowed("bo", db => db.names.put("ann", "Ann"))
  expect is_allowed("bo", Role.staff.rank(), db => db.names.put("ann", "Ann"))
}

// ## Rows and edits to try

fn teal_from(watcher_id: Str, post_id: Int = hide, time: Str = "08:00") -> Private<Sighting> {
  Private("marsh", Sighting { watcher_id, details: seen(4, "Teal", post_id, time) })
}

fn teal_as(species: Str) -> Private<SavedRuling> {
  Private("marsh", SavedRuling {
    ruling: NameRuling { name: "Teal", verdict: :counts_as(species) },
  })
}

fn aside_for(reason: Str) -> Private<SetAside> {
  Private("marsh", SetAside { reason, corrections: 0 })
}

// Makes or undoes a ruling.
fn vet(edit db: State, kind: Int) {
  match kind {
    0 => db.name_rulings.put(("marsh", "new"), teal_as("Smew"))
    1 => db.name_rulings.remove(("marsh", "first"))
    2 => db.set_aside.put(("marsh", "first"), aside_for("Too few"))
    else => db.set_aside.remove(("marsh", "first"))
  }
}

fn results_for_teal(birds: Int) -> pooling.Results {
  pooled_by_spelling([seen(birds, "Teal", hide, "08:00")])
}

fn save_results(edit db: State, birds: Int) {
  pooled = results_for_teal(birds)
  db.final_totals.put("marsh", Private("marsh", FinalTotals { totals: pooled.totals }))
  db.final_species.put(("marsh", 0), Private("marsh", FinalSpecies { species: pooled.species[0] }))
}

fn join(edit db: State, user_id: Str) {
  db.watchers.put(("marsh", user_id), Watcher {
    joined_at: Moment.epoch(),
    link_code: link("current"),
  })
}

fn remove(edit db: State, user_id: Str) {
  db.watchers.remove(("marsh", user_id))
  db.link_codes.put("marsh", link("next"))
}

fn link(code: Str) -> Private<Text> { Private("marsh", Text(code)) }

fn start_count(edit db: State, leader_id: Str, repeats: Text? = none) {
  db.counts.put("new", Count { ..led_by(leader_id), repeats })
  db.watchers.put(("new", leader_id), Watcher { joined_at: Moment.epoch() })
}

fn led_by(leader_id: Str) -> Count { Count { leader_id, plan: marsh_plan() } }

fn slow_down(edit db: State, count_id: Str) {
  _ = db.counts.update(count_id, count => { count.plan.travel_minutes = 60 })
}
