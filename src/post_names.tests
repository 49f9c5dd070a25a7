// Which names a post may have, and which post a name belongs to through a series of plans.
import calls { Edit, Seen }
import random
import tasks
import test_tabs { css }
import server/backend
import server/saved_state
import server/scenarios
import ../share/plan { Plan, Post, hide, marsh_plan, reeds }
import ../share/pooling { Totals }
import ./counts
import ./helpers/marsh { Marsh, report_all, saved_plan, saving, seen, start_marsh }
import ./helpers/screens { repeat_by_form }
import ./main { play }
import ./results
import ./sightings
import ./state { Count, State }

// ## A name of its own

test "two posts can't differ only by a character that nobody can see" with scenarios {
  play(() => {
    Marsh { id, ann, .. } = start_marsh()
    var twice = marsh_plan()
    twice.posts[2].name = "\u{feff}Hide"
    expect ann.send(Server.counts.start(twice)) fails e
      and e.message == "Give each post a name of its own."
    expect ann.send(Server.counts.repeat(id, twice)) fails e
      and e.message == "Give each post a name of its own."
    expect ann.send(Server.counts.change_plan(id, Edit.of(marsh_plan(), twice))) fails e
      and e.message == "Give each post a name of its own."
  })
}

test "a post needs a name that can be read" with scenarios {
  play(() => {
    Marsh { id, ann, .. } = start_marsh()
    var nameless = marsh_plan()
    nameless.posts[2].name = "\u{feff}"
    expect ann.send(Server.counts.start(nameless)) fails e
      and e.message == "Give each post a name of its own."
    expect ann.send(Server.counts.change_plan(id, Edit.of(marsh_plan(), nameless))) fails e
      and e.message == "Give each post a name of its own."
  })
}

// ## Passing a name on

// The names are those of the posts 1, 2, 3 and so on, with "" for one that isn't in the plan.
fn with_posts(names: [Str]) -> Plan {
  var posts = List<Post>()
  for i, name in names {
    if not name.is_empty() { posts.push(Post { id: i + 1, name }) }
  }

  Plan { ..marsh_plan(), posts }
}

fn expect_saved(marsh: Marsh, names: [Str]) {
  _ = marsh.ann.send(saving(marsh, with_posts(names)))
  expect saved_plan(marsh) == with_posts(names)
}

fn expect_refused(marsh: Marsh, names: [Str], name: Str) {
  before = saved_plan(marsh)
  expect marsh.ann.send(saving(marsh, Plan { ..with_posts(names), travel_minutes: 9 })) fails e
    and e.message == "Giving the name {name} to another post would misplace sightings."
  expect saved_plan(marsh) == before
}

fn teal_at_the_hide() -> Marsh {
  marsh = start_marsh()
  report_all(marsh, marsh.bo, [seen(40, "Teal", hide, "08:00")])
  marsh
}

test "the leader can't move a watcher's sighting by swapping two posts' names" with scenarios {
  play(() => {
    marsh = start_marsh()
    report_all(marsh, marsh.bo, [seen(30, "Teal", hide, "08:00")])
    posts: List<Post> = [Post { id: hide, name: "Reeds" }, Post { id: reeds, name: "Hide" }]
    swapped = Plan { ..marsh_plan(), posts }
    expect marsh.ann.send(saving(marsh, swapped)) fails e
      and e.message == "Giving the name Reeds to another post would misplace sightings."
    expect marsh.bo.send(Server.sightings.list(marsh.id))[0].post_name == "Hide"
  })
}

test "two posts can't swap names in two saves, even with a restart between" with scenarios {
  play(() => {
    marsh = teal_at_the_hide()
    expect_saved(marsh, ["X", "Y", "Dam"])
    scenarios.kill()
    scenarios.start([])
    expect_refused(marsh, ["Reeds", "Hide", "Dam"], "Reeds")
    expect_saved(marsh, ["Hide", "Reeds", "Dam"])
    report_all(marsh, marsh.bo, [seen(40, "Teal", hide, "08:02")])
    expect marsh.bo.send(Server.results.of_count(marsh.id)).totals
      == Totals { at_least: 40, raw_total: 80, species: 1, sightings: 2 }
  })
}

test "a new post can't have a renamed post's name until that has no sightings" with scenarios {
  play(() => {
    (marsh, teal) = (start_marsh(), seen(40, "Teal", hide, "08:00"))
    sighting_id = marsh.bo.send(Server.sightings.report(marsh.id, teal))
    expect_saved(marsh, ["North hide", "Reeds", "Dam"])
    expect_refused(marsh, ["North hide", "Reeds", "Dam", "hide."], "hide.")
    expect_saved(marsh, ["North hide", "Reeds", "Dam", "Gate"])
    marsh.bo.send(Server.sightings.delete(marsh.id, sighting_id, Seen.of(teal)))
    expect_saved(marsh, ["North hide", "Reeds", "Dam", "Gate", "Hide"])
  })
}

test "a removed post's name can only pass to a post with no sightings" with scenarios {
  play(() => {
    marsh = teal_at_the_hide()
    expect_saved(marsh, ["Hide", "Reeds"])
    expect_refused(marsh, ["Dam", "Reeds"], "Dam")
    expect_saved(marsh, ["Hide", "Reeds", "", "Dam"])
  })
}

test "a name belongs to the post that had it last, and not first" with scenarios {
  play(() => {
    marsh = start_marsh()
    expect_saved(marsh, ["Reeds", "Hide", "Dam"])
    report_all(marsh, marsh.bo, [seen(40, "Teal", reeds, "08:00")])
    expect_saved(marsh, ["Reeds", "North hide", "Dam"])
    expect_saved(marsh, ["Reeds", "Hide", "Dam"])
    expect_refused(marsh, ["Hide", "North hide", "Dam"], "Hide")
  })
}

test "a count that repeats another starts with just its present names" with scenarios, test_tabs {
  play(() => {
    earlier = teal_at_the_hide()
    expect_saved(earlier, ["North hide", "Reeds", "Dam"])
    marsh = earlier.also_on(repeat_by_form(earlier.ann, earlier, "2027-03-01"))
    report_all(marsh, marsh.bo, [seen(40, "Teal", hide, "08:00")])
    expect_saved(marsh, ["North hide", "Reeds", "Dam", "Hide"])
  })
}

test "deleting a count removes its former names" with scenarios {
  play(() => {
    marsh = start_marsh()
    expect_saved(marsh, ["X", "Y", "Dam"])
    expect scenarios.stored_rows("former_names").size == 2
    marsh.ann.send(Server.counts.delete(marsh.id))
    expect scenarios.stored_rows("former_names").is_empty()
  })
}

test "of two plans that are saved at once, only the accepted one's names are taken" with scenarios {
  play(() => {
    marsh = teal_at_the_hide()
    tried: [Str] = ["X", "Y"]
    saves = tried.map(name => saving(marsh, with_posts([name, "Reeds", "Dam"])))
    _ = simulate(only: [], () => tasks.map_index(2, i => marsh.ann.post_call(saves[i])))
    (won, lost) = if saved_plan(marsh).post_name(hide) == "X" { ("X", "Y") } else { ("Y", "X") }
    expect_saved(marsh, ["Gate", lost, "Dam"])
    expect_refused(marsh, ["Gate", won, "Dam"], won)
    expect_refused(marsh, ["Gate", "Hide", "Dam"], "Hide")
  })
}

test "either of two look-alike posts that an earlier release saved can be renamed" {
  var old_plan = marsh_plan()
  old_plan.posts[1].name = "Hide."
  var new_plan = copy old_plan
  new_plan.posts[each(0, 1)].name = "Gate"
  saved = Sighting { watcher_id: "bo", details: seen(4, "Teal", hide, "08:00") }
  check_none_passes(State {}, "marsh", [("first", saved)], old_plan, new_plan)
}

test "the plan's form says which name was refused" with scenarios, test_tabs {
  play(() => {
    marsh = teal_at_the_hide()
    tab = marsh.ann.open_tab("/counts/{marsh.id}/plan")
    tab.type("Post 1", "North hide")
    tab.click("Save the plan")
    tab.click("Add a post")
    tab.type("Post 4", "Hide")
    tab.click("Save the plan")
    expect tab.has_text(
      css("form"),
      "Giving the name Hide to another post would misplace sightings.",
    )
    expect saved_plan(marsh) == with_posts(["North hide", "Reeds", "Dam"])
  })
}

// ## Any series of plans

fn is_same_name(one: Str, other: Str) -> Bool {
  one.lower_ascii().replace(".", "") == other.lower_ascii().replace(".", "")
}

// A plain model, which keeps every plan that was saved. It returns the names that can't be given.
pub fn passed_names(saved: [Plan], new_plan: Plan, posts_seen_from: [Int]) -> List<Text> {
  new_plan.posts.filter_map(post => {
    last = try saved.last_where(plan => plan.posts.any(was => is_same_name(was.name, post.name)))
    owners = last.posts.filter(was => is_same_name(was.name, post.name)).map(was => was.id)
    has_sightings = (owners + [post.id]).any(id => posts_seen_from.has(id))
    if has_sightings and not owners.has(post.id) { Text(post.name) } else { none }
  })
}

// Renames, adds or removes up to three posts.
fn draw_next(edit rng: random.Rng, plan: Plan) -> Plan? {
  spellings: [Str] = ["Hide", "hide.", "Reeds", "REEDS", "Dam", "X", "Y", "Gate"]
  var posts = copy plan.posts
  for _ in 0..=rng.below(3) {
    id = rng.below(5) + 1
    posts.retain(post => post.id != id)
    if rng.below(5) > 0 {
      posts.push(Post { id, name: spellings[rng.below(spellings.size)] })
    }
  }

  if posts.is_empty() { return none }
  for post in posts {
    if posts.count(other => is_same_name(other.name, post.name)) > 1 { return none }
  }

  Plan { ..plan, posts }
}

test "a plan is refused just when it passes a name to or from a post with sightings" (seed: u32) {
  var rng = random.new(seed), db = State {}, tx = saved_state.fake_tx("ann", Moment.epoch())
  ann = backend.fake_user("ann")
  id = counts.start(ann, edit db, edit tx, marsh_plan())

  // An earlier release could save look-alike posts.
  var saved: List<Plan> = [with_posts(["Hide", ["Reeds", "Hide."][rng.below(2)], "Dam"])]
  db.counts.put(id, Count { leader_id: "ann", plan: saved[0] })
  for _ in 0..80 {
    (plan, listed) = (copy saved[saved.size - 1], sightings.list(ann, db, id))
    if rng.below(4) == 0 {
      if listed.size > rng.below(3) {
        gone = listed[rng.below(listed.size)]
        sightings.delete(ann, edit db, id, gone.id, Seen.of(gone.details))
      } else {
        teal = seen(40, "Teal", plan.posts[rng.below(plan.posts.size)].id, "08:00")
        _ = sightings.report(ann, edit db, edit tx, id, teal)
      }
    }

    posts_seen_from = sightings.list(ann, db, id).map(one => one.details.post_id)
    new_plan = draw_next(edit rng, plan) else continue
    if not posts_seen_from.all(post_id => new_plan.has_post(post_id)) { continue }
    before = copy db
    if passed_names(saved, new_plan, posts_seen_from).first() is some(name) {
      expect counts.change_plan(ann, edit db, id, Edit.of(plan, new_plan)) fails calls.CallError(e)
        and e.message == "Giving the name {name} to another post would misplace sightings."
    } else {
      expect counts.change_plan(ann, edit db, id, Edit.of(plan, new_plan)) == new_plan
      saved_state.run_rules(before, db, edit tx)
      expect tx.broken_rule is none
      saved.push(new_plan)
    }
  }
}
