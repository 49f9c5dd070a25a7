import calls { Edit, Seen }
import server/access_test { Customer }
import server/scenarios { TestClient, anonymous }
import server/two_worlds
import ../share/plan { Plan, Post, at, hide, marsh_plan }
import ./account { joined, signed_in }
import ./helpers/marsh {
  Marsh, counting, putting_back, repeat_of, report_all, seen, setting_aside, start_marsh,
}
import ./last_time
import ./main { play }
import ./people { invited }
import ./rulings
import ./sightings
import ./watchers
import ./counts

// This fails if a user can see or change what's another's, or use what's only for staff. It finds
// each export by itself. What the app is meant to share is listed here.
test "each route keeps users apart" with scenarios {
  set_time_limit(5m)
  access_test.run(play, set_up_users, [
    :shared("/_calls/account/join"),
    :shared("/_calls/reset/*"),
    :shared_input("/_calls/watchers/invitation", "code"),
    :shared_input("/_calls/watchers/join", "code"),
  ])
}

// The test above lets a `:shared` route send anything. This one plays a scene twice, changing only
// a secret, and fails if any route then sends an outsider something different.
test "only staff can tell what a member's email address is" with scenarios {
  set_time_limit(5m)
  two_worlds.run(play, worlds => {
    (admin, (bo, _)) = (signed_in("admin"), invited("bo"))
    _ = set_up_count("Bo's pond", bo, admin)
    _ = worlds.secretly_either(
      owner: admin,
      outsiders: [bo, anonymous()],
      () => admin.post_call(Server.people.invite("Ann", "ann@example.com", :member)),
      () => admin.post_call(Server.people.invite("Ann", "amy@example.com", :member)),
    )
  })
}

test "nobody outside a count can tell that a bird has been reported in it" with scenarios {
  set_time_limit(5m)
  two_worlds.run(play, worlds => {
    (marsh, mal) = (start_marsh(), joined("mal"))
    _ = set_up_count("Mal's pond", mal, invited("cy").0)

    // The outsiders try every value from the scene, and anyone who has the current link may join.
    marsh.ann.send(Server.watchers.replace_link(marsh.id))
    _ = worlds.secretly(
      owner: marsh.bo,
      outsiders: [mal, signed_in("admin"), anonymous()],
      () => marsh.bo.post_call(
        Server.sightings.report(marsh.id, seen(1, "Bittern", hide, "08:00"))
      ),
    )
  })
}

test "nobody outside a count, even a removed watcher, can tell that its plan has changed"
    with scenarios {
  set_time_limit(5m)
  two_worlds.run(play, worlds => {
    // The outsiders try every value that the owner is sent, so that's Cy, who isn't sent the link.
    (marsh, (cy, _)) = (start_marsh(), invited("cy"))
    marsh.let_in(cy)
    _ = set_up_count("Bo's pond", marsh.bo, cy)
    marsh.ann.send(Server.watchers.remove(marsh.id, marsh.id_of("bo")))
    var secret = Plan {
      ..marsh_plan(),
      title: "Bittern watch",
      ends: at("11:00"),
      travel_minutes: 9,
    }

    secret.posts.push(Post { id: 4, name: "Nest" })
    _ = worlds.secretly(
      owner: cy,
      outsiders: [copy marsh.bo, signed_in("admin"), anonymous()],
      () => marsh.ann.post_call(Server.counts.change_plan(marsh.id, Edit.of(marsh_plan(), secret))),
    )
  })
}

test "nobody outside a count can tell that its leader has made a ruling" with scenarios {
  set_time_limit(5m)
  two_worlds.run(play, worlds => {
    (marsh, mal) = (start_marsh(), joined("mal"))
    _ = set_up_count("Mal's pond", mal, invited("cy").0)
    report_all(marsh, marsh.bo, [seen(1, "Bittern", hide, "08:00")])
    marsh.ann.send(Server.watchers.replace_link(marsh.id))
    (renaming, aside) = (counting(marsh, "Bittern", "Heron"), setting_aside(marsh, 0, "A post"))
    _ = worlds.secretly(owner: marsh.bo, outsiders: [mal, signed_in("admin"), anonymous()], () => {
      _ = marsh.ann.post_call(renaming)
      marsh.ann.post_call(aside)
    })
  })
}

test "someone who is only on a count's repeat can't tell that a bird has been reported in it"
    with scenarios {
  set_time_limit(5m)
  two_worlds.run(play, worlds => {
    (marsh, (mal, _)) = (start_marsh(), invited("mal"))
    april = repeat_of(marsh)
    april.let_in(mal)
    _ = mal.send(Server.last_time.beside_results(april.id))
    marsh.ann.send(Server.watchers.replace_link(marsh.id))
    _ = worlds.secretly(
      owner: marsh.bo,
      outsiders: [mal, signed_in("admin"), anonymous()],
      () => marsh.bo.post_call(
        Server.sightings.report(marsh.id, seen(1, "Bittern", hide, "08:00"))
      ),
    )
  })
}

test "nobody outside a count can tell who is on it" with scenarios {
  set_time_limit(5m)
  two_worlds.run(play, worlds => {
    // Mal shares another count with Bo, and so knows his id.
    (marsh, (mal, _)) = (start_marsh(), invited("mal"))
    _ = set_up_count("Mal's pond", mal, marsh.bo)
    removal = Server.watchers.remove(marsh.id, marsh.id_of("bo"))
    marsh.ann.send(Server.watchers.replace_link(marsh.id))
    _ = worlds.secretly(
      owner: marsh.bo,
      outsiders: [mal, signed_in("admin"), anonymous()],
      () => marsh.ann.post_call(removal),
    )
  })
}

// List what a lower role may use after `except`, so that a route that's added later is refused too.
const only_for_admins = """
  /_calls/people/* except /_calls/people/list /_calls/people/invite /_calls/people/withdraw
  /_calls/people/set_disabled
  """

// This is called for each of two users, on one server. If the test can't make an export work, it
// prints a line to add here, and a release waits for that.
fn set_up_users(name: Str) -> Customer {
  (user, signed_out, admin) = (joined(name), joined("old-{name}"), signed_in("admin"))
  expect signed_out.post("/_calls/sign_out", "").status() == 204
  ((clerk, _), (leaver, leaver_id)) =
    (invited("clerk-{name}", :staff), invited("left-{name}", :staff))
  _ = set_up_count("{name}'s marsh", user, leaver)

  // The test has the staff change other people's accounts, which signs them out. So the leader who
  // removes a watcher afterward has to be the admin.
  lake = set_up_count("{name}'s lake", admin, joined("guest-{name}"))
  remove_guest = admin.new_call(Server.watchers.remove(lake.id, lake.id_of("guest-{name}")))
  Customer {
    people: [user],
    staff: [copy admin, copy clerk],  // They may see every user's data.
    staff_only: ["/_calls/people/*"],
    refused: [(signed_out, "/_calls/account/my_name"), (clerk, only_for_admins)],
    leavers: [
      (leaver, admin.new_call(Server.people.set_disabled(leaver_id, true))),
      (lake.bo, remove_guest),
    ],
  }
}

fn set_up_count(title: Str, leader: TestClient, watcher: TestClient) -> Marsh {
  id = leader.send(Server.counts.start(Plan { ..marsh_plan(), title }))
  marsh = Marsh { id, ann: leader, bo: watcher }
  marsh.let_in(watcher)
  _ = leader.send(Server.watchers.invitation(id, marsh.code()))
  teal = seen(4, "{title} teal", hide, "08:00")
  report_all(marsh, leader, [copy teal])
  spare_id = leader.send(Server.sightings.report(id, teal))
  _ = leader.send(Server.sightings.change(id, spare_id, Edit.of(teal, teal)))
  leader.send(Server.sightings.delete(id, spare_id, Seen.of(teal)))
  _ = leader.send(counting(marsh, teal.species, "{title} duck"))
  leader.send(Server.rulings.undo(id, leader.send(counting(marsh, "{title} duck", "Smew"))))
  leader.send(setting_aside(marsh, 0, "{title} has none"))
  leader.send(putting_back(marsh, 0))
  leader.send(setting_aside(marsh, 0, "{title} has fewer"))
  repeat_id = leader.send(Server.counts.repeat(id, Plan { ..marsh_plan(), title: "{title} again" }))
  _ = leader.send(Server.last_time.beside_results(repeat_id))
  marsh
}
