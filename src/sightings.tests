import tasks
import server/scenarios { TestClient, kill, start }
import ../share/plan { at, dam, hide, marsh_plan, reeds }
import ./account { joined }
import ./counts
import ./main { play }
import ./watchers { Marsh, start_marsh }

with scenarios

pub fn seen(birds: Int, species: Str, post_id: Int, time: Str) -> Details {
  Details { species, post_id, time: at(time), birds }
}

pub fn report_all(marsh: Marsh, watcher: TestClient, sightings: [Details]) {
  for details in sightings { _ = watcher.send(Server.sightings.report(marsh.id, details)) }
}

pub fn saved_details(marsh: Marsh) -> List<Details> {
  marsh.ann.send(Server.sightings.list(marsh.id)).map(listed => copy listed.details)
}

test "only its watcher can edit or delete a sighting, and not even the leader can" {
  play(() => {
    marsh = start_marsh()
    Marsh { id, ann, bo } = marsh
    (first, second) = (seen(4, "Teal", hide, "08:00"), seen(5, "Wigeon", dam, "08:10"))
    sighting_id = bo.send(Server.sightings.report(id, first))
    editing = Server.sightings.change(id, sighting_id, Edit.of(first, second))

    expect not ann.send(Server.sightings.list(id))[0].may_edit
    expect ann.send(editing) fails e and e.message == "You can only change your own sightings."
    expect ann.send(Server.sightings.delete(id, sighting_id, Seen.of(first))) fails e
      and e.kind is :forbidden

    _ = bo.send(editing)
    expect saved_details(marsh) == [second]
    expect bo.send(Server.sightings.delete(id, sighting_id, Seen.of(first))) fails e
      and e.code == "changed_elsewhere"
    bo.send(Server.sightings.delete(id, sighting_id, Seen.of(second)))
    expect bo.send(editing) fails e and e.message == "That sighting has been deleted."
  })
}

test "a stranger can't read, report or reach a sighting, even through a count of their own" {
  play(() => {
    (marsh, mal, teal) = (start_marsh(), joined("mal"), seen(4, "Teal", hide, "08:00"))
    sighting_id = marsh.bo.send(Server.sightings.report(marsh.id, teal))
    expect mal.send(Server.sightings.list(marsh.id)) fails e and e.kind is :not_found
    expect mal.send(Server.sightings.report(marsh.id, teal)) fails e and e.kind is :not_found
    for id in [copy marsh.id, mal.send(Server.counts.start(marsh_plan()))] {
      expect mal.send(Server.sightings.delete(id, sighting_id, Seen.of(teal))) fails e
        and e.kind is :not_found
    }
  })
}

test "a sighting has to be from one of the posts, within the hours" {
  play(() => {
    Marsh { id, bo, .. } = start_marsh()
    teal = seen(1, "Teal", hide, "07:00")
    sighting_id = bo.send(Server.sightings.report(id, teal))
    _ = bo.send(Server.sightings.report(id, seen(1, "Teal", hide, "10:00")))
    for wrong in [
      seen(1, "Teal", hide, "06:59"),
      seen(1, "Teal", hide, "10:01"),
      seen(1, "Teal", 99, "08:00"),
    ] {
      expect bo.send(Server.sightings.report(id, wrong)) fails e and e.kind is :invalid
      expect bo.send(Server.sightings.change(id, sighting_id, Edit.of(teal, wrong))) fails e
        and e.kind is :invalid
    }
  })
}

test "the leader can't change the plan so that a sighting is left out" {
  play(() => {
    marsh = start_marsh()
    report_all(marsh, marsh.bo, [seen(4, "Teal", dam, "09:30")])
    (new_plan, message) = each(
      (
        Plan { ..marsh_plan(), posts: marsh_plan().posts[..2] },
        "Dam has sightings, so it can't be removed.",
      ),
      (
        Plan { ..marsh_plan(), ends: at("09:29") },
        "There's a sighting at 09:30, so the hours have to include that.",
      ),
    )
    expect marsh.ann.send(
      Server.counts.change_plan(marsh.id, Edit.of(marsh_plan(), new_plan))
    ) fails e and e.message == message
  })
}

test "of a report and the removal of its post at the same time, just one is saved" {
  play(() => {
    marsh = start_marsh()
    without_dam = Edit.of(marsh_plan(), Plan { ..marsh_plan(), posts: marsh_plan().posts[..2] })
    replies = simulate(only: [], () => tasks.map_index(2, i => match i {
      0 => marsh.ann.post_call(Server.counts.change_plan(marsh.id, without_dam))
      else => marsh.bo.post_call(Server.sightings.report(marsh.id, seen(4, "Teal", dam, "08:00")))
    }))

    expect replies.count(reply => reply.status() == 200) == 1
  })
}

test "a sighting is saved once, even if the server crashes or its disk fails, and outlasts a restart" {
  play(() => {
    (marsh, teal) = (start_marsh(), seen(4, "Teal", reeds, "08:00"))
    same_call = marsh.bo.with_header("idempotency-key", "first-report")
    _ = simulate(() => same_call.post_call(Server.sightings.report(marsh.id, teal)))
    _ = same_call.send(Server.sightings.report(marsh.id, teal))
    kill()
    start([])
    expect saved_details(marsh) == [teal]
  })
}
