import tasks
import test_tabs { css }
import server/scenarios { kill, start }
import ../share/plan { at, dam, hide, marsh_plan, reeds }
import ./account { joined }
import ./counts
import ./helpers/marsh { Marsh, removing_dam, report_all, saved_details, saving, seen, start_marsh }
import ./helpers/screens { table_rows }
import ./main { play }

with scenarios

test "only its watcher can edit or delete a sighting, and not even the leader can" {
  play(() => {
    marsh = start_marsh()
    Marsh { id, ann, bo } = marsh
    (first, second) = (seen(4, "Teal", hide, "08:00"), seen(5, "Wigeon", dam, "08:10"))
    sighting_id = bo.send(Server.sightings.report(id, first))
    editing = Server.sightings.change(id, sighting_id, Edit.of(first, second))

    expect not ann.send(Server.sightings.list(id))[0].may_edit
    expect ann.send(editing) fails e and e.message == "You can only change your own sightings."
    expect ann.send(Server.sightings.delete(id, sighting_id, Seen.of(first))) fails e
      and e.kind is :forbidden

    _ = bo.send(editing)
    expect saved_details(marsh) == [second]
    expect bo.send(Server.sightings.delete(id, sighting_id, Seen.of(first))) fails e
      and e.code == "changed_elsewhere"
    bo.send(Server.sightings.delete(id, sighting_id, Seen.of(second)))
    expect bo.send(editing) fails e and e.message == "That sighting has been deleted."
  })
}

test "a stranger can't read, report or reach a sighting, even through a count of their own" {
  play(() => {
    (marsh, mal, teal) = (start_marsh(), joined("mal"), seen(4, "Teal", hide, "08:00"))
    sighting_id = marsh.bo.send(Server.sightings.report(marsh.id, teal))
    expect mal.send(Server.sightings.list(marsh.id)) fails e and e.kind is :not_found
    expect mal.send(Server.sightings.report(marsh.id, teal)) fails e and e.kind is :not_found
    for id in [copy marsh.id, mal.send(Server.counts.start(marsh_plan()))] {
      expect mal.send(Server.sightings.delete(id, sighting_id, Seen.of(teal))) fails e
        and e.kind is :not_found
    }
  })
}

test "a sighting has to be from one of the posts, within the hours" {
  play(() => {
    Marsh { id, bo, .. } = start_marsh()
    teal = seen(1, "Teal", hide, "07:00")
    sighting_id = bo.send(Server.sightings.report(id, teal))
    _ = bo.send(Server.sightings.report(id, seen(1, "Teal", hide, "10:00")))
    for wrong in [
      seen(1, "Teal", hide, "06:59"),
      seen(1, "Teal", hide, "10:01"),
      seen(1, "Teal", 99, "08:00"),
    ] {
      expect bo.send(Server.sightings.report(id, wrong)) fails e and e.kind is :invalid
      expect bo.send(Server.sightings.change(id, sighting_id, Edit.of(teal, wrong))) fails e
        and e.kind is :invalid
    }
  })
}

test "the server refuses a sighting that the form wouldn't send" {
  play(() => {
    marsh = start_marsh()
    details = `{"species":"Teal","post_id":1,"time":"08:00","birds":4}`
    (good, bad) =
      each((":4", ":0"), (":4", ":-4"), (":4", ":1000001"), ("Teal", " "), ("08:00", "08:00:30"))
    for (sent, status) in [(Text(details), 200), (details.replace(good, bad), 400)] {
      body = `{"id":"` + marsh.id + `","details":` + sent + `}`
      expect marsh.bo.with_header("idempotency-key", "key-{status}")
          .post("/_calls/sightings/report", body)
          .status()
        == status
    }
  })
}

test "a species needs a name that can be read" {
  play(() => {
    (Marsh { id, bo, .. }, teal) = (start_marsh(), seen(4, "Teal", hide, "08:00"))
    nameless = seen(4, each("\u{feff}", "`", "?"), hide, "08:00")
    sighting_id = bo.send(Server.sightings.report(id, teal))
    expect bo.send(Server.sightings.report(id, nameless)) fails e
      and e.message == "Name the species, in up to 60 characters."
    expect bo.send(Server.sightings.change(id, sighting_id, Edit.of(teal, nameless))) fails e
      and e.message == "Name the species, in up to 60 characters."
  })
}

test "a name's limit counts all the letters that a ligature stands for" {
  play(() => {
    Marsh { id, bo, .. } = start_marsh()
    _ = bo.send(Server.sightings.report(id, seen(4, "ﬀ".repeat(30), hide, "08:00")))
    too_long = seen(4, each("ﬀ", "\u{fdfa}").repeat(31), hide, "08:00")
    expect bo.send(Server.sightings.report(id, too_long)) fails e and e.kind is :invalid
  })
}

test "the leader can't change the plan so that a sighting is left out" {
  play(() => {
    marsh = start_marsh()
    report_all(marsh, marsh.bo, [seen(4, "Teal", dam, "09:30")])
    (new_plan, message) = each(
      (
        Plan { ..marsh_plan(), posts: marsh_plan().posts[..2] },
        "Dam has sightings, so it can't be removed.",
      ),
      (
        Plan { ..marsh_plan(), ends: at("09:29") },
        "There's a sighting at 09:30, so the hours have to include that.",
      ),
    )
    expect marsh.ann.send(saving(marsh, new_plan)) fails e and e.message == message
  })
}

test "of a report and the removal of its post at the same time, just one is saved" {
  play(() => {
    marsh = start_marsh()
    without_dam = removing_dam(marsh)
    replies = simulate(only: [], () => tasks.map_index(2, i => match i {
      0 => marsh.ann.post_call(without_dam)
      else => marsh.bo.post_call(Server.sightings.report(marsh.id, seen(4, "Teal", dam, "08:00")))
    }))

    expect replies.count(reply => reply.status() == 200) == 1
  })
}

test "a sighting is saved once, even if the server crashes or its disk fails, and outlasts a restart" {
  play(() => {
    (marsh, teal) = (start_marsh(), seen(4, "Teal", reeds, "08:00"))
    same_call = marsh.bo.with_header("idempotency-key", "first-report")
    _ = simulate(() => same_call.post_call(Server.sightings.report(marsh.id, teal)))
    _ = same_call.send(Server.sightings.report(marsh.id, teal))
    kill()
    start([])
    expect saved_details(marsh) == [teal]
  })
}

// ## Through the page
// The form for a new one is in report_form.tests.

test "a watcher corrects a sighting, and then deletes it" with test_tabs {
  play(() => {
    marsh = start_marsh()
    report_all(marsh, marsh.bo, [seen(40, "Teal", hide, "08:00"), seen(1, "Wren", dam, "07:30")])
    tab = marsh.bo.open_tab("/counts/{marsh.id}/sightings")
    tab.click("Edit 40 Teal at 08:00")
    tab.type(css("dialog [inputmode=numeric]"), "4")
    tab.click("Save")
    expect table_rows(tab) == ["Teal | 4 | Hide | 08:00 | You", "Wren | 1 | Dam | 07:30 | You"]
    tab.click("Delete 4 Teal at 08:00")
    tab.click("Delete")
    expect table_rows(tab) == ["Wren | 1 | Dam | 07:30 | You"]
  })
}
