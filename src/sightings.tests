import tasks
import test_tabs { BrowserTab, css, open_blank_tab }
import server/scenarios { TestClient, becomes_true, kill, start, wait }
import ../share/plan { Post, at, dam, hide, marsh_plan, reeds }
import ./account { joined, sign_in_by_form }
import ./counts
import ./helpers/marsh { Marsh, removing_dam, report_all, saved_details, saving, seen, start_marsh }
import ./helpers/screens { fill_in_report, species_field, table_rows }
import ./main { play }

with scenarios

test "only its watcher can edit or delete a sighting, and not even the leader can" {
  play(() => {
    marsh = start_marsh()
    Marsh { id, ann, bo } = marsh
    (first, second) = (seen(4, "Teal", hide, "08:00"), seen(5, "Wigeon", dam, "08:10"))
    sighting_id = bo.send(Server.sightings.report(id, first))
    editing = Server.sightings.change(id, sighting_id, Edit.of(first, second))

    expect not ann.send(Server.sightings.list(id))[0].may_edit
    expect ann.send(editing) fails e and e.message == "You can only change your own sightings."
    expect ann.send(Server.sightings.delete(id, sighting_id, Seen.of(first))) fails e
      and e.kind is :forbidden

    _ = bo.send(editing)
    expect saved_details(marsh) == [second]
    expect bo.send(Server.sightings.delete(id, sighting_id, Seen.of(first))) fails e
      and e.code == "changed_elsewhere"
    bo.send(Server.sightings.delete(id, sighting_id, Seen.of(second)))
    expect bo.send(editing) fails e and e.message == "That sighting has been deleted."
  })
}

test "a stranger can't read, report or reach a sighting, even through a count of their own" {
  play(() => {
    (marsh, mal, teal) = (start_marsh(), joined("mal"), seen(4, "Teal", hide, "08:00"))
    sighting_id = marsh.bo.send(Server.sightings.report(marsh.id, teal))
    expect mal.send(Server.sightings.list(marsh.id)) fails e and e.kind is :not_found
    expect mal.send(Server.sightings.report(marsh.id, teal)) fails e and e.kind is :not_found
    for id in [copy marsh.id, mal.send(Server.counts.start(marsh_plan()))] {
      expect mal.send(Server.sightings.delete(id, sighting_id, Seen.of(teal))) fails e
        and e.kind is :not_found
    }
  })
}

test "a sighting has to be from one of the posts, within the hours" {
  play(() => {
    Marsh { id, bo, .. } = start_marsh()
    teal = seen(1, "Teal", hide, "07:00")
    sighting_id = bo.send(Server.sightings.report(id, teal))
    _ = bo.send(Server.sightings.report(id, seen(1, "Teal", hide, "10:00")))
    for wrong in [
      seen(1, "Teal", hide, "06:59"),
      seen(1, "Teal", hide, "10:01"),
      seen(1, "Teal", 99, "08:00"),
    ] {
      expect bo.send(Server.sightings.report(id, wrong)) fails e and e.kind is :invalid
      expect bo.send(Server.sightings.change(id, sighting_id, Edit.of(teal, wrong))) fails e
        and e.kind is :invalid
    }
  })
}

test "the server refuses a sighting that the form wouldn't send" {
  play(() => {
    marsh = start_marsh()
    details = `{"species":"Teal","post_id":1,"time":"08:00","birds":4}`
    (good, bad) =
      each((":4", ":0"), (":4", ":-4"), (":4", ":1000001"), ("Teal", " "), ("08:00", "08:00:30"))
    for (sent, status) in [(Text(details), 200), (details.replace(good, bad), 400)] {
      body = `{"id":"` + marsh.id + `","details":` + sent + `}`
      expect marsh.bo.with_header("idempotency-key", "key-{status}")
          .post("/_calls/sightings/report", body)
          .status()
        == status
    }
  })
}

test "a species needs a name that can be read" {
  play(() => {
    (Marsh { id, bo, .. }, teal) = (start_marsh(), seen(4, "Teal", hide, "08:00"))
    nameless = seen(4, each("\u{feff}", "`", "?"), hide, "08:00")
    sighting_id = bo.send(Server.sightings.report(id, teal))
    expect bo.send(Server.sightings.report(id, nameless)) fails e
      and e.message == "Name the species, in up to 60 characters."
    expect bo.send(Server.sightings.change(id, sighting_id, Edit.of(teal, nameless))) fails e
      and e.message == "Name the species, in up to 60 characters."
  })
}

test "a name's limit counts all the letters that a ligature stands for" {
  play(() => {
    Marsh { id, bo, .. } = start_marsh()
    _ = bo.send(Server.sightings.report(id, seen(4, "ﬀ".repeat(30), hide, "08:00")))
    too_long = seen(4, each("ﬀ", "\u{fdfa}").repeat(31), hide, "08:00")
    expect bo.send(Server.sightings.report(id, too_long)) fails e and e.kind is :invalid
  })
}

test "the leader can't change the plan so that a sighting is left out" {
  play(() => {
    marsh = start_marsh()
    report_all(marsh, marsh.bo, [seen(4, "Teal", dam, "09:30")])
    (new_plan, message) = each(
      (
        Plan { ..marsh_plan(), posts: marsh_plan().posts[..2] },
        "Dam has sightings, so it can't be removed.",
      ),
      (
        Plan { ..marsh_plan(), ends: at("09:29") },
        "There's a sighting at 09:30, so the hours have to include that.",
      ),
    )
    expect marsh.ann.send(saving(marsh, new_plan)) fails e and e.message == message
  })
}

test "the leader can't move a watcher's sighting by swapping two posts' names" {
  play(() => {
    marsh = start_marsh()
    report_all(marsh, marsh.bo, [seen(30, "Teal", hide, "08:00")])
    posts: List<Post> = [Post { id: hide, name: "Reeds" }, Post { id: reeds, name: "Hide" }]
    swapped = Plan { ..marsh_plan(), posts }
    expect marsh.ann.send(saving(marsh, swapped)) fails e
      and e.message == "Giving the name Reeds to another post would misplace sightings."
    expect marsh.bo.send(Server.sightings.list(marsh.id))[0].post_name == "Hide"
  })
}

test "of a report and the removal of its post at the same time, just one is saved" {
  play(() => {
    marsh = start_marsh()
    without_dam = removing_dam(marsh)
    replies = simulate(only: [], () => tasks.map_index(2, i => match i {
      0 => marsh.ann.post_call(without_dam)
      else => marsh.bo.post_call(Server.sightings.report(marsh.id, seen(4, "Teal", dam, "08:00")))
    }))

    expect replies.count(reply => reply.status() == 200) == 1
  })
}

test "a sighting is saved once, even if the server crashes or its disk fails, and outlasts a restart" {
  play(() => {
    (marsh, teal) = (start_marsh(), seen(4, "Teal", reeds, "08:00"))
    same_call = marsh.bo.with_header("idempotency-key", "first-report")
    _ = simulate(() => same_call.post_call(Server.sightings.report(marsh.id, teal)))
    _ = same_call.send(Server.sightings.report(marsh.id, teal))
    kill()
    start([])
    expect saved_details(marsh) == [teal]
  })
}

// ## Through the page
// A scene starts at 09:00 on the day of the count.

test "the form keeps the watcher's post and follows the clock, and others see each report"
    with test_tabs {
  play(() => {
    Marsh { id, ann, bo } = start_marsh()
    (leader, tab) = (ann.open_tab("/counts/{id}/sightings"), bo.open_tab("/counts/{id}/sightings"))
    expect tab.is_visible("Nobody has reported a bird yet.")
    fill_in_report(tab)
    tab.click("Report")
    expect tab.is_visible("Reported 12 Teal from Reeds at 09:00.")
      and tab.value(species_field) == ""

    wait(2m)
    tab.type(species_field, "mall")
    tab.click("Mallard")
    tab.type("How many", "3")
    expect tab.value("Time").starts_with("09:02")
    wait(1m)
    tab.click("Set the time to now, 09:03")
    tab.click("Report")

    expect table_rows(tab)
      == ["Mallard | 3 | Reeds | 09:03 | You", "Teal | 12 | Reeds | 09:00 | You"]
    expect becomes_true(
      15s,
      () => table_rows(leader)
        == ["Mallard | 3 | Reeds | 09:03 | bo", "Teal | 12 | Reeds | 09:00 | bo"],
    )
    expect not leader.is_visible("Edit 12 Teal at 09:00") and leader.value("Post") == ""
  })
}

test "choosing a post doesn't stop the time from following the clock" with test_tabs {
  play(() => {
    marsh = start_marsh()
    tab = marsh.bo.open_tab("/counts/{marsh.id}/sightings")
    tab.type("Post", "Reeds")
    wait(2m)
    tab.type(species_field, "Teal")
    tab.type("How many", "12")
    tab.click("Report")
    expect saved_details(marsh) == [seen(12, "Teal", reeds, "09:02")]
  })
}

test "a report that's begun while the last is being sent is from the same post" with test_tabs {
  play(() => {
    marsh = start_marsh()
    report_all(marsh, marsh.bo, [seen(1, "Coot", hide, "08:00")])
    tab = marsh.bo.open_tab("/counts/{marsh.id}/sightings")
    fill_in_report(tab)
    tab.set_network(:late_request(5s))
    tab.click("Report")
    tab.type(species_field, "Wren")
    tab.set_network(:ok)
    wait(10s)
    tab.type("How many", "2")
    tab.click("Report")
    expect saved_details(marsh)[0] == seen(2, "Wren", reeds, "09:00")
  })
}

test "a count from another day can be written up, and no time is suggested" with test_tabs {
  play(() => {
    ann = joined("ann")
    date = marsh_plan().date.plus_days(each(-1, 1)) else never
    id = ann.send(Server.counts.start(Plan { ..marsh_plan(), date }))
    tab = ann.open_tab("/counts/{id}/sightings")
    expect tab.value("Time") == ""
    fill_in_report(tab)
    tab.type("Time", "07:45")
    tab.click("Report")
    expect table_rows(tab) == ["Teal | 12 | Reeds | 07:45 | You"]
  })
}

test "the suggested time is the one on the watcher's own clock" with test_tabs {
  play(() => {
    marsh = start_marsh()
    tab = open_blank_tab()
    tab.set_time_zone("Atlantic/Azores")
    tab.visit("/counts/{marsh.id}/sightings")
    sign_in_by_form(tab, "bo", "a-password")
    expect tab.value("Time").starts_with("08:00")
  })
}

test "a mistake is explained, and what was typed stays" with test_tabs {
  play(() => {
    (field, typed, message) = each(
      (species_field, " - ", "Name the species, in up to 60 characters."),
      ("How many", "0", "Enter a number from 1 to 1,000,000."),
      ("Time", "19:10", "Enter a time within the count's hours, 07:00–10:00."),
    )
    marsh = start_marsh()
    tab = marsh.bo.open_tab("/counts/{marsh.id}/sightings")
    fill_in_report(tab)
    tab.type(field, typed)
    tab.press("escape")  // The list of species covers the button.
    tab.click("Report")
    expect tab.texts(css(".field-error")) == [message] and tab.value(field) == typed
    expect saved_details(marsh).is_empty()
  })
}

test "a sighting is reported once, whatever the network does" with test_tabs {
  play(() => {
    marsh = start_marsh()
    tab = marsh.bo.open_tab("/counts/{marsh.id}/sightings")
    fill_in_report(tab)
    tab.set_network(each(:lost_request(1), :lost_reply(1), :repeat(5s)))
    tab.click("Report")
    wait(45s)
    expect saved_details(marsh) == [seen(12, "Teal", reeds, "09:00")]
  })
}

test "a report that's made with no signal keeps its time until it can be sent" with test_tabs {
  play(() => {
    marsh = start_marsh()
    tab = marsh.bo.open_tab("/counts/{marsh.id}/sightings")
    fill_in_report(tab)
    tab.set_network(:offline)
    tab.click("Report")
    wait(3m)
    tab.set_network(:ok)
    tab.click("Report")
    expect saved_details(marsh) == [seen(12, "Teal", reeds, "09:00")]
  })
}

test "an unsent report and its time outlast a look at the results" with test_tabs {
  play(() => {
    marsh = start_marsh()
    tab = marsh.bo.open_tab("/counts/{marsh.id}/sightings")
    fill_in_report(tab)
    tab.click("Results")
    wait(2m)
    tab.back()
    tab.click("Continue here")
    tab.click("Report")
    expect saved_details(marsh) == [seen(12, "Teal", reeds, "09:00")]
  })
}

test "a watcher corrects a sighting, and then deletes it" with test_tabs {
  play(() => {
    marsh = start_marsh()
    report_all(marsh, marsh.bo, [seen(40, "Teal", hide, "08:00"), seen(1, "Wren", dam, "07:30")])
    tab = marsh.bo.open_tab("/counts/{marsh.id}/sightings")
    tab.click("Edit 40 Teal at 08:00")
    tab.type(css("dialog [inputmode=numeric]"), "4")
    tab.click("Save")
    expect table_rows(tab) == ["Teal | 4 | Hide | 08:00 | You", "Wren | 1 | Dam | 07:30 | You"]
    tab.click("Delete 4 Teal at 08:00")
    tab.click("Delete")
    expect table_rows(tab) == ["Wren | 1 | Dam | 07:30 | You"]
  })
}
