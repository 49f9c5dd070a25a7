import tasks
import test_tabs { BrowserTab, css }
import server/scenarios { becomes_true }
import ../share/plan { hide, marsh_plan }
import ./account { joined }
import ./helpers/marsh { Marsh, closing, report_all, saved_details, saved_plan, seen, start_marsh }
import ./helpers/screens { fill_in_report }
import ./main { play }
import ./sightings

fn fill_in_plan(tab: BrowserTab) {
  tab.click("Start a count")
  tab.type("Name of the count", "Mill Marsh")
  tab.type("Post 1", "Hide")
  tab.type("Post 2", "Reeds")
  tab.type("Travel time in minutes", "5")
}

test "someone starts a count, and finds it in their list" with scenarios, test_tabs {
  play(() => {
    ann = joined("ann")
    tab = ann.open_tab("/")
    expect tab.is_visible("You aren't on a count yet")
    fill_in_plan(tab)
    tab.click("Add a post")
    tab.type("Post 3", "Dam")
    tab.click("Remove post 2")
    tab.click("Start the count")

    tab.visit("/")
    expect tab.texts(css(".count-card h3")) == ["Mill Marsh"]
    saved = copy ann.send(Server.counts.mine())[0].plan
    expect saved.posts.map(post => Text(post.name)) == ["Hide", "Dam"] and saved.travel_minutes == 5
  })
}

test "a plan that makes no sense is explained, and isn't saved" with scenarios, test_tabs {
  play(() => {
    (field, typed, message) = each(
      ("Post 2", "hide ", "Give each post a name of its own."),
      ("Post 2", " ", "Name the post, in up to 40 characters."),
      ("Ends", "07:00", "The count has to end after it starts."),
      ("Travel time in minutes", "0", "Enter from 1 to 120 minutes."),
    )
    ann = joined("ann")
    tab = ann.open_tab("/")
    fill_in_plan(tab)
    tab.type(field, typed)
    tab.click("Start the count")
    expect tab.has_text(css("form"), message)
    expect ann.send(Server.counts.mine()).is_empty()
  })
}

test "the server refuses a plan that the form wouldn't send" with scenarios {
  play(() => {
    posts = `{"id":1,"name":"Hide"},{"id":2,"name":"Dam"}`
    body = `{"plan":{"title":"Marsh","date":"2027-03-01","starts":"07:00","ends":"10:00",`
      + `"travel_minutes":5,"posts":[`
      + posts
      + `]}}`
    (good, bad) =
      each((":5", ":0"), ("10:00", "06:00"), ("Dam", "HIDE"), (":2", ":1"), (posts[..], ""))
    ann = joined("ann").with_header("idempotency-key", "new-count")
    expect ann.post("/_calls/counts/start", body.replace(good, bad)).status() == 400
    expect ann.post("/_calls/counts/start", body).status() == 200
  })
}

test "the leader changes the plan, and a watcher can only read it" with scenarios, test_tabs {
  play(() => {
    marsh = start_marsh()
    ann = marsh.ann.open_tab("/counts/{marsh.id}/plan")
    ann.type("Post 3", "Sluice")
    ann.type("Travel time in minutes", "8")
    ann.click("Save the plan")

    bo = marsh.bo.open_tab("/counts/{marsh.id}/plan")
    expect bo.texts(css(".posts li")) == ["Hide", "Reeds", "Sluice"]
    expect bo.texts(css(".facts li"))
      == ["Mar 1, 2027, 07:00–10:00", "3 posts, 8 min of travel", "Led by ann"]
    expect not bo.is_visible("Save the plan")
  })
}

test "the plan's form keeps to between 1 and 30 posts" with scenarios, test_tabs {
  play(() => {
    marsh = start_marsh()
    tab = marsh.ann.open_tab("/counts/{marsh.id}/plan")
    for _ in 0..2 { tab.click("Remove post 1") }
    expect tab.count(css(".post-field")) == 1 and tab.is_disabled("Remove post 1")
    for _ in 0..29 { tab.click("Add a post") }
    expect tab.count(css(".post-field")) == 30 and tab.is_disabled("Add a post")
  })
}

test "a count's name may have 80 letters and a post's 40, but no more" with scenarios, test_tabs {
  play(() => {
    marsh = start_marsh()
    (title, post) = ("T".repeat(80), "P".repeat(40))
    tab = marsh.ann.open_tab("/counts/{marsh.id}/plan")
    for (field, longest, message) in [
      ("Name of the count", title[..], "Name the count, in up to 80 characters."),
      ("Post 1", post[..], "Name the post, in up to 40 characters."),
    ] {
      before = saved_plan(marsh)
      tab.type(field, "{longest}x")
      tab.click("Save the plan")
      expect tab.texts(css(".field-error")) == [message] and saved_plan(marsh) == before
      tab.type(field, longest)
      tab.click("Save the plan")
    }

    expect saved_plan(marsh).title == title and saved_plan(marsh).post_name(hide) == post
  })
}

test "a watcher repeats a closed count a week later, and leads the new one"
    with scenarios, test_tabs {
  play(() => {
    marsh = start_marsh()
    report_all(marsh, marsh.bo, [seen(1, "Teal", hide, "08:00")])
    marsh.ann.send(closing(marsh))
    scenarios.wait(24h * 7)
    tab = marsh.bo.open_tab("/counts/{marsh.id}/plan")
    tab.click("Start another like this")
    tab.click("Start the count")
    expect tab.is_visible("1 watcher") and tab.is_visible("3 posts, 5 min of travel")

    tab.visit("/")
    lines = tab.texts(css(".count-card :is(h3 + p, .totals > :first-child, .row > *)"))
    expect lines.chunks(4).map(card => card.join(" | ")) == [
      "Mar 8, 2027 · 07:00–10:00 | No sightings | Open | Led by you",
      "Mar 1, 2027 · 07:00–10:00 | At least 1 bird | Closed | Led by ann",
    ]
  })
}

test "only someone who is on a count can repeat it, and only until it's deleted" with scenarios {
  play(() => {
    (Marsh { id, ann, bo }, mal) = (start_marsh(), joined("mal"))
    expect mal.send(Server.counts.repeat(id, marsh_plan())) fails e and e.kind is :not_found
    repeat_id = bo.send(Server.counts.repeat(id, marsh_plan()))
    ann.send(Server.counts.delete(id))
    expect bo.send(Server.counts.repeat(id, marsh_plan())) fails e and e.kind is :not_found
    expect bo.send(Server.counts.mine()).map(count => copy count.id) == [repeat_id]
    expect ann.send(Server.counts.mine()).is_empty() and mal.send(Server.counts.mine()).is_empty()
  })
}

// ## Closing and deleting

const is_closed = "The leader has closed this count, so it can't be changed."

test "only the leader can close a count, and then nothing in it changes, even after a restart"
    with scenarios {
  play(() => {
    (marsh, teal) = (start_marsh(), seen(4, "Teal", hide, "08:00"))
    Marsh { id, ann, bo } = marsh
    sighting_id = bo.send(Server.sightings.report(id, teal))
    expect bo.send(closing(marsh)) fails e and e.message == "Only the count's leader can do that."
    ann.send(closing(marsh))
    scenarios.kill()
    scenarios.start([])

    more_teal = Edit.of(teal, seen(5, "Teal", hide, "08:00"))
    slower = Edit.of(marsh_plan(), Plan { ..marsh_plan(), travel_minutes: 9 })
    expect ann.send(Server.sightings.report(id, teal)) fails e and e.message == is_closed
    expect bo.send(Server.sightings.change(id, sighting_id, more_teal)) fails e
      and e.message == is_closed
    expect bo.send(Server.sightings.delete(id, sighting_id, Seen.of(teal))) fails e
      and e.message == is_closed
    expect ann.send(Server.counts.change_plan(id, slower)) fails e and e.message == is_closed
    expect ann.send(Server.counts.delete(id)) fails e and e.message == is_closed
    expect saved_details(marsh) == [teal]
  })
}

test "a closed count's link still lets a newcomer see the results, but not add to them"
    with scenarios, test_tabs {
  play(() => {
    (marsh, cy, teal) = (start_marsh(), joined("cy"), seen(4, "Teal", hide, "08:00"))
    report_all(marsh, marsh.bo, [copy teal])
    link = "/join/{marsh.id}/{marsh.code()}"
    marsh.ann.send(closing(marsh))

    tab = cy.open_tab(link)
    tab.click("Join the count")
    tab.click("Results")
    expect tab.is_visible("At least 4 Teal") and tab.is_visible("Closed. These results are final.")
    expect cy.send(Server.sightings.report(marsh.id, teal)) fails e and e.message == is_closed
  })
}

test "of a report and the closing at the same time, just one is saved" with scenarios {
  play(() => {
    marsh = start_marsh()
    close_empty = closing(marsh)
    _ = simulate(only: [], () => tasks.map_index(2, i => match i {
      0 => marsh.ann.post_call(close_empty)
      else => marsh.bo.post_call(Server.sightings.report(marsh.id, seen(4, "Teal", hide, "08:00")))
    }))

    count = marsh.bo.send(Server.counts.one(marsh.id))
    expect count.is_closed == (count.totals.sightings == 0)
    expect saved_details(marsh).size == count.totals.sightings
  })
}

test "the leader is stopped if a sighting comes in while they're confirming"
    with scenarios, test_tabs {
  play(() => {
    marsh = start_marsh()
    tab = marsh.ann.open_tab("/counts/{marsh.id}/plan")
    tab.click("Close the count")
    report_all(marsh, marsh.bo, [seen(4, "Teal", hide, "08:00")])
    tab.click("Close it")
    expect tab.has_text(css("body"), "The totals have just changed, so the count is still open.")
    tab.click("Close the count")
    expect tab.has_text(css("dialog"), "It stands at 4 birds or more, from 1 sighting.")
    tab.click("Close it")
    expect tab.is_visible("Closed. These results are final.")
      and not tab.is_visible("Save the plan")
  })
}

test "a watcher whose report is overtaken by the closing is told so" with scenarios, test_tabs {
  play(() => {
    marsh = start_marsh()
    report_all(marsh, marsh.bo, [seen(1, "Wren", hide, "08:00")])
    tab = marsh.bo.open_tab("/counts/{marsh.id}/sightings")
    expect tab.is_visible("Edit 1 Wren at 08:00") and not tab.is_visible("Close the count")
    fill_in_report(tab)
    tab.set_network(:late_request(2s))
    tab.click("Report")
    marsh.ann.send(closing(marsh))
    expect becomes_true(15s, () => tab.has_text(css("body"), is_closed))
    expect becomes_true(
      15s,
      () => not tab.is_visible("Edit 1 Wren at 08:00") and not tab.is_visible("Report"),
    )
    expect saved_details(marsh).size == 1
  })
}

test "only the leader can delete a count, and only while it has no sightings"
    with scenarios, test_tabs {
  play(() => {
    (Marsh { id, ann, bo }, teal) = (start_marsh(), seen(4, "Teal", hide, "08:00"))
    expect bo.send(Server.counts.delete(id)) fails e and e.kind is :forbidden
    sighting_id = bo.send(Server.sightings.report(id, teal))
    expect ann.send(Server.counts.delete(id)) fails e and e.message.contains("has sightings")
    bo.send(Server.sightings.delete(id, sighting_id, Seen.of(teal)))

    tab = ann.open_tab("/counts/{id}/plan")
    tab.click("Delete this count")
    tab.click("Delete")
    expect tab.is_visible("You aren't on a count yet") and bo.send(Server.counts.mine()).is_empty()
  })
}
