// The form for reporting a sighting. A scene starts at 09:00 on the day of the count.
// report_form_model.tests tries these steps in any order.
import test_tabs { BrowserTab, css, open_blank_tab, open_tab }
import server/scenarios { becomes_true, wait }
import ../share/plan { Plan, dam, hide, marsh_plan, reeds }
import ./account { joined, sign_in_by_form }
import ./counts
import ./helpers/marsh {
  Marsh, birds_and_species, closing, removing_dam, report_all, rows_of, saved_details, second_count,
  seen, start_marsh,
}
import ./helpers/screens {
  Way, correct_post, delete_sighting, discard, fill_in_report, form_path, leave_and_return,
  report_birds, species_field, table_rows, type_birds, wait_minutes,
}
import ./main { play }

with scenarios, test_tabs

// ## Sending

test "the form keeps the watcher's post and follows the clock, and others see each report" {
  play(() => {
    Marsh { id, ann, bo } = start_marsh()
    (leader, tab) = (ann.open_tab("/counts/{id}/sightings"), bo.open_tab("/counts/{id}/sightings"))
    expect tab.is_visible("Nobody has reported a bird yet.")
    fill_in_report(tab)
    tab.click("Report")
    expect tab.is_visible("Reported 12 Teal from Reeds at 09:00.")
      and tab.value(species_field) == ""

    wait(2m)
    tab.type(species_field, "mall")
    tab.click("Mallard")
    tab.type("How many", "3")
    expect tab.value("Time").starts_with("09:02")
    wait(1m)
    tab.click("Set the time to now, 09:03")
    tab.click("Report")

    expect table_rows(tab)
      == ["Mallard | 3 | Reeds | 09:03 | You", "Teal | 12 | Reeds | 09:00 | You"]
    expect becomes_true(
      15s,
      () => table_rows(leader)
        == ["Mallard | 3 | Reeds | 09:03 | bo", "Teal | 12 | Reeds | 09:00 | bo"],
    )
    expect not leader.is_visible("Edit 12 Teal at 09:00") and leader.value("Post") == ""
  })
}

test "a mistake is explained, and what was typed stays" {
  play(() => {
    (field, typed, message) = each(
      (species_field, " - ", "Name the species, in up to 60 characters."),
      ("How many", "0", "Enter a number from 1 to 1,000,000."),
      ("Time", "19:10", "Enter a time within the count's hours, 07:00–10:00."),
    )
    marsh = start_marsh()
    tab = marsh.bo.open_tab("/counts/{marsh.id}/sightings")
    fill_in_report(tab)
    tab.type(field, typed)
    tab.press("escape")  // The list of species covers the button.
    tab.click("Report")
    expect tab.texts(css(".field-error")) == [message] and tab.value(field) == typed
    expect saved_details(marsh).is_empty()
  })
}

test "a sighting is reported once, whatever the network does" {
  play(() => {
    marsh = start_marsh()
    tab = marsh.bo.open_tab("/counts/{marsh.id}/sightings")
    fill_in_report(tab)
    tab.set_network(each(:lost_request(1), :lost_reply(1), :repeat(5s)))
    tab.click("Report")
    wait(45s)
    expect saved_details(marsh) == [seen(12, "Teal", reeds, "09:00")]
  })
}

// ## Unsent reports

test "an unsent report and its time outlast a look at the results" {
  play(() => {
    marsh = start_marsh()
    tab = marsh.bo.open_tab("/counts/{marsh.id}/sightings")
    fill_in_report(tab)
    tab.click("Results")
    wait(2m)
    tab.back()
    tab.click("Continue here")
    tab.click("Report")
    expect saved_details(marsh) == [seen(12, "Teal", reeds, "09:00")]
  })
}

test "a report is kept with its post and its time, and is gone once it's sent" {
  play(() => {
    marsh = start_marsh()
    report_all(marsh, marsh.bo, [seen(1, "Wren", hide, "08:00")])
    first = marsh.bo.open_tab(form_path(marsh))
    first.type("Post", "Reeds")
    fill_in_report(first)
    tab = leave_and_return(marsh.bo, first, 1, each(Way.all))
    tab.click("Continue here")
    tab.click("Report")
    expect saved_details(marsh)[0] == seen(12, "Teal", reeds, "09:00")
    tab.reload()
    expect tab.value("How many") == "" and not tab.is_visible("Discard")
  })
}

test "a report that's kept isn't erased by choosing a post, or by sending another" {
  play(() => {
    marsh = start_marsh()
    first = marsh.bo.open_tab(form_path(marsh))
    fill_in_report(first)
    tab = leave_and_return(marsh.bo, first, 1, :by_reload)
    tab.type("Post", "Hide")
    tab.type(species_field, "Coot")
    tab.type("How many", "3")
    tab.click("Report")
    wait(1s)
    tab.click("Continue here")
    tab.click("Report")
    expect saved_details(marsh)
      == [seen(12, "Teal", reeds, "09:00"), seen(3, "Coot", hide, "09:01")]
  })
}

test "a report can still be read if the count is closed before it's sent" {
  play(() => {
    marsh = start_marsh()
    tab = marsh.bo.open_tab("/counts/{marsh.id}/sightings")
    fill_in_report(tab)
    marsh.ann.send(closing(marsh))
    expect becomes_true(
      15s,
      () => not tab.is_visible("Report") and tab.has_text(css("body"), "Teal"),
    )
  })
}

// ## The post

fn post_in(tab: BrowserTab) -> Int? { tab.value("Post").to_int() }

test "deleting or correcting a sighting leaves the watcher's post as they chose it" {
  play(() => {
    marsh = start_marsh()
    tab = marsh.bo.open_tab(form_path(marsh))
    tab.type("Post", "Hide")
    report_birds(tab, "1", "Wren")
    report_birds(tab, "2", "Coot")
    tab.type("Post", "Reeds")
    delete_sighting(tab, "2 Coot at 09:00")
    wait_minutes(11)
    report_birds(tab, "30", "Teal")
    report_all(marsh, marsh.ann, [seen(30, "Teal", reeds, "09:11")])
    expect rows_of(marsh)[0] == "Teal 30/60 09:07–09:11 ()" and birds_and_species(marsh) == (31, 2)
    expect tab.is_visible("Reported 30 Teal from Reeds at 09:11.")

    tab.reload()
    correct_post(tab, "30 Teal at 09:11", "Dam")
    expect saved_details(marsh)[1].post_id == dam and post_in(tab) == reeds
    tab.reload()
    expect post_in(tab) == reeds
  })
}

test "a post is kept for each count, each device and each person" {
  play(() => {
    first = start_marsh()
    second = second_count(first)
    tab = first.bo.open_tab(form_path(first))
    tab.type("Post", "Hide")
    report_birds(tab, "1", "Wren")
    tab.type("Post", "Reeds")
    tab.visit(form_path(second))
    tab.type("Post", "Dam")
    tab.type(species_field, "Teal")
    tab.visit(form_path(first))
    expect post_in(tab) == reeds

    phone = open_tab(form_path(first), browser: "phone")
    sign_in_by_form(phone, "bo", "a-password")
    expect post_in(phone) == hide

    _ = second.ann.send(removing_dam(second))
    tab.visit(form_path(second))
    expect post_in(tab) is none

    tab.click("Sign out")
    sign_in_by_form(tab, "ann", "a-password")
    for marsh in [copy first, copy second] {
      tab.visit(form_path(marsh))
      expect post_in(tab) is none
    }
  })
}

test "a post that began as the latest report's stays, though that report is changed" {
  play(() => {
    marsh = start_marsh()
    report_all(marsh, marsh.bo, [seen(1, "Wren", hide, "08:00"), seen(2, "Coot?", reeds, "08:10")])
    tab = marsh.bo.open_tab("/counts/{marsh.id}/{each("sightings", "rulings")}")
    if each(false, true) {
      delete_sighting(tab, "2 Coot? at 08:10")
    } else {
      correct_post(tab, "2 Coot? at 08:10", "Dam")
    }

    tab.visit(form_path(marsh))
    expect post_in(tab) == reeds
  })
}

test "a post that's removed leaves Post blank, and not at the latest report's" {
  play(() => {
    marsh = start_marsh()
    report_all(marsh, marsh.bo, [seen(1, "Wren", hide, "08:00")])
    (tab, is_begun) = (marsh.bo.open_tab(form_path(marsh)), each(false, true))
    tab.type("Post", "Dam")
    if is_begun { type_birds(tab, "30", "Teal") }
    tab.focus("How many")
    _ = marsh.ann.send(removing_dam(marsh))
    expect becomes_true(15s, () => post_in(tab) is none)
    report_birds(tab, "30", "Teal")
    expect saved_details(marsh).size == 1
    tab.type("Post", "Reeds")
    tab.click("Report")
    expect saved_details(marsh)[0] == seen(30, "Teal", reeds, "09:00")
  })
}

test "a kept report has its own post, even once it's erased, and the next has the watcher's" {
  play(() => {
    marsh = start_marsh()
    tab = marsh.bo.open_tab(form_path(marsh))
    tab.type("Post", "Reeds")
    type_birds(tab, "3", "Teel")
    wait(1m)
    tab.reload()
    tab.type("Post", "Hide")
    tab.click("Continue here")
    if each(false, true) {
      type_birds(tab, "", "")
      tab.reload()
    }

    report_birds(tab, "30", "Teal")
    expect saved_details(marsh)[0].post_id == reeds and post_in(tab) == hide
  })
}

test "a post that the last release kept is still the watcher's" {
  play(() => {
    marsh = start_marsh()
    tab = marsh.bo.open_tab("/")
    kept = `{"count_id":"` + marsh.id + `","latest_id":null,"post_id":2}`
    tab.store(:local, "chosen-post", kept)
    tab.visit(form_path(marsh))
    expect post_in(tab) == reeds
  })
}

test "a watcher's post and an erased report's are read as devices have them saved" {
  play(() => {
    marsh = start_marsh()
    tab = marsh.bo.open_tab("/")
    kept = `{"stet_version":2,"own":{"ID":2},"held":{"ID":3}}`.replace("ID", marsh.id)
    tab.store(:local, "chosen-post", kept)
    tab.visit(form_path(marsh))
    report_birds(tab, "30", "Teal")
    expect saved_details(marsh)[0].post_id == dam and post_in(tab) == reeds
  })
}

test "a report that's begun while the last is being sent is from the same post" {
  play(() => {
    marsh = start_marsh()
    report_all(marsh, marsh.bo, [seen(1, "Coot", hide, "08:00")])
    tab = marsh.bo.open_tab("/counts/{marsh.id}/sightings")
    fill_in_report(tab)
    tab.set_network(:late_request(5s))
    tab.click("Report")
    tab.type(species_field, "Wren")
    tab.set_network(:ok)
    wait(10s)
    tab.type("How many", "2")
    tab.click("Report")
    expect saved_details(marsh)[0] == seen(2, "Wren", reeds, "09:00")
  })
}

test "a post is kept before anything has been reported from it" {
  play(() => {
    marsh = start_marsh()
    report_all(marsh, marsh.bo, [seen(1, "Wren", hide, "08:00")])
    first = marsh.bo.open_tab(form_path(marsh))
    first.type("Post", "Reeds")
    tab = leave_and_return(marsh.bo, first, 1, each(Way.all))
    expect tab.value("Post") == "{reeds}" and tab.value("Time").starts_with("09:01")
  })
}

// ## The time

fn expect_clock_followed(tab: BrowserTab, minutes_past_nine: Int) {
  expect tab.value("Time") == "09:{minutes_past_nine.zero_pad(2)}"
  wait(1m)
  expect tab.value("Time") == "09:{(minutes_past_nine + 1).zero_pad(2)}"
}

test "the suggested time is the one on the watcher's own clock" {
  play(() => {
    marsh = start_marsh()
    tab = open_blank_tab()
    tab.set_time_zone("Atlantic/Azores")
    tab.visit("/counts/{marsh.id}/sightings")
    sign_in_by_form(tab, "bo", "a-password")
    expect tab.value("Time").starts_with("08:00")
  })
}

test "a count from another day can be written up, and no time is suggested" {
  play(() => {
    ann = joined("ann")
    date = marsh_plan().date.plus_days(each(-1, 1)) else never
    id = ann.send(Server.counts.start(Plan { ..marsh_plan(), date }))
    tab = ann.open_tab("/counts/{id}/sightings")
    expect tab.value("Time") == ""
    fill_in_report(tab)
    tab.type("Time", "07:45")
    tab.click("Report")
    expect table_rows(tab) == ["Teal | 12 | Reeds | 07:45 | You"]
  })
}

test "choosing a post doesn't stop the time from following the clock" {
  play(() => {
    marsh = start_marsh()
    tab = marsh.bo.open_tab("/counts/{marsh.id}/sightings")
    tab.type("Post", "Reeds")
    wait(2m)
    tab.type(species_field, "Teal")
    tab.type("How many", "12")
    tab.click("Report")
    expect saved_details(marsh) == [seen(12, "Teal", reeds, "09:02")]
  })
}

test "a report that's made with no signal keeps its time until it can be sent" {
  play(() => {
    marsh = start_marsh()
    tab = marsh.bo.open_tab("/counts/{marsh.id}/sightings")
    fill_in_report(tab)
    tab.set_network(:offline)
    tab.click("Report")
    wait(3m)
    tab.set_network(:ok)
    tab.click("Report")
    expect saved_details(marsh) == [seen(12, "Teal", reeds, "09:00")]
  })
}

test "a typed time outlasts a look at another screen" {
  play(() => {
    (marsh, minutes) = (start_marsh(), each(0, 1))
    report_all(marsh, marsh.ann, [seen(30, "Teal", reeds, "09:00")])
    var tab = marsh.bo.open_tab(form_path(marsh))
    tab.type("Time", "08:00")
    tab = leave_and_return(marsh.bo, tab, minutes, each(Way.all))
    tab.type("Post", "Hide")
    report_birds(tab, "30", "Teal")
    expect saved_details(marsh)[0] == seen(30, "Teal", hide, "08:00")
    expect birds_and_species(marsh) == (30, 1) and not tab.is_visible("Continue here")
    expect_clock_followed(tab, minutes)
  })
}

test "a typed time outlasts retyping a kept report" {
  play(() => {
    marsh = start_marsh()
    report_all(marsh, marsh.ann, [seen(30, "Teal", reeds, "09:00")])
    var tab = marsh.bo.open_tab(form_path(marsh))
    tab.type("Time", "08:00")
    type_birds(tab, "3", "Teel")
    tab = leave_and_return(marsh.bo, tab, 1, each(Way.all))
    tab.click("Continue here")
    type_birds(tab, "", "")
    tab.type("Post", "Hide")
    report_birds(tab, "30", "Teal")
    expect saved_details(marsh)[0] == seen(30, "Teal", hide, "08:00")
    expect birds_and_species(marsh) == (30, 1)
    expect_clock_followed(tab, 1)
  })
}

test "a typed time goes when its report is discarded" {
  play(() => {
    marsh = start_marsh()
    var tab = marsh.bo.open_tab(form_path(marsh))
    tab.type("Time", "08:00")
    if each(false, true) {
      tab.type(species_field, "Teel")
    } else {
      tab.press_in(species_field, "down")
      tab.click(css("[role=option]", text: "Bald Eagle"))
    }

    tab = leave_and_return(marsh.bo, tab, 1, :by_reload)
    if each(false, true) { tab.click("Continue here") }
    discard(tab)
    expect_clock_followed(tab, 1)
  })
}

test "each of two kept reports has its own typed time" {
  play(() => {
    marsh = start_marsh()
    var tab = marsh.bo.open_tab(form_path(marsh))
    tab.type("Post", "Hide")
    tab.type("Time", "08:00")
    type_birds(tab, "3", "Teel")
    tab = leave_and_return(marsh.bo, tab, 1, :by_reload)
    tab.type("Time", "08:30")
    type_birds(tab, "2", "Cot")
    wait(1m)
    for (birds, species) in [("30", "Teal"), ("2", "Coot")] {
      tab.click("Continue here")
      type_birds(tab, "", "")
      report_birds(tab, birds, species)
      wait(1s)
    }

    expect saved_details(marsh) == [seen(2, "Coot", hide, "08:30"), seen(30, "Teal", hide, "08:00")]
    expect_clock_followed(tab, 2)
  })
}

// This goes by what a real browser's field gives, and does while it's being typed in.
test "a time that's typed a key at a time in Chromium is kept" {
  set_time_limit(2m)
  play(() => {
    marsh = start_marsh()
    var tab = marsh.bo.open_tab(form_path(marsh))
    expect not tab.overflows_horizontally(css("html"))  // The simulated browser can't tell.
    tab.focus("Time")
    for key in ["0", "8", "4", "5"] { tab.press(key) }
    tab = leave_and_return(marsh.bo, tab, 1, :by_reload)
    expect tab.value("Time") == "08:45" and not tab.is_visible("Continue here")
    tab.type("Post", "Hide")
    type_birds(tab, "3", "Teel")
    tab = leave_and_return(marsh.bo, tab, 1, :by_results)
    tab.click("Continue here")
    type_birds(tab, "", "")
    report_birds(tab, "30", "Teal")
    expect saved_details(marsh) == [seen(30, "Teal", hide, "08:45")]
    expect_clock_followed(tab, 2)
  })
}

test "once it's set to now, the time is as if none had been typed" {
  set_time_limit(2m)
  play(() => {
    marsh = start_marsh()
    tab = marsh.bo.open_tab(form_path(marsh))
    wait_minutes(11)
    tab.type("Post", "Hide")
    tab.type("Time", "08:00")
    tab.click("Set the time to now, 09:11")
    wait_minutes(20)
    type_birds(tab, "30", "Teal")
    wait(2m)
    tab.click("Report")

    wait(7m)
    type_birds(tab, "2", "Coot")
    wait(2m)
    tab.click("Set the time to now, 09:42")
    wait(2m)
    tab.click("Report")
    expect saved_details(marsh) == [seen(2, "Coot", hide, "09:42"), seen(30, "Teal", hide, "09:31")]
  })
}

test "after the count's hours, a typed time outlasts a look at the results, and goes once it's sent" {
  play(() => {
    marsh = start_marsh()
    wait(5h)
    var tab = marsh.bo.open_tab(form_path(marsh))
    expect tab.value("Time") == ""
    tab.type("Time", "08:00")
    tab = leave_and_return(marsh.bo, tab, 2, :by_results)
    expect tab.value("Time") == "08:00" and not tab.is_visible("Continue here")
    expect not tab.screen().contains("Set the time to now")
    tab.type("Post", "Reeds")
    report_birds(tab, "30", "Teal")
    expect saved_details(marsh) == [seen(30, "Teal", reeds, "08:00")]
    expect tab.value("Time") == "" and post_in(tab) == reeds
  })
}

// ## Both together

test "each count has its own post and typed time, even in one of the browser's tabs" {
  play(() => {
    first = start_marsh()
    second = second_count(first)
    tab = first.bo.open_tab(form_path(first))
    tab.type("Post", "Hide")
    tab.type("Time", "08:00")
    tab.visit(form_path(second))
    expect post_in(tab) is none and tab.value("Time") == "09:00"
    tab.type("Post", "Dam")
    report_birds(tab, "2", "Coot")
    expect saved_details(second) == [seen(2, "Coot", dam, "09:00")]

    tab.visit(form_path(first))
    report_birds(tab, "30", "Teal")
    expect saved_details(first) == [seen(30, "Teal", hide, "08:00")]
  })
}

test "a correction that's canceled changes neither its sighting nor the next report" {
  play(() => {
    (marsh, teal) = (start_marsh(), seen(4, "Teal", hide, "08:00"))
    report_all(marsh, marsh.bo, [copy teal])
    tab = marsh.bo.open_tab(form_path(marsh))
    tab.type("Post", "Reeds")
    tab.type("Time", "08:10")
    tab.click("Edit 4 Teal at 08:00")
    tab.type(css("dialog select"), "Dam")
    tab.type(css("dialog [type=time]"), "07:30")
    tab.click("Cancel")
    expect saved_details(marsh) == [teal]
    expect post_in(tab) == reeds and tab.value("Time") == "08:10"
  })
}
