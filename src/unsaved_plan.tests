// An unsaved plan stays on the device, and its count can't be closed from there meanwhile.
import calls
import test_tabs { BrowserTab, css }
import server/scenarios { wait }
import ../share/plan { Plan, hide, marsh_plan, reeds }
import ./account { sign_in_by_form }
import ./counts
import ./helpers/marsh { Marsh, report_all, rows_of, saving, second_count, seen, start_marsh }
import ./helpers/screens { Way, leave_and_return }
import ./main { play }

with scenarios, test_tabs

const travel_field = "Travel time in minutes"

// ## Keeping it

test "a plan is kept with the posts that were added to it" {
  set_time_limit(2m)
  play(() => {
    marsh = start_marsh()
    (path, way) = (each("/counts/{marsh.id}/plan", "/repeat/{marsh.id}"), each(Way.all))
    if way is :by_results | :by_results_and_back and path.starts_with("/repeat") { return }
    first = marsh.ann.open_tab(path)
    first.type(travel_field, "8")
    first.click("Add a post")
    first.type("Post 4", "Gate")
    tab = leave_and_return(marsh.ann, first, 1, way)
    expect tab.value(travel_field) == "8" and tab.value("Post 4") == "Gate"
  })
}

test "canceling or signing out erases what was typed" {
  play(() => {
    tab = start_marsh().bo.open_tab("/new")
    tab.type("Name of the count", "Bittern watch")
    button = each("Cancel", "Sign out")
    tab.click(button)
    if button == "Sign out" { sign_in_by_form(tab, "bo", "a-password") }
    tab.click("Start a count")
    expect tab.value("Name of the count") == "" and not tab.is_visible("Discard")
  })
}

// ## Closing

// That's 60 with 5 minutes of travel, and 30 with 3.
fn moving_flock() -> Marsh {
  marsh = start_marsh()
  report_all(marsh, marsh.bo, [seen(30, "Teal", hide, "08:00"), seen(30, "Teal", reeds, "08:04")])
  marsh
}

fn plan_tab(marsh: Marsh) -> BrowserTab { marsh.ann.open_tab("/counts/{marsh.id}/plan") }

// Whether it's closed, and its headline.
fn standing(marsh: Marsh) -> (Bool, Int) {
  count = marsh.bo.send(Server.counts.one(marsh.id))
  (count.is_closed, count.totals.at_least)
}

fn try_to_close(tab: BrowserTab) {
  tab.click("Close the count")
  if tab.is_visible("Close it") { tab.click("Close it") }
}

fn is_refused(tab: BrowserTab) -> Bool {
  tab.has_text(css("body"), "Save or discard your change to the plan")
}

test "closing is refused on every tab until a change to the plan is saved or discarded" {
  play(() => {
    marsh = moving_flock()
    tab = plan_tab(marsh)
    tab.type(travel_field, "3")
    for place in ["Plan", "Results", "a reload"] {
      if place == "a reload" { tab.reload() } else { tab.click(place) }
      try_to_close(tab)
      expect standing(marsh) == (false, 60) and is_refused(tab)
      wait(1m)
    }

    tab.click("Plan")
    (button, birds) = each(("Save the plan", 30), ("Discard the change", 60))
    tab.click(button)
    try_to_close(tab)
    expect standing(marsh) == (true, birds)
  })
}

test "an unsaved change to another count's plan, or a repeat's, doesn't stop the closing" {
  play(() => {
    marsh = moving_flock()
    tab = marsh.ann.open_tab(each("/counts/{second_count(marsh).id}/plan", "/repeat/{marsh.id}"))
    tab.type(travel_field, "3")
    tab.visit("/counts/{marsh.id}")
    try_to_close(tab)
    expect standing(marsh) == (true, 60)
  })
}

test "a change to any part of the plan stops the closing, even one that can't be saved" {
  play(() => {
    marsh = moving_flock()
    tab = plan_tab(marsh)
    (control, typed) = each(
      ("Name of the count", some("Mill Pond")),
      ("Date", some("2027-03-02")),
      ("Ends", some("06:00")),
      ("Post 2", some("")),
      ("Add a post", none),
      ("Remove post 3", none),
    )
    if typed is some(text) { tab.type(control, text) } else { tab.click(control) }
    tab.click("Sightings")
    try_to_close(tab)
    expect standing(marsh) == (false, 60) and is_refused(tab)
  })
}

test "a change that's been typed back as it was doesn't stop the closing" {
  play(() => {
    marsh = moving_flock()
    tab = plan_tab(marsh)
    for minutes in ["3", "5"] { tab.type(travel_field, minutes) }
    expect not tab.is_visible("Discard the change")
    try_to_close(tab)
    expect standing(marsh) == (true, 60)
  })
}

test "a change stops the closing if its save has failed, or the device had no room for it" {
  play(() => {
    (marsh, is_full) = (moving_flock(), each(false, true))
    tab = plan_tab(marsh)
    tab.set_storage_full(is_full)
    tab.type(travel_field, "3")
    if not is_full {
      tab.set_network(:offline)
      tab.click("Save the plan")
      wait(1m)
      tab.set_network(:ok)
    }

    tab.click("Results")
    try_to_close(tab)
    expect standing(marsh) == (false, 60) and is_refused(tab)
  })
}

test "a change in another of the browser's tabs stops the closing, and can be discarded from here" {
  play(() => {
    marsh = moving_flock()
    (tab, other) = (marsh.ann.open_tab("/counts/{marsh.id}"), plan_tab(marsh))
    tab.click("Close the count")
    other.type(travel_field, "3")
    is_gone = each(false, true)
    if is_gone { other.close() }
    tab.click("Close it")
    expect standing(marsh) == (false, 60) and is_refused(tab)

    tab.click("Plan")
    tab.click("Discard the change")
    expect tab.value(travel_field) == "5" and (is_gone or other.value(travel_field) == "5")
    try_to_close(tab)
    expect standing(marsh) == (true, 60)
  })
}

test "a change that another device has since saved can be cleared from the Plan tab" {
  play(() => {
    marsh = moving_flock()
    tab = plan_tab(marsh)
    tab.type(travel_field, "3")
    tab.click("Results")
    faster = Plan { ..marsh_plan(), travel_minutes: 3 }
    _ = marsh.ann.send(saving(marsh, faster))
    tab.click("Plan")
    tab.click(each("Save the plan", "Discard the change"))
    try_to_close(tab)
    expect standing(marsh) == (true, 30)
  })
}

test "the plan can't be edited while the closing is on its way, and can again if that's refused" {
  play(() => {
    marsh = moving_flock()
    tab = plan_tab(marsh)
    tab.set_network(:late_request(3s))
    try_to_close(tab)
    expect tab.count(css("form[inert]")) == 1
    report_all(marsh, marsh.bo, [seen(1, "Wren", hide, "08:00")])
    wait(15s)
    expect tab.count(css("form[inert]")) == 0
    tab.type(travel_field, "3")
    expect standing(marsh) == (false, 61)
  })
}

test "the plan can be changed and saved after the leader decides not to close yet" {
  play(() => {
    marsh = moving_flock()
    tab = plan_tab(marsh)
    tab.click("Close the count")
    tab.click("Not yet")
    tab.type(travel_field, "3")
    tab.click("Save the plan")
    expect tab.is_visible("The plan has been saved.")
    expect standing(marsh) == (false, 30) and rows_of(marsh) == ["Teal 30/60 07:58–08:00 ()"]
  })
}

test "an unsaved change doesn't stop a count from being deleted" {
  play(() => {
    marsh = start_marsh()
    tab = plan_tab(marsh)
    tab.type(travel_field, "3")
    tab.click("Delete this count")
    tab.click("Delete")
    expect tab.is_visible("You aren't on a count yet")
    expect marsh.ann.send(Server.counts.mine()).is_empty()
  })
}
