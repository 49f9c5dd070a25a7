// A count can't be closed from a device that holds an unsaved change to its plan.
import test_tabs { BrowserTab, css }
import server/scenarios { wait }
import ../share/plan { hide, reeds }
import ./counts
import ./main { play }
import ./next_report { second_count }
import ./sightings { report_all, seen }
import ./watchers { Marsh, start_marsh }

with scenarios, test_tabs

const travel_field = "Travel time in minutes"

// That's 60 with 5 minutes of travel, and 30 with 3.
fn moving_flock() -> Marsh {
  marsh = start_marsh()
  report_all(marsh, marsh.bo, [seen(30, "Teal", hide, "08:00"), seen(30, "Teal", reeds, "08:04")])
  marsh
}

fn plan_tab(marsh: Marsh) -> BrowserTab { marsh.ann.open_tab("/counts/{marsh.id}/plan") }

// Whether it's closed, and its headline.
fn standing(marsh: Marsh) -> (Bool, Int) {
  count = marsh.bo.send(Server.counts.one(marsh.id))
  (count.is_closed, count.totals.at_least)
}

fn try_to_close(tab: BrowserTab) {
  tab.click("Close the count")
  if tab.is_visible("Close it") { tab.click("Close it") }
}

fn is_refused(tab: BrowserTab) -> Bool {
  tab.has_text(css("body"), "Save or discard your change to the plan")
}

test "closing is refused on every tab until a change to the plan is saved or discarded" {
  play(() => {
    marsh = moving_flock()
    tab = plan_tab(marsh)
    tab.type(travel_field, "3")
    for place in ["Plan", "Results", "a reload"] {
      if place == "a reload" { tab.reload() } else { tab.click(place) }
      try_to_close(tab)
      expect standing(marsh) == (false, 60) and is_refused(tab)
      wait(1m)
    }

    tab.click("Plan")
    (button, birds) = each(("Save the plan", 30), ("Discard the change", 60))
    tab.click(button)
    try_to_close(tab)
    expect standing(marsh) == (true, birds)
  })
}

test "an unsaved change to another count's plan, or a repeat's, doesn't stop the closing" {
  play(() => {
    marsh = moving_flock()
    tab = marsh.ann.open_tab(each("/counts/{second_count(marsh).id}/plan", "/repeat/{marsh.id}"))
    tab.type(travel_field, "3")
    tab.visit("/counts/{marsh.id}")
    try_to_close(tab)
    expect standing(marsh) == (true, 60)
  })
}
