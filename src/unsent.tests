// What someone has entered is still there when they come back, however they left.
import test_tabs { BrowserTab, css }
import server/scenarios { TestClient, becomes_true, wait }
import ../share/plan { hide, reeds }
import ./account { sign_in_by_form }
import ./helpers/marsh { closing, report_all, saved_details, seen, start_marsh }
import ./helpers/screens { Way, fill_in_report, form_path, leave_and_return, species_field }
import ./main { play }

with scenarios, test_tabs

test "a report is kept with its post and its time, and is gone once it's sent" {
  play(() => {
    marsh = start_marsh()
    report_all(marsh, marsh.bo, [seen(1, "Wren", hide, "08:00")])
    first = marsh.bo.open_tab(form_path(marsh))
    first.type("Post", "Reeds")
    fill_in_report(first)
    tab = leave_and_return(marsh.bo, first, 1, each(Way.all))
    tab.click("Continue here")
    tab.click("Report")
    expect saved_details(marsh)[0] == seen(12, "Teal", reeds, "09:00")
    tab.reload()
    expect tab.value("How many") == "" and not tab.is_visible("Discard")
  })
}

test "a report that's kept isn't erased by choosing a post, or by sending another" {
  play(() => {
    marsh = start_marsh()
    first = marsh.bo.open_tab(form_path(marsh))
    fill_in_report(first)
    tab = leave_and_return(marsh.bo, first, 1, :by_reload)
    tab.type("Post", "Hide")
    tab.type(species_field, "Coot")
    tab.type("How many", "3")
    tab.click("Report")
    wait(1s)
    tab.click("Continue here")
    tab.click("Report")
    expect saved_details(marsh)
      == [seen(12, "Teal", reeds, "09:00"), seen(3, "Coot", hide, "09:01")]
  })
}

test "a post is kept before anything has been reported from it" {
  play(() => {
    marsh = start_marsh()
    report_all(marsh, marsh.bo, [seen(1, "Wren", hide, "08:00")])
    first = marsh.bo.open_tab(form_path(marsh))
    first.type("Post", "Reeds")
    tab = leave_and_return(marsh.bo, first, 1, each(Way.all))
    expect tab.value("Post") == "{reeds}" and tab.value("Time").starts_with("09:01")
  })
}

test "a plan is kept with the posts that were added to it" {
  set_time_limit(2m)
  play(() => {
    marsh = start_marsh()
    (path, way) = (each("/counts/{marsh.id}/plan", "/repeat/{marsh.id}"), each(Way.all))
    if way is :by_results | :by_results_and_back and path.starts_with("/repeat") { return }
    first = marsh.ann.open_tab(path)
    first.type("Travel time in minutes", "8")
    first.click("Add a post")
    first.type("Post 4", "Gate")
    tab = leave_and_return(marsh.ann, first, 1, way)
    expect tab.value("Travel time in minutes") == "8" and tab.value("Post 4") == "Gate"
  })
}

test "a report can still be read if the count is closed before it's sent" {
  play(() => {
    marsh = start_marsh()
    tab = marsh.bo.open_tab("/counts/{marsh.id}/sightings")
    fill_in_report(tab)
    marsh.ann.send(closing(marsh))
    expect becomes_true(
      15s,
      () => not tab.is_visible("Report") and tab.has_text(css("body"), "Teal"),
    )
  })
}

test "canceling or signing out erases what was typed" {
  play(() => {
    tab = start_marsh().bo.open_tab("/new")
    tab.type("Name of the count", "Bittern watch")
    button = each("Cancel", "Sign out")
    tab.click(button)
    if button == "Sign out" { sign_in_by_form(tab, "bo", "a-password") }
    tab.click("Start a count")
    expect tab.value("Name of the count") == "" and not tab.is_visible("Discard")
  })
}
