// Last time's numbers, as the page shows them.
import calls
import test_tabs { BrowserTab, css }
import server/scenarios { TestClient, becomes_true, kill, start }
import ../share/plan { Plan, dam, hide, marsh_plan, reeds }
import ./account { joined }
import ./counts
import ./helpers/marsh {
  Marsh, closing, counting, deleting, march_marsh, marking, repeat_of, report_all, report_april,
  saving, seen, setting_aside, start_marsh,
}
import ./helpers/screens {
  expect_no_sideways_scrolling, figures, repeat_by_form, spreadsheet_rows, table_rows,
}
import ./main { play }

with scenarios, test_tabs

fn results_tab(person: TestClient, marsh: Marsh) -> BrowserTab {
  person.open_tab("/counts/{marsh.id}")
}

// "At least", and then last time's total with its title and date.
fn headline(tab: BrowserTab) -> List<Text> { tab.texts(css(".headline dt + dd, .last-time dd")) }

fn rows(tab: BrowserTab) -> List<Text> { table_rows(tab, columns: 3, inside: ".by-species") }

fn not_counted(tab: BrowserTab) -> List<Text> {
  table_rows(tab, columns: 2, inside: ".not-counted")
}

fn shows_last_time(tab: BrowserTab) -> Bool {
  tab.screen().contains("Last time") or tab.screen().contains("Not counted")
}

const in_march = "Mill Marsh, Mar 1, 2027"

test "a repeat shows last time's numbers before any reports, after them and after a restart" {
  set_time_limit(2m)
  play(() => {
    march = march_marsh()
    march.ann.send(closing(march))
    march_before = results_tab(march.bo, march).screen()
    april = march.also_on(repeat_by_form(march.ann, march, "2027-04-05"))
    tab = results_tab(each(copy april.ann, copy april.bo), april)
    expect headline(tab) == ["0", "68", in_march] and tab.is_visible("No birds have been reported")
    expect not_counted(tab) == ["Teal | 42", "Wigeon | 25", "Smew | 1"]

    report_april(april)
    expect becomes_true(15s, () => headline(tab) == ["78", "68", in_march])
    if each(false, true) {
      kill()
      start([])
      tab.reload()
    }

    expect figures(tab)
      == ["At least", "78", "Last time", "68", "Raw total", "78", "Species", "3", "Sightings", "3"]
    expect rows(tab) == ["teal | 50 | 42", "Wigeon | 25 | 25", "Garganey | 3 | –"]
    expect not_counted(tab) == ["Smew | 1"]
      and tab.is_visible(css("h2", text: "Not counted this time"))
    expect spreadsheet_rows(tab) == [
      "teal,50,50,1,07:56,08:00,,", "Wigeon,25,25,1,08:06,08:10,,", "Garganey,3,3,1,08:56,09:00,,",
    ]

    march_tab = results_tab(march.bo, march)
    expect march_tab.screen() == march_before and not shows_last_time(march_tab)
    tab.visit("/")
    expect tab.is_visible("At least 78 birds") and not shows_last_time(tab)
  })
}

test "an open count's numbers move in its repeat, even as that's closed" {
  play(() => {
    march = march_marsh()
    april = repeat_of(march)
    report_april(april)
    tab = results_tab(april.ann, april)
    report_all(march, march.bo, [seen(60, "Teal", dam, "09:30")])
    expect becomes_true(15s, () => headline(tab) == ["78", "86", in_march])
    expect rows(tab)[0] == "teal | 50 | 60"
    march.ann.send(setting_aside(march, 4, "It was a decoy."))
    expect becomes_true(15s, () => headline(tab) == ["78", "85", in_march])
    expect not tab.is_visible("Not counted this time")

    tab.click("Close the count")
    report_all(march, march.bo, [seen(2, "Wren", hide, "07:10")])
    scenarios.wait(each(0s, 15s))
    tab.click("Close it")
    expect tab.is_visible("Closed. These results are final.")
    expect headline(tab) == ["78", "87", in_march] and not_counted(tab) == ["Wren | 2"]

    report_all(march, march.bo, [seen(5, "Garganey", hide, "07:10")])
    expect becomes_true(15s, () => headline(tab) == ["78", "92", in_march])
    expect rows(tab)[2] == "Garganey | 3 | 5"
  })
}

test "each count's own rulings name its rows, and unidentified ones match too" {
  play(() => {
    march = march_marsh()
    report_all(march, march.bo, [seen(60, "gull sp.", reeds, "08:30")])
    _ = march.ann.send(marking(march, "gull sp."))
    _ = march.ann.send(counting(march, "Teal", "Eurasian Teal"))
    april = repeat_of(march)
    report_april(april)
    report_all(april, april.bo, [seen(10, "Gull sp", hide, "09:30")])
    tab = results_tab(april.bo, april)
    expect headline(tab) == ["88", "68", in_march]
    expect rows(tab)
      == ["teal | 50 | –", "Wigeon | 25 | 25", "Gull sp | 10 | 60", "Garganey | 3 | –"]
    expect not_counted(tab) == ["Eurasian Teal | 42", "Smew | 1"]

    _ = april.ann.send(counting(april, "teal", "Eurasian Teal"))
    april.bo.send(deleting(april, 3))  // The gulls.
    tab.reload()
    expect rows(tab) == ["Eurasian Teal | 50 | 42", "Wigeon | 25 | 25", "Garganey | 3 | –"]
    expect not_counted(tab) == ["Smew | 1", "gull sp. Unidentified | 60"]
  })
}

test "a repeat remembers its count through a change of plan, and looks back only one" {
  play(() => {
    march = march_marsh()
    april = repeat_of(march)
    report_april(april)
    tab = april.ann.open_tab("/counts/{april.id}/plan")
    tab.type("Name of the count", "Spring count")
    tab.type("Travel time in minutes", "3")
    tab.click("Save the plan")
    tab.click("Results")
    expect tab.is_visible("3 posts, 3 min of travel")
    expect headline(tab) == ["78", "68", in_march] and rows(tab)[0] == "teal | 50 | 42"

    tab.visit("/counts/{repeat_by_form(april.ann, april, "2027-05-03")}")
    expect headline(tab) == ["0", "78", "Spring count, Apr 5, 2027"]
    expect not_counted(tab) == ["teal | 50", "Wigeon | 25", "Garganey | 3"]

    bo = march.bo.open_tab("/counts/{repeat_by_form(march.bo, march, "2027-05-03")}")
    expect bo.is_visible("Led by bo") and headline(bo) == ["0", "68", in_march]
  })
}

test "nothing of last time is shown on a count that's started afresh, or once it's deleted" {
  play(() => {
    empty = start_marsh()
    tab = empty.ann.open_tab("/counts/{empty.ann.send(Server.counts.start(marsh_plan()))}")
    expect tab.is_visible("No birds have been reported") and not shows_last_time(tab)

    april = repeat_of(empty)
    report_all(april, april.ann, [seen(4, "Wren", hide, "08:00")])
    tab.visit("/counts/{april.id}")
    expect headline(tab) == ["4", "0", in_march] and rows(tab) == ["Wren | 4 | –"]
    empty.ann.send(Server.counts.delete(empty.id))
    expect becomes_true(15s, () => not shows_last_time(tab))
    expect headline(tab) == ["4"]
      and table_rows(tab, columns: 4, inside: ".by-species") == ["Wren | 4 | 4 | 07:56–08:00"]
  })
}

test "a watcher who isn't on the earlier count sees nothing of it" {
  play(() => {
    (march, cy) = (march_marsh(), joined("cy"))
    april = repeat_of(march)
    report_april(april)
    april.let_in(cy)
    tab = results_tab(cy, april)
    expect headline(tab) == ["78"] and not shows_last_time(tab)
    march.let_in(cy)
    expect becomes_true(15s, () => headline(tab) == ["78", "68", in_march])
    expect rows(tab)[0] == "teal | 50 | 42"
  })
}

test "a long list of rows that weren't counted is in pages, in last time's order" {
  play(() => {
    march = start_marsh()
    report_all(march, march.bo, List.filled_by(60, i => seen(i + 1, "Warbler {i}", hide, "08:00")))
    tab = results_tab(march.bo, repeat_of(march))
    var shown = not_counted(tab)
    while not tab.is_disabled("Next page") {
      tab.click("Next page")
      shown += not_counted(tab)
    }

    expect shown == List.filled_by(60, i => "Warbler {i} | {i + 1}").reversed()
  })
}

test "last time's rows are still shown if all of this time's sightings are set aside" {
  play(() => {
    april = repeat_of(march_marsh())
    report_all(april, april.bo, [seen(400, "Teal", hide, "08:00")])
    april.ann.send(setting_aside(april, 0, "Wrong day"))
    tab = results_tab(april.bo, april)
    expect tab.is_visible("Nothing is counted") and headline(tab) == ["0", "68", in_march]
    expect not_counted(tab) == ["Teal | 42", "Wigeon | 25", "Smew | 1"]
  })
}

test "a row keeps its own number for last time when the list is sorted" {
  play(() => {
    april = repeat_of(march_marsh())
    report_april(april)
    tab = results_tab(april.bo, april)
    tab.click(css(".by-species th button", text: "Species"))
    expect rows(tab) == ["Garganey | 3 | –", "teal | 50 | 42", "Wigeon | 25 | 25"]
  })
}

test "on a phone or a laptop, a repeat's numbers and best windows need no sideways scrolling" {
  set_time_limit(2m)
  play(() => {
    march = march_marsh()
    april = repeat_of(march)
    report_april(april)
    tab = results_tab(april.ann, april)
    tab.resize(each(390, 1024), 800)
    boxes: [Str] = [".last-time", ".by-species:has(> table)", ".not-counted :has(> table)"]
    expect table_rows(tab, inside: ".by-species") == [
      "teal | 50 | 42 | 50 | 07:56–08:00",
      "Wigeon | 25 | 25 | 25 | 08:06–08:10",
      "Garganey | 3 | – | 3 | 08:56–09:00",
    ]

    expect headline(tab) == ["78", "68", in_march] and not_counted(tab) == ["Smew | 1"]
    expect_no_sideways_scrolling(tab, boxes)

    renamed = Plan { ..marsh_plan(), title: "W".repeat(80) }
    _ = march.ann.send(saving(march, renamed))
    report_all(
      march,
      march.bo,
      ["W", "M"].map(one => seen(1_000_000, one.repeat(60), hide, "08:00")),
    )
    report_all(april, april.bo, [seen(1_000_000, "W".repeat(60), hide, "08:00")])
    _ = april.ann.send(marking(april, "Garganey"))
    tab.reload()
    expect headline(tab)[1] == "2,000,068"
    expect_no_sideways_scrolling(tab, boxes)
  })
}
