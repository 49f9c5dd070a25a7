// Vetting a count through the page.
import calls
import test_tabs { BrowserTab, css }
import server/scenarios { becomes_true, kill, start }
import ../share/plan { dam, hide }
import ./counts
import ./helpers/marsh {
  Marsh, birds_and_species, closing, correct, counting, gull_marsh, marking, report_all, results_of,
  seen, setting_aside, slip_marsh, start_marsh, teal_marsh,
}
import ./helpers/screens {
  count_as, expect_no_sideways_scrolling, figures, spreadsheet_rows, table_rows,
}
import ./main { play }
import ./rulings
import ./watchers

with scenarios, test_tabs

// ## The results

test "the results and the spreadsheet give other names, and say which rows are unidentified" {
  play(() => {
    marsh = gull_marsh()
    _ = marsh.ann.send(marking(marsh, "gull sp."))
    _ = marsh.ann.send(counting(marsh, "gulls", "gull sp."))
    tab = marsh.bo.open_tab("/counts/{marsh.id}")
    expect figures(tab) == ["At least", "25", "Raw total", "155", "Species", "1", "Sightings", "3"]
    expect table_rows(tab, columns: 4)
      == ["Herring Gull | 25 | 25 | 07:56–08:00", "gull sp. Unidentified | 70 | 130 | 08:56–09:00"]
    expect spreadsheet_rows(tab)
      == ["Herring Gull,25,25,1,07:56,08:00,,", "gull sp.,70,130,2,08:56,09:00,gulls,yes"]
    tab.click("gull sp.")
    expect tab.is_visible("At least 70 gull sp.") and tab.is_visible("Also reported as gulls")
    expect tab.has_text(css("#chart"), "These are unidentified") and tab.count(css(".dot")) == 2
  })
}

test "a count that has only unidentified birds shows the same once it's closed" {
  play(() => {
    marsh = gull_marsh()
    report_all(marsh, marsh.bo, [seen(1, "Larus", dam, "07:00")])
    _ = marsh.ann.send(marking(marsh, "gull sp."))
    for name in ["Larus", "gulls"] { _ = marsh.ann.send(counting(marsh, name, "gull sp.")) }
    marsh.ann.send(setting_aside(marsh, 0, "It was a decoy."))
    if each(false, true) {
      marsh.ann.send(closing(marsh))
      kill()
      start([])
    }

    tab = marsh.bo.open_tab("/")
    expect tab.texts(css(".count-card .totals > *"))
      == ["At least 0 birds", "0 species, from 3 sightings", "1 set aside"]
    tab.click("Mill Marsh")
    expect figures(tab) == ["At least", "0", "Raw total", "131", "Species", "0", "Sightings", "3"]
    expect tab.is_visible("and 1 set aside")
    expect spreadsheet_rows(tab) == ["gull sp.,70,131,3,08:56,09:00,gulls; Larus,yes"]
  })
}

test "a count whose sightings are all set aside says so, and can be closed but not deleted" {
  play(() => {
    marsh = slip_marsh()
    for number in 0..2 { marsh.ann.send(setting_aside(marsh, number, "Wrong day")) }
    tab = marsh.ann.open_tab("/counts/{marsh.id}/plan")
    expect not tab.is_visible("Delete this count")
    expect marsh.ann.send(Server.counts.delete(marsh.id)) fails e
      and e.message == "This count has sightings, so it can't be deleted."
    tab.click("Close the count")
    expect tab.has_text(css("dialog"), "It stands at 0 birds or more, from 0 sightings.")
    tab.click("Close it")
    tab.click("Results")
    expect tab.is_visible("Closed. These results are final.")
    expect tab.is_visible("Nothing is counted") and tab.is_visible("2 sightings are set aside.")
  })
}

test "the question before closing says what the leader may still want to look at" {
  play(() => {
    marsh = slip_marsh()
    report_all(
      marsh,
      marsh.bo,
      ["Smew?", "Teal?", "Scaup?"].map(name => seen(1, name, dam, "09:00")),
    )
    for number in [0, 4] {
      marsh.ann.send(setting_aside(marsh, number, "Are you sure?"))
    }

    for number in [0, 1] { correct(marsh, number, 40) }
    tab = marsh.ann.open_tab("/counts/{marsh.id}")
    tab.click("Close the count")
    expect tab.has_text(css("dialog"), "2 counted sightings have a question mark")
    expect tab.has_text(css("dialog"), "1 set-aside sighting has changed since")
  })
}

// ## Rulings on names

test "the leader counts one name as another and undoes it, while a watcher reads along" {
  play(() => {
    marsh = teal_marsh()
    ann = marsh.ann.open_tab("/counts/{marsh.id}")
    bo = marsh.bo.open_tab("/counts/{marsh.id}")
    expect not bo.is_visible("Count as another name") and not bo.is_visible("Mark as unidentified")
    bo.click("Rulings")
    expect bo.is_visible("There are no rulings on names.")

    count_as(ann, "Common Teal", "Teal")
    expect ann.is_visible("Common Teal now counts as Teal.")
    ann.click("Teal")
    ann.click("Count as another name")
    ann.type("Counts as", "eur")
    ann.click(css("[role=option]", text: "Eurasian Teal"))
    ann.click("Save")
    expect table_rows(ann, columns: 4) == ["Eurasian Teal | 40 | 120 | 07:56–08:00"]
    expect ann.is_visible("Also reported as Teal; Common Teal")
    both: List<Text> = ["Common Teal | Counts as Teal", "Teal | Counts as Eurasian Teal"]
    expect becomes_true(15s, () => table_rows(bo, columns: 2, inside: "#names") == both)
    expect not bo.is_visible("Undo the ruling on Teal")

    ann.click("Rulings")
    ann.click("Undo the ruling on Teal")
    expect table_rows(ann, columns: 2, inside: "#names") == both[..1]
  })
}

test "a ruling that's refused is explained, and what was typed stays" {
  play(() => {
    (typed, message) = each(
      ("common teal.", "That would lead Teal back to itself."),
      (" - ", "Name the species, in up to 60 characters."),
      ("?", "Name the species, in up to 60 characters."),
    )
    marsh = teal_marsh()
    _ = marsh.ann.send(counting(marsh, "Common Teal", "Teal"))
    tab = marsh.ann.open_tab("/counts/{marsh.id}")
    count_as(tab, "Teal", typed)
    expect tab.texts(css(".field-error")) == [message] and tab.value("Counts as") == typed
  })
}

test "a ruling is on the name that was picked, though the results reorder meanwhile" {
  play(() => {
    (marsh, is_mark) = (gull_marsh(), each(false, true))
    tab = marsh.ann.open_tab("/counts/{marsh.id}")
    tab.click(if is_mark { "Mark as unidentified" } else { "Count as another name" })
    report_all(marsh, marsh.bo, [seen(900, "Rook", dam, "09:00")])
    expect becomes_true(15s, () => tab.has_text(css("tbody"), "Rook"))
    if is_mark {
      tab.click("Mark it")
    } else {
      tab.type("Counts as", "Larus")
      tab.press("enter")
    }

    expect marsh.bo.send(Server.rulings.on_names(marsh.id)).map(one => Text(one.ruling.name))
      == ["gulls"]
  })
}

test "the leader marks a name as unidentified, and can't undo that once the count is closed" {
  play(() => {
    marsh = gull_marsh()
    tab = marsh.ann.open_tab("/counts/{marsh.id}")
    tab.click("gull sp.")
    tab.click("Mark as unidentified")
    tab.click("Mark it")
    expect figures(tab) == ["At least", "95", "Raw total", "155", "Species", "2", "Sightings", "3"]
    tab.click("To count it as a species, first undo its mark")
    expect tab.is_visible("Undo the ruling on gull sp.")
    tab.click("Close the count")
    tab.click("Close it")
    expect table_rows(tab, columns: 2, inside: "#names") == ["gull sp. | Unidentified"]
    expect not tab.is_visible("Undo the ruling on gull sp.")
    tab.click("Results")
    expect not tab.is_visible("Count as another name")

    tab.click("Plan")
    tab.click("Start another like this")
    tab.click("Start the count")
    tab.click("Rulings")
    expect tab.is_visible("There are no rulings on names.")
  })
}

// ## Setting a sighting aside

fn give_reason(tab: BrowserTab, reason: Str) {
  tab.type("Reason", reason)
  tab.click("Set it aside")
}

test "a watcher sees why their sighting is set aside and corrects it, and the leader puts it back" {
  play(() => {
    marsh = slip_marsh()
    ann = marsh.ann.open_tab("/counts/{marsh.id}/sightings")
    ann.click("Set aside 400 Teal at 08:00")
    give_reason(ann, "   ")
    expect ann.texts(css(".field-error")) == ["Give a reason, in up to 200 characters."]
    give_reason(ann, "Did you mean 40?")

    bo = marsh.bo.open_tab("/counts/{marsh.id}/sightings")
    expect table_rows(bo, columns: 2) == ["Teal | 35", "Teal Set aside Did you mean 40? | 400"]
    expect not bo.is_visible("Put back 400 Teal at 08:00")
      and not bo.is_visible("Set aside 35 Teal at 08:03")
    bo.click("Edit 400 Teal at 08:00")
    bo.type(css("dialog [inputmode=numeric]"), "40")
    bo.click("Save")
    bo.click("Rulings")
    expect table_rows(bo, inside: "#set-aside")
      == ["Teal Set aside Changed since Did you mean 40? | 40 | Hide | 08:00 | You"]
    expect birds_and_species(marsh) == (35, 1)

    ann.click("Rulings")
    ann.click("Put back 40 Teal at 08:00")
    expect ann.is_visible("No sightings are set aside.")
    ann.click("Results")
    expect table_rows(ann, columns: 4) == ["Teal | 75 | 75 | 07:59–08:03"]
  })
}

test "a ruling is refused if the sighting is corrected meanwhile, and a removed watcher's isn't" {
  play(() => {
    marsh = start_marsh()
    report_all(marsh, marsh.bo, [seen(400, "Teal", hide, "08:00"), seen(1, "Smew?", dam, "09:00")])
    tab = marsh.ann.open_tab("/counts/{marsh.id}/sightings")
    tab.click("Set aside 400 Teal at 08:00")
    correct(marsh, 0, 40)

    // The correction may have reached the screen, or not.
    scenarios.wait(each(0s, 15s))
    give_reason(tab, "Too many")
    expect tab.has_text(css("dialog"), "changed") and birds_and_species(marsh) == (41, 2)
    tab.click("Cancel")

    marsh.ann.send(Server.watchers.remove(marsh.id, marsh.id_of("bo")))
    tab.click("Rulings")
    expect table_rows(tab, inside: "#doubtful") == ["Smew? | 1 | Dam | 09:00 | bo"]
    tab.click("Set aside 1 Smew? at 09:00")
    give_reason(tab, "Nobody else saw it.")
    expect tab.is_visible("No counted sighting has a question mark.")
    tab.click("Results")
    expect table_rows(tab, columns: 2) == ["Teal | 40"] and birds_and_species(marsh) == (40, 1)
  })
}

test "a correction that comes just before the leader puts a sighting back stops the first press" {
  play(() => {
    marsh = slip_marsh()
    marsh.ann.send(setting_aside(marsh, 0, "Did you mean 40?"))
    tab = marsh.ann.open_tab("/counts/{marsh.id}/rulings")
    correct(marsh, 0, 4000)
    scenarios.wait(each(0s, 15s))
    tab.click(css("#set-aside .row-buttons button"))
    expect birds_and_species(marsh) == (35, 1)
    tab.click("Put back 4,000 Teal at 08:00")
    expect birds_and_species(marsh) == (4035, 1)
  })
}

// ## On a phone

test "on a phone, the species and their windows come first, and each ruling can be made and undone" {
  set_time_limit(2m)
  play(() => {
    (marsh, longest) = (gull_marsh(), "W".repeat(60))
    for number in 0..30 {
      report_all(marsh, marsh.bo, [
        seen(1_000_000, longest, number % 3 + 1, "08:00"),
        seen(1, "Warbler {number}?", dam, "07:00"),
      ])
    }

    unvetted = results_of(marsh)
    tab = marsh.ann.open_tab("/counts/{marsh.id}")
    tab.resize(390, 800)
    boxes: [Str] = ["[role=tablist]", ":has(> table)"]
    expect table_rows(tab, columns: 4)[..2]
      == ["{longest} | 3000000 | 30000000 | 07:56–08:00", "gulls | 70 | 70 | 08:56–09:00"]
    (list, chart) = (tab.bounding_box(css("table")), tab.bounding_box(css("#chart")))
    expect list.y + list.height < chart.y
    expect_no_sideways_scrolling(tab, boxes)

    tab.click("gull sp.")
    tab.click("Mark as unidentified")
    tab.click("Mark it")
    count_as(tab, longest, "M".repeat(60))
    expect_no_sideways_scrolling(tab, boxes)
    tab.click("Sightings")
    tab.click("Set aside 70 gulls at 09:00")
    expect_no_sideways_scrolling(tab, boxes)
    give_reason(tab, "W".repeat(200))
    expect_no_sideways_scrolling(tab, boxes)
    expect birds_and_species(marsh) == (3_000_055, 32)

    tab.click("Rulings")
    expect_no_sideways_scrolling(tab, boxes)
    tab.click("Undo the ruling on gull sp.")
    tab.click("Undo the ruling on {longest}")
    tab.click("Put back 70 gulls at 09:00")
    expect results_of(marsh) == unvetted
  })
}
