// Vetting a count through the page.
import calls { Seen }
import test_tabs { BrowserTab, css }
import server/scenarios { kill, start }
import ../share/plan { dam }
import ./counts
import ./main { play }
import ./results { figures }
import ./rulings { correct, counting, gull_marsh, marking, results_of, setting_aside, slip_marsh }
import ./sightings { report_all, seen, table_rows }

with scenarios, test_tabs

fn spreadsheet_rows(tab: BrowserTab) -> List<Text> {
  tab.click("Download a spreadsheet")
  files = tab.downloads()
  files[files.size - 1].text().replace("\"", "").lines()[1..].map(line => Text(line.trim()))
}

// ## The results

test "the results and the spreadsheet give other names, and say which rows are unidentified" {
  play(() => {
    marsh = gull_marsh()
    _ = marsh.ann.send(marking(marsh, "gull sp."))
    _ = marsh.ann.send(counting(marsh, "gulls", "gull sp."))
    tab = marsh.bo.open_tab("/counts/{marsh.id}")
    expect figures(tab) == ["At least", "25", "Raw total", "155", "Species", "1", "Sightings", "3"]
    expect table_rows(tab, columns: 4)
      == ["Herring Gull | 25 | 25 | 07:56–08:00", "gull sp. Unidentified | 70 | 130 | 08:56–09:00"]
    expect spreadsheet_rows(tab)
      == ["Herring Gull,25,25,1,07:56,08:00,,", "gull sp.,70,130,2,08:56,09:00,gulls,yes"]
    tab.click("gull sp.")
    expect tab.is_visible("At least 70 gull sp.") and tab.is_visible("Also reported as gulls")
    expect tab.has_text(css("#chart"), "These are unidentified") and tab.count(css(".dot")) == 2
  })
}

test "a count that has only unidentified birds shows the same once it's closed" {
  play(() => {
    marsh = gull_marsh()
    report_all(marsh, marsh.bo, [seen(1, "Larus", dam, "07:00")])
    _ = marsh.ann.send(marking(marsh, "gull sp."))
    for name in ["Larus", "gulls"] { _ = marsh.ann.send(counting(marsh, name, "gull sp.")) }
    marsh.ann.send(setting_aside(marsh, 0, "It was a decoy."))
    if each(false, true) {
      marsh.ann.send(Server.counts.close(marsh.id, Seen.of(results_of(marsh).totals)))
      kill()
      start([])
    }

    tab = marsh.bo.open_tab("/")
    expect tab.texts(css(".count-card .totals > *"))
      == ["At least 0 birds", "0 species, from 3 sightings", "1 set aside"]
    tab.click("Mill Marsh")
    expect figures(tab) == ["At least", "0", "Raw total", "131", "Species", "0", "Sightings", "3"]
    expect tab.is_visible("and 1 set aside")
    expect spreadsheet_rows(tab) == ["gull sp.,70,131,3,08:56,09:00,gulls; Larus,yes"]
  })
}

test "a count whose sightings are all set aside says so, and can be closed but not deleted" {
  play(() => {
    marsh = slip_marsh()
    for number in 0..2 { marsh.ann.send(setting_aside(marsh, number, "Wrong day")) }
    tab = marsh.ann.open_tab("/counts/{marsh.id}/plan")
    expect not tab.is_visible("Delete this count")
    expect marsh.ann.send(Server.counts.delete(marsh.id)) fails e
      and e.message == "This count has sightings, so it can't be deleted."
    tab.click("Close the count")
    expect tab.has_text(css("dialog"), "It stands at 0 birds or more, from 0 sightings.")
    tab.click("Close it")
    tab.click("Results")
    expect tab.is_visible("Closed. These results are final.")
    expect tab.is_visible("Nothing is counted") and tab.is_visible("2 sightings are set aside.")
  })
}

test "the question before closing says what the leader may still want to look at" {
  play(() => {
    marsh = slip_marsh()
    report_all(
      marsh,
      marsh.bo,
      ["Smew?", "Teal?", "Scaup?"].map(name => seen(1, name, dam, "09:00")),
    )
    for number in [0, 4] {
      marsh.ann.send(setting_aside(marsh, number, "Are you sure?"))
    }

    for number in [0, 1] { correct(marsh, number, 40) }
    tab = marsh.ann.open_tab("/counts/{marsh.id}")
    tab.click("Close the count")
    expect tab.has_text(css("dialog"), "2 counted sightings have a question mark")
    expect tab.has_text(css("dialog"), "1 set-aside sighting has changed since")
  })
}
