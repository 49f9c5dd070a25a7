import calls
import csv
import tasks
import test_tabs { BrowserTab, css }
import server/scenarios { becomes_true }
import ../share/plan { Plan, dam, hide, marsh_plan, reeds }
import ../share/pooling { Totals }
import ./helpers/marsh { Marsh, report_all, saving, seen, start_marsh }
import ./helpers/screens { figures, table_rows }
import ./main { play }
import ./sightings
import ./watchers

with scenarios

// Worked out by hand, with 5 minutes of travel:
// - The geese make 30 + 12 = 42 from 08:00 to 08:04. The 40 at the dam are a minute too late to be
//   added to the 12, and the 42 at 09:30 only tie. The raw total is 144.
// - The coots make 3, and a raw total of 5. The wren makes 1.
fn busy_marsh() -> Marsh {
  marsh = start_marsh()
  report_all(marsh, marsh.ann, [
    seen(1, "Wren", dam, "07:01"),
    seen(42, "Canada Goose", hide, "09:30"),
    seen(20, "Canada Goose", hide, "08:02"),
    seen(3, "American Coot", dam, "09:00"),
  ])
  report_all(marsh, marsh.bo, [
    seen(30, "canada goose ", hide, "08:00"),
    seen(12, "Canada-Goose", reeds, "08:04"),
    seen(40, "Canada Goose", dam, "08:09"),
    seen(2, "American Coot", reeds, "08:01"),
  ])
  marsh
}

test "everyone sees each species' best window beside its raw total" with test_tabs {
  play(() => {
    marsh = busy_marsh()
    for person in [copy marsh.ann, copy marsh.bo] {
      tab = person.open_tab("/")
      expect tab.texts(css(".count-card .totals > *"))
        == ["At least 46 birds", "3 species, from 8 sightings"]
      tab.click("Mill Marsh")
      expect figures(tab)
        == ["At least", "46", "Raw total", "150", "Species", "3", "Sightings", "8"]
      expect table_rows(tab, columns: 4) == [
        "Canada Goose | 42 | 144 | 08:00–08:04",
        "American Coot | 3 | 5 | 08:56–09:00",
        "Wren | 1 | 1 | 07:00–07:04",
      ]
    }
  })
}

test "a flock is counted once, however its name was typed or pasted" {
  play(() => {
    marsh = start_marsh()
    spellings: [Str] = [
      "Ross's Goose",
      "Ross´s goose",
      "ross`s goose",
      "\u{feff}Ross’s\u{2060} Goose",
    ]
    report_all(marsh, marsh.bo, spellings.map(name => seen(9, name, hide, "08:00")))
    pooled = marsh.ann.send(Server.results.of_count(marsh.id))
    expect pooled.totals == Totals { at_least: 9, raw_total: 36, species: 1, sightings: 4 }
    expect pooled.species[0].name == "Ross's Goose"
  })
}

test "a flock is counted once, whatever the punctuation or the width of its letters" {
  play(() => {
    marsh = start_marsh()
    spellings: [Str] = ["Teal", "Teal.", "Teal?", "カモ", "ｶﾓ"]
    report_all(marsh, marsh.bo, spellings.map(name => seen(9, name, hide, "08:00")))
    pooled = marsh.ann.send(Server.results.of_count(marsh.id))
    expect pooled.species.map(one => "{one.best.birds} {one.name}") == ["9 Teal", "9 カモ"]
  })
}

test "a removed watcher's sightings still count, under their name" {
  play(() => {
    marsh = busy_marsh()
    marsh.ann.send(Server.watchers.remove(marsh.id, marsh.id_of("bo")))
    expect marsh.ann.send(Server.results.of_count(marsh.id)).totals
      == Totals { at_least: 46, raw_total: 150, species: 3, sightings: 8 }
    expect marsh.ann.send(Server.sightings.list(marsh.id)).count(row => row.watcher_name == "bo")
      == 4
  })
}

test "the results follow a change to the travel time" with test_tabs {
  play(() => {
    marsh = busy_marsh()
    tab = marsh.bo.open_tab("/counts/{marsh.id}")
    slower = Plan { ..marsh_plan(), travel_minutes: 6 }
    _ = marsh.ann.send(saving(marsh, slower))
    expect becomes_true(
      15s,
      () => table_rows(tab, columns: 4)[0] == "Canada Goose | 52 | 144 | 08:04–08:09",
    )
  })
}

test "an empty count fills in as several watchers report at once" with test_tabs {
  play(() => {
    marsh = start_marsh()
    tab = marsh.bo.open_tab("/counts/{marsh.id}")
    expect tab.is_visible("No birds have been reported")

    (people, posts) = ([copy marsh.ann, copy marsh.bo], [hide, reeds, dam])
    _ = tasks.map_index(6, i => {
      people[i % 2].post_call(
        Server.sightings.report(marsh.id, seen(i + 1, "Teal", posts[i % 3], "08:00"))
      )
    })

    expect becomes_true(15s, () => table_rows(tab, columns: 4) == ["Teal | 15 | 21 | 07:56–08:00"])
  })
}

test "the spreadsheet has each species' result" with test_tabs {
  play(() => {
    marsh = busy_marsh()
    tab = marsh.bo.open_tab("/counts/{marsh.id}")
    tab.click("Download a spreadsheet")
    file = copy tab.downloads()[0]
    expect file.name == "bird-count-2027-03-01.csv" and file.body.starts_with("\u{feff}")
    expect file.text().replace("\"", "").lines().map(line => Text(line.trim())) == [
      "Species,At least,Raw total,Sightings,Window from,Window through,Also reported as,Unidentified",
      "Canada Goose,42,144,5,08:00,08:04,,",
      "American Coot,3,5,2,08:56,09:00,,",
      "Wren,1,1,1,07:00,07:04,,",
    ]
  })
}

test "a name can't add a cell to the spreadsheet, or be run as a formula" with test_tabs {
  play(() => {
    (marsh, goose) = (start_marsh(), `Goose, "feral"`)
    report_all(marsh, marsh.bo, [seen(3, goose, hide, "08:00"), seen(2, "=1+1", hide, "08:00")])
    tab = marsh.bo.open_tab("/counts/{marsh.id}")
    tab.click("Download a spreadsheet")
    rows = csv.rows(tab.downloads()[0].text(), ',')
    expect rows[0].size == 8
      and rows[1..] == [
        [goose, "3", "3", "1", "07:56", "08:00", "", ""],
        ["'=1+1", "2", "2", "1", "07:56", "08:00", "", ""],
      ]
  })
}

// ## The chart

// Returns a length in an element's style, such as its `left`, to a tenth of a percent or a rem.
fn length_of(tab: BrowserTab, selector: Str, property: Str) -> Text {
  style = (tab.attribute(css(selector), "style") else "").replace("rem", "%")
  number = style.cut_text("{property}:").1?.cut('%').0.trim().to_float()
  (number else panic("there's no such length")).to_fixed(1)
}

test "the chart draws the best window beside the raw total, and the sum is written out"
    with test_tabs {
  play(() => {
    marsh = busy_marsh()
    tab = marsh.bo.open_tab("/counts/{marsh.id}")
    expect tab.is_visible("At least 42 Canada Goose")
    expect tab.is_visible("The best window is 08:00–08:04. The raw total is 144, from 5 reports.")
    expect tab.texts(css(".comparison > *")) == ["Best window", "42", "Raw total", "144"]
    expect length_of(tab, ".best-bar", "width") == "29.2"
    expect tab.texts(css(".axis span")) == ["07:00", "08:00", "09:00", "10:00"]

    // The timeline is 181 minutes wide and 42 birds high.
    expect length_of(tab, ".totals .band", "left") == "33.1"
    expect length_of(tab, ".totals .band", "width") == "2.8"
    expect length_of(tab, ".window-bar", "height") == "100.0"
    expect length_of(tab, `.counted[data-tip="30 at 08:00"]`, "left") == "33.4"
    expect length_of(tab, `.counted[data-tip="12 at 08:04"]`, "left") == "35.6"
    expect tab.count(css(".dot")) == 5 and tab.count(css(".dot.counted")) == 2
    expect tab.texts(css(".timeline .label"))[1..] == ["Hide", "Reeds", "Dam"]
    expect [4, 6, 8].map(child => tab.count(css(".lane:nth-child({child}) .dot"))) == [3, 1, 1]
    expect length_of(tab, `.dot[data-tip="42 at 09:30"]`, "width") == "1.5"
    expect length_of(tab, `.dot[data-tip="12 at 08:04"]`, "width") == "1.0"

    expect tab.texts(css(".sum .badge")) == ["30 at 08:00", "12 at 08:04"]
    expect tab.texts(css(".sum del")) == ["20 at 08:02"]
    expect tab.texts(css(".sum b")) == ["30", "12", "0", "42"]
  })
}

test "sliding the window changes the sum, and not the result" with test_tabs {
  play(() => {
    marsh = busy_marsh()
    tab = marsh.bo.open_tab("/counts/{marsh.id}")
    tab.type("Slide the window", "{8 * 60 + 1}")
    expect tab.texts(css(".window-heading h3")) == ["08:01–08:05"]
    expect tab.texts(css(".sum b")) == ["20", "12", "0", "32"]
    expect tab.texts(css(".bar")) == ["42", "144", "32"]
      and tab.is_visible("At least 42 Canada Goose")
    expect length_of(tab, ".window-bar", "height") == "76.2"
    tab.click("Back to the best window")
    expect tab.texts(css(".bar")) == ["42", "144", "42"]
  })
}

test "choosing a species draws its chart, which lasts through a reload" with test_tabs {
  play(() => {
    marsh = busy_marsh()
    tab = marsh.bo.open_tab("/counts/{marsh.id}")
    tab.type("Slide the window", "{7 * 60}")
    tab.click("American Coot")
    expect tab.texts(css(".window-heading h3")) == ["08:56–09:00"]
    tab.reload()
    expect tab.is_visible("At least 3 American Coot")

    // The outline is 2 coots high from 07:59 to 08:04, and 3 high from 08:58 to 09:03.
    expect tab.attribute(css(".chart path"), "d")
      == "M0 100 H32.6 V33.3 H35.4 V100.0 H65.2 V0.0 H68.0 V100.0 H100 V100"
  })
}

test "of a post's two equal reports, the earlier counts, even if it was sent later" with test_tabs {
  play(() => {
    marsh = start_marsh()
    report_all(marsh, marsh.bo, [seen(6, "Teal", hide, "07:03"), seen(6, "Teal", hide, "07:01")])
    tab = marsh.bo.open_tab("/counts/{marsh.id}")
    expect tab.texts(css(".sum .badge")) == ["6 at 07:01"]
    expect tab.texts(css(".sum del")) == ["6 at 07:03"]
  })
}
