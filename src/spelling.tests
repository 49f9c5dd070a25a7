// Which spelling names a row of the results.
import test_tabs
import server/scenarios
import ../share/meanings { Meanings }
import ../share/names
import ../share/plan { dam, hide, marsh_plan, reeds }
import ../share/pooling { Entry }
import ../share/ruling { NameRuling }
import ./helpers/marsh {
  closing, counting, marking, report_all, results_of, rows_of, seen, setting_aside, start_marsh,
}
import ./helpers/screens { figures, spreadsheet_rows, table_rows }
import ./main { play }
import ./rulings

test "one doubtful bird doesn't name the whole flock" with scenarios, test_tabs {
  play(() => {
    marsh = start_marsh()
    report_all(marsh, marsh.bo, [seen(1, "teal?", hide, "07:10")])
    expect rows_of(marsh) == ["teal? 1/1 07:06–07:10 ()"]

    report_all(marsh, marsh.bo, [seen(300, "Teal", reeds, "08:00"), seen(2, "TEAL", dam, "09:00")])
    tab = marsh.bo.open_tab("/counts/{marsh.id}")
    expect table_rows(tab, columns: 3, inside: ".by-species") == ["Teal | 300 | 303"]
    expect spreadsheet_rows(tab) == ["Teal,300,303,3,07:56,08:00,,"]
    tab.click("Rulings")
    expect table_rows(tab, columns: 2, inside: "#doubtful") == ["teal? | 1"]

    marsh.ann.send(setting_aside(marsh, 1, "They were decoys."))
    expect rows_of(marsh) == ["TEAL 2/3 08:56–09:00 ()"]
  })
}

test "the leader's spelling names a row whose own reports are all doubtful, while the ruling stands"
    with scenarios {
  play(() => {
    marsh = start_marsh()
    report_all(marsh, marsh.bo, [
      seen(1, "teal？", hide, "07:10"),
      seen(300, "Common Teal", reeds, "08:00"),
    ])
    ruling_id = marsh.ann.send(counting(marsh, "Common Teal", "Teal"))
    expect rows_of(marsh) == ["Teal 300/301 07:56–08:00 (Common Teal)"]
    marsh.ann.send(Server.rulings.undo(marsh.id, ruling_id))
    expect rows_of(marsh) == ["Common Teal 300/300 07:56–08:00 ()", "teal？ 1/1 07:06–07:10 ()"]
  })
}

test "an unidentified row is spelled as any other is, and stays so once it's closed"
    with scenarios, test_tabs {
  play(() => {
    marsh = start_marsh()
    report_all(marsh, marsh.bo, [
      seen(1, "gull sp?", hide, "07:10"),
      seen(70, "gulls", dam, "09:00"),
    ])
    _ = marsh.ann.send(marking(marsh, "gull sp?"))
    _ = marsh.ann.send(counting(marsh, "gulls", "Gull sp."))
    expect rows_of(marsh) == ["Gull sp. 70/71 08:56–09:00 (gulls)"]
    expect results_of(marsh).species[0].is_unidentified

    report_all(marsh, marsh.bo, [seen(60, "GULL SP", reeds, "08:30")])
    expect rows_of(marsh) == ["GULL SP 70/131 08:56–09:00 (gulls)"]
    before = results_of(marsh)
    marsh.ann.send(closing(marsh))
    expect results_of(marsh) == before
    tab = marsh.bo.open_tab("/counts/{marsh.id}")
    expect table_rows(tab, columns: 3) == ["GULL SP Unidentified | 70 | 131"]
    expect figures(tab) == ["At least", "0", "Raw total", "131", "Species", "0", "Sightings", "3"]
  })
}

table Spelling | text: Str | is_sure: Bool {
  plain        | "Teal"    | true
  capitals     | "TEAL"    | true
  asked        | "teal?"   | false
  asked_wide   | "Teal？"  | false
  asked_first  | "¿teal"   | false
}

fn entry(name: Str) -> Entry {
  Entry { name_id: names.key(name), name, report: seen(1, name, hide, "08:00").report() }
}

test "a row takes its first spelling that has no question mark, or else its very first" (
  reported: List<Spelling>,
  typed: List<Spelling>,
) {
  var entries = reported.map(spelling => entry(spelling.text)), rulings = List<NameRuling>()
  for i, spelling in typed {
    rulings.push(NameRuling { name: "Duck {i}", verdict: :counts_as(Text(spelling.text)) })
    entries.insert(0, entry("Duck {i}"))
    entries.insert(0, entry("duck {i}?"))
  }

  possible = reported + typed
  wanted = possible.first_where(spelling => spelling.is_sure) else possible.first() else return
  [row] =
    pooling.pool(marsh_plan(), entries, Meanings(rulings)).species else panic("that's one species")
  expect row.name == wanted.text
  expect row.other_names == List.filled_by(typed.size, i => "duck {i}?").reversed()
}
