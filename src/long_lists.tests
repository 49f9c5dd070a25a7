// However a list grows or shrinks, each of its rows can be reached without leaving the screen.
import calls
import test_tabs { BrowserTab, css }
import server/scenarios { becomes_true, wait }
import ../share/plan { hide }
import ./helpers/marsh {
  Marsh, deleting, marking, repeat_of, report_all, seen, setting_aside, start_marsh,
}
import ./helpers/screens { count_as, table_rows }
import ./main { play }
import ./rulings

with scenarios, test_tabs

// The first word of each row that's showing.
fn names_in(tab: BrowserTab, list: Str) -> List<Text> {
  table_rows(tab, columns: 1, inside: list).map(cell => Text(cell.cut(' ').0))
}

// Returns false if there's no such page.
fn turn_to(tab: BrowserTab, list: Str, page: Str) -> Bool {
  button = css("{list} [aria-label='{page} page']")
  if tab.count(button) == 0 or tab.is_disabled(button) { return false }
  tab.click(button)
  true
}

// This ends on the last page.
fn expect_reachable(tab: BrowserTab, list: Str, wanted: [Text]) {
  if names_in(tab, list).size < wanted.size {
    expect tab.texts(css("{list} .table-footer > :first-child"))
      .any(text => text.ends_with(" of {wanted.size}"))
  }

  while turn_to(tab, list, "Previous") {}
  var reached = names_in(tab, list)
  while turn_to(tab, list, "Next") { reached += names_in(tab, list) }
  expect reached.sorted() == wanted.sorted()
}

fn warblers(count: Size) -> List<Text> { List.filled_by(count, i => "Warbler{i}") }

test "all the species can be reached after a ruling leaves 25" {
  play(() => {
    (marsh, left) = (start_marsh(), warblers(24) + [Text("Teal")])
    report_all(marsh, marsh.bo, left.map(name => seen(9, name, hide, "08:00")))
    report_all(marsh, marsh.bo, [seen(1, "Common Teal", hide, "08:00")])
    tab = marsh.ann.open_tab("/counts/{marsh.id}")
    tab.type("Rows per page", "10")
    tab.click("Page 3")
    count_as(tab, "Common Teal", "Teal")
    expect tab.is_visible("Common Teal now counts as Teal.")
    expect_reachable(tab, ".species-list", left)
  })
}

test "all that wasn't counted this time can be reached after a report leaves 25" {
  play(() => {
    march = start_marsh()
    report_all(
      march,
      march.bo,
      (warblers(25) + [Text("Teal")]).map(name => seen(9, name, hide, "08:00")),
    )
    april = repeat_of(march)
    report_all(april, april.bo, [seen(1, "Blackcap", hide, "08:00")])
    tab = april.ann.open_tab("/counts/{april.id}")
    tab.type("Rows per page", "10")
    report_all(april, april.bo, [seen(4, "Teal", hide, "08:00")])
    expect becomes_true(15s, () => names_in(tab, ".by-species").has("Teal"))
    wait(1s)
    expect_reachable(tab, ".not-counted", warblers(25))
  })
}

// ## Every list that has pages

table Kind    | screen: Str  | list: Str {
  species     | ""           | ".species-list"
  not_counted | ""           | ".not-counted"
  sightings   | "/sightings" | "main"
  names       | "/rulings"   | "#names"
  set_aside   | "/rulings"   | "#set-aside"
  doubtful    | "/rulings"   | "#doubtful"
}

fn add_row(marsh: Marsh, kind: Kind, number: Int, name: Str) {
  if kind is :names {
    _ = marsh.ann.send(marking(marsh, name))
  } else {
    report_all(marsh, marsh.bo, [seen(1, name, hide, "08:00")])
    if kind is :set_aside { marsh.ann.send(setting_aside(marsh, number, "A decoy")) }
  }
}

fn remove_row(marsh: Marsh, kind: Kind, number: Int) {
  if kind is :names {
    ruling_id = marsh.ann.send(Server.rulings.on_names(marsh.id))[number].id
    marsh.ann.send(Server.rulings.undo(marsh.id, ruling_id))
  } else {
    marsh.bo.send(deleting(marsh, number))
  }
}

test "each list can be read through as it grows and shrinks past the ends of its pages" {
  set_time_limit(5m)
  play(() => {
    (marsh, kind, page_size) = (start_marsh(), each(Kind.all), each(10, 25, 50))
    shown = if kind is :not_counted { repeat_of(marsh) } else { copy marsh }
    tab = marsh.bo.open_tab("/counts/{shown.id}{kind.screen}")
    var rows = List<Text>()
    for step, size in [51, 50, 26, 25, 11, 10, 1, 11, 0, 11, 26] {
      while rows.size < size {
        name = "Warbler{rows.size}?"
        add_row(marsh, kind, rows.size, name)
        rows.push(name)
      }

      while rows.size > size {
        _ = rows.pop()
        remove_row(marsh, kind, rows.size)
      }

      wait(15s)
      if step == 0 {
        tab.type(css("{kind.list} .table-footer select"), "{page_size}")
      }

      if size > 0 { expect_reachable(tab, kind.list, rows) }
    }
  })
}
