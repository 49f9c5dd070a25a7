// A closed count's results, as another version of the app meets them.
import calls { Seen }
import test_tabs { BrowserTab, css }
import server/backend
import server/private_rows { Private }
import server/rules
import server/saved_state
import server/scenarios
import ../share/sighting { Details }
import ../share/meanings { Meanings }
import ../share/plan { Plan, hide, marsh_plan, reeds }
import ../share/pooling { Entry, Results, Totals }
import ./counts
import ./helpers/marsh {
  Marsh, pooled_by_spelling, repeat_of, report_all, rows_of, seen, start_marsh,
}
import ./helpers/screens { spreadsheet_rows, table_rows }
import ./results
import ./sightings
import ./state { Count, Sighting, State, database }
import ./main { play_beside }

test "a closed count keeps its results when its names are compared differently, unlike an open one" {
  (ann, is_closed) = (backend.fake_user("ann"), each(true, false))
  var db = State {}, tx = saved_state.fake_tx("ann", Moment.epoch())
  id = counts.start(ann, edit db, edit tx, marsh_plan())
  _ = sightings.report(ann, edit db, edit tx, id, seen(9, "Teal", hide, "08:00"))
  second_id = sightings.report(ann, edit db, edit tx, id, seen(9, "Teal.", reeds, "08:20"))
  confirmed = results.of_count(ann, db, id)
  expect confirmed.totals == Totals { at_least: 9, raw_total: 18, species: 1, sightings: 2 }
  if is_closed { counts.close(ann, edit db, id, Seen.of(confirmed.totals)) }

  // This is how a version in which a full stop makes a new name would read that sighting.
  details = seen(9, "Teal stop", reeds, "08:20")
  db.sightings.put((id, second_id), Private(id, Sighting { watcher_id: "ann", details }))
  shown = results.of_count(ann, db, id)
  expect counts.mine(ann, db)[0].totals == shown.totals
  if is_closed {
    expect shown == confirmed
  } else {
    expect shown.totals == Totals { at_least: 18, raw_total: 18, species: 2, sightings: 2 }
  }
}

// ## Counts that another version closed

// Stands in for another version of the app, which closes each count in its own way.
fn other_version(version: Str) -> u8 {
  {
    with saved_state.Store = database.open_in("data", state.store_options) {
      for (id, count) in database.state().counts.all().to_list() {
        database.change(rules.no_caller(), (db, tx) => {
          saved_state.act_as(edit tx, count.leader_id)
          db.counts.put(id, Count { ..count, is_closed: true })
          if results_in(version) is some(pooled) { results.make_final(edit db, id, pooled) }
        })
      }
    }
  } catch _ {
    return 1
  }

  0
}

// Returns none for a version that saves no results.
fn results_in(version: Str) -> Results? {
  match version {
    "first-spellings" => first_spelled()
    "full-stops" => pooled_by_spelling(two_teal())
    "short-windows" =>
      pooled_by_spelling(teal_minutes_apart(), Plan { ..marsh_plan(), travel_minutes: 2 })
    else => none
  }
}

fn teal_minutes_apart() -> List<Details> {
  [seen(9, "Teal", hide, "08:00"), seen(4, "Teal", reeds, "08:03"), seen(2, "Teal", hide, "07:59")]
}

fn two_teal() -> List<Details> {
  [seen(9, "Teal", hide, "08:00"), seen(9, "Teal.", reeds, "08:20")]
}

fn doubt_and_flock() -> List<Details> {
  [seen(1, "teal?", hide, "07:10"), seen(300, "Teal", reeds, "08:00")]
}

fn first_spelled() -> Results {
  entries = doubt_and_flock()
    .map(details => Entry { name_id: "teal", name: "teal?", report: details.report() })
  pooling.pool(marsh_plan(), entries, Meanings {})
}

fn close_in(version: Str) {
  scenarios.kill()
  expect scenarios.run_command("", program: version).exit_code == 0
  scenarios.start([])
}

// What the home screen, the results screen and the spreadsheet say.
fn all_that_is_shown(tab: BrowserTab) -> List<Text> {
  home = tab.texts(css(".count-card .totals > *"))
  tab.click("Mill Marsh")
  home + tab.texts(css(".stats dt + dd")) + table_rows(tab, columns: 4) + spreadsheet_rows(tab)
}

test "a count shows what it was closed with, though this version would make one species of it"
    with scenarios, test_tabs {
  play_beside(other_version, () => {
    marsh = start_marsh()
    report_all(marsh, marsh.bo, two_teal())
    close_in("full-stops")
    expect all_that_is_shown(marsh.bo.open_tab("/")) == [
      "At least 18 birds", "2 species, from 2 sightings",
      "18", "18", "2", "2",
      "Teal | 9 | 9 | 07:56–08:00", "Teal. | 9 | 9 | 08:16–08:20",
      "Teal,9,9,1,07:56,08:00,,", "Teal.,9,9,1,08:16,08:20,,",
    ]
  })
}

test "a count shows the best window that it was closed with, though this version's are longer"
    with scenarios, test_tabs {
  play_beside(other_version, () => {
    marsh = start_marsh()
    report_all(marsh, marsh.bo, teal_minutes_apart())
    close_in("short-windows")
    tab = marsh.bo.open_tab("/")
    expect all_that_is_shown(tab) == [
      "At least 9 birds", "1 species, from 3 sightings", "9", "15", "1", "3",
      "Teal | 9 | 15 | 07:59–08:00", "Teal,9,15,3,07:59,08:00,,",
    ]

    expect tab.is_visible("The best window is 07:59–08:00. The raw total is 15, from 3 reports.")
    expect tab.attribute(css(".timeline"), "aria-label") == "Teal: 9 in the window 07:59–08:00"
    expect tab.texts(css(".window-heading h3")) == ["07:59–08:00"]
    expect tab.texts(css(".bar")) == ["9", "15", "9"]
    expect tab.count(css(".dot")) == 3 and tab.count(css(".dot.counted")) == 1
    expect tab.texts(css(".sum .badge")) == ["9 at 08:00"]
    expect tab.texts(css(".sum del")) == ["2 at 07:59"]
    expect tab.texts(css(".sum b")) == ["9", "0", "0", "9"]
  })
}

// A release that changes these answers has to keep today's rules for earlier_closings.stet.
test "a count that was closed before results were saved has them fixed as the server starts"
    with scenarios, test_tabs {
  play_beside(other_version, () => {
    marsh = start_marsh()
    report_all(marsh, marsh.bo, two_teal())
    before = marsh.bo.send(Server.results.of_count(marsh.id))
    close_in("saves-no-results")
    expect scenarios.stored_rows("final_totals").size == 1
    expect marsh.bo.send(Server.results.of_count(marsh.id)) == before
    expect all_that_is_shown(marsh.bo.open_tab("/")) == [
      "At least 9 birds", "1 species, from 2 sightings",
      "9", "18", "1", "2",
      "Teal | 9 | 18 | 07:56–08:00",
      "Teal,9,18,2,07:56,08:00,,",
    ]
  })
}

test "a count that an earlier version closed keeps a doubtful spelling, and its repeat still matches"
    with scenarios, test_tabs {
  play_beside(other_version, () => {
    march = start_marsh()
    report_all(march, march.bo, doubt_and_flock())
    expect rows_of(march) == ["Teal 300/301 07:56–08:00 ()"]
    close_in(each("first-spellings", "saves-no-results"))
    expect rows_of(march) == ["teal? 300/301 07:56–08:00 ()"]

    april = repeat_of(march)
    report_all(april, april.bo, [seen(50, "Teal", hide, "08:00")])
    expect table_rows(april.bo.open_tab("/counts/{april.id}"), columns: 3) == ["Teal | 50 | 300"]
  })
}
