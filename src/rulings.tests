import calls { Edit, Seen }
import tasks
import server/scenarios { kill, start, stored_rows }
import ../share/plan { Plan, at, dam, hide, marsh_plan, reeds }
import ../share/pooling { Totals }
import ./account { joined }
import ./counts
import ./helpers/marsh {
  Marsh, birds_and_species, closing, correct, counting, deleting, gull_marsh, listed, marking,
  putting_back, report_all, results_of, rows_of, saved_details, saving, seen, setting_aside,
  slip_marsh, start_marsh, teal_marsh,
}
import ./main { play }
import ./sightings

with scenarios

// ## Counting one name as another

test "rulings chain, none leads back to itself, and undoing one leaves the others" {
  play(() => {
    marsh = teal_marsh()
    (ann, unvetted, reported) = (marsh.ann, results_of(marsh), saved_details(marsh))
    expect birds_and_species(marsh) == (120, 3)
    first_id = ann.send(counting(marsh, "Common Teal", "Teal"))
    expect birds_and_species(marsh) == (80, 2)
    second_id = ann.send(counting(marsh, "Teal", "Eurasian Teal"))
    expect rows_of(marsh) == ["Eurasian Teal 40/120 07:56–08:00 (Teal; Common Teal)"]
    expect saved_details(marsh) == reported
    expect ann.send(counting(marsh, "Eurasian Teal", each("common teal.", "EURASIAN TEAL"))) fails e
      and e.message == "That would lead Eurasian Teal back to itself."

    ann.send(Server.rulings.undo(marsh.id, second_id))
    expect rows_of(marsh)
      == ["Eurasian Teal 40/40 08:36–08:40 ()", "Teal 40/80 07:56–08:00 (Common Teal)"]
    ann.send(Server.rulings.undo(marsh.id, first_id))
    expect results_of(marsh) == unvetted and saved_details(marsh) == reported
  })
}

test "names count as one that nobody has reported, through a restart and in later sightings" {
  play(() => {
    marsh = start_marsh()
    report_all(marsh, marsh.bo, [
      seen(30, "CANG", hide, "08:00"),
      seen(20, "Canada Geese", hide, "08:02"),
      seen(12, "Canada Geese", reeds, "08:04"),
    ])
    expect birds_and_species(marsh) == (62, 2)
    _ = marsh.ann.send(counting(marsh, "CANG", "Canada Goose"))
    _ = marsh.ann.send(counting(marsh, "Canada Geese", each("Canada Goose", "canada-goose")))
    expect rows_of(marsh) == ["Canada Goose 42/62 08:00–08:04 (CANG; Canada Geese)"]

    kill()
    start([])
    report_all(marsh, marsh.bo, [seen(5, "cang", dam, "08:03")])
    expect rows_of(marsh) == ["Canada Goose 47/67 08:00–08:04 (CANG; Canada Geese)"]

    // Its own first report takes over from the leader's spelling.
    report_all(marsh, marsh.bo, [
      seen(1, "canada goose", dam, "09:00"),
      seen(1, "CANADA GOOSE", dam, "07:00"),
    ])
    expect rows_of(marsh) == ["canada goose 47/69 08:00–08:04 (CANG; Canada Geese)"]
  })
}

test "males and females that are pooled from one post aren't added together" {
  play(() => {
    marsh = start_marsh()
    report_all(marsh, marsh.bo, [
      seen(12, "Teal (male)", hide, "08:00"),
      seen(8, "Teal (female)", hide, "08:00"),
    ])
    for name in ["Teal (male)", "Teal (female)"] {
      _ = marsh.ann.send(counting(marsh, name, "Teal"))
    }

    expect rows_of(marsh) == ["Teal 12/20 07:56–08:00 (Teal (male); Teal (female))"]
  })
}

test "a name has one ruling at most, and a stale screen can't undo a newer one" {
  play(() => {
    marsh = teal_marsh()
    undo_first = Server.rulings.undo(marsh.id, marsh.ann.send(counting(marsh, "Teal", "Wigeon")))
    expect marsh.ann.send(counting(marsh, "TEAL", each("Wigeon", "Common Teal"))) fails e
      and e.message == "TEAL already has a ruling. Undo that one first."
    marsh.ann.send(undo_first)
    _ = marsh.ann.send(counting(marsh, "Teal", "Common Teal"))
    expect marsh.ann.send(undo_first) fails e
      and e.message == "That ruling has already been undone."
    expect birds_and_species(marsh) == (80, 2)
  })
}

test "the species that a name counts as is limited as a reported one is" {
  play(() => {
    marsh = teal_marsh()
    expect marsh.ann.send(counting(marsh, "Teal", each("?", "\u{feff}", "ﬀ".repeat(31)))) fails e
      and e.message == "Name the species, in up to 60 characters."
  })
}

test "of two rulings at the same time that would make a loop, just one is saved" {
  play(() => {
    (marsh, teals) = (teal_marsh(), ["Teal", "Common Teal"])
    _ = simulate(
      only: [],
      () => tasks.map_index(2, i => marsh.ann.post_call(counting(marsh, teals[i], teals[1 - i]))),
    )
    expect marsh.bo.send(Server.rulings.on_names(marsh.id)).size == 1
  })
}

test "a ruling outlasts its name's sightings, and goes when the count is deleted" {
  play(() => {
    (marsh, teal) = (start_marsh(), seen(4, "Tael", hide, "08:00"))
    sighting_id = marsh.bo.send(Server.sightings.report(marsh.id, teal))
    _ = marsh.ann.send(counting(marsh, "Tael", "Teal"))
    marsh.bo.send(Server.sightings.delete(marsh.id, sighting_id, Seen.of(teal)))
    expect rows_of(marsh).is_empty() and marsh.bo.send(Server.rulings.on_names(marsh.id)).size == 1
    marsh.ann.send(Server.counts.delete(marsh.id))
    expect stored_rows("name_rulings").is_empty()
  })
}

// ## Unidentified names

test "an unidentified name follows the species, and is left out of their totals" {
  play(() => {
    marsh = gull_marsh()
    ann = marsh.ann
    expect birds_and_species(marsh) == (155, 3)
    mark_id = ann.send(marking(marsh, "gull sp."))
    expect birds_and_species(marsh) == (95, 2)
    _ = ann.send(counting(marsh, "gulls", "gull sp."))
    expect results_of(marsh).totals
      == Totals { at_least: 25, raw_total: 155, species: 1, sightings: 3, unidentified: 1 }
    expect rows_of(marsh)
      == ["Herring Gull 25/25 07:56–08:00 ()", "gull sp. 70/130 08:56–09:00 (gulls)"]

    as_herring_gull = counting(marsh, "gull sp.", "Herring Gull")
    for second in [copy as_herring_gull, marking(marsh, "Gull sp"), marking(marsh, "gulls")] {
      expect ann.send(second) fails e and e.message.contains("already has a ruling")
    }

    ann.send(Server.rulings.undo(marsh.id, mark_id))
    _ = ann.send(as_herring_gull)
    expect rows_of(marsh) == ["Herring Gull 70/155 08:56–09:00 (gull sp.; gulls)"]
    expect birds_and_species(marsh) == (70, 1)
  })
}

test "a closed count keeps its unidentified rows, the most numerous first" {
  play(() => {
    marsh = gull_marsh()
    for name in ["gull sp.", "gulls"] { _ = marsh.ann.send(marking(marsh, name)) }
    vetted = results_of(marsh)
    expect vetted.species.map(one => Text(one.name)) == ["Herring Gull", "gulls", "gull sp."]
    marsh.ann.send(closing(marsh))
    expect results_of(marsh) == vetted
  })
}

// ## Setting a sighting aside

test "a set-aside sighting still limits the plan, and doesn't count until it's put back" {
  play(() => {
    marsh = slip_marsh()
    ann = marsh.ann
    expect birds_and_species(marsh) == (435, 1)
    ann.send(setting_aside(marsh, 0, "Did you mean 40?"))
    vetted = Totals { at_least: 35, raw_total: 35, species: 1, sightings: 1, set_aside: 1 }
    expect results_of(marsh).totals == vetted
    expect ann.send(setting_aside(marsh, 0, "Twice")) fails e
      and e.message == "That sighting is already set aside."

    for plan in [
      Plan { ..marsh_plan(), posts: marsh_plan().posts[1..] },
      Plan { ..marsh_plan(), starts: at("08:01") },
    ] {
      expect ann.send(saving(marsh, plan)) fails e and e.kind is :invalid
    }

    correct(marsh, 0, 400)
    expect results_of(marsh).totals == vetted
    correct(marsh, 0, 40)
    expect results_of(marsh).totals == Totals { ..vetted, changed_since: 1 }
    ann.send(putting_back(marsh, 0))
    expect rows_of(marsh) == ["Teal 75/75 07:59–08:03 ()"]
    expect results_of(marsh).totals
      == Totals { at_least: 75, raw_total: 75, species: 1, sightings: 2 }
  })
}

test "a reason has 1 to 200 characters" {
  play(() => {
    marsh = slip_marsh()
    (reason, status) =
      each(("", 400), ("   ", 400), ("é".repeat(201), 400), ("é".repeat(200), 200), ("?", 200))
    body = `{"id":"`
      + marsh.id
      + `","sighting_id":"`
      + listed(marsh, 0).id
      + `","seen":{"corrections":0},"reason":"`
      + reason
      + `"}`
    ann = marsh.ann.with_header("idempotency-key", "first-ruling")
    expect ann.post("/_calls/rulings/set_aside", body).status() == status
  })
}

test "a ruling on a sighting that has changed is refused, even if it was changed back" {
  play(() => {
    (marsh, is_aside) = (slip_marsh(), each(true, false))
    if is_aside { marsh.ann.send(setting_aside(marsh, 0, "Too many")) }
    stale = if is_aside { putting_back(marsh, 0) } else { setting_aside(marsh, 0, "Too many") }
    for birds in [40, 400] {
      correct(marsh, 0, birds)
      expect marsh.ann.send(stale) fails e and e.code == "changed_elsewhere"
      expect listed(marsh, 0).standing.has_changed == is_aside
    }
  })
}

test "a correction at the same time as its setting aside is never hidden" {
  play(() => {
    marsh = slip_marsh()
    (shown, ruling) = (listed(marsh, 0), setting_aside(marsh, 0, "Too many"))
    change = Edit.of(shown.details, seen(40, "Teal", hide, "08:00"))
    _ = simulate(only: [], () => tasks.map_index(2, i => match i {
      0 => marsh.ann.post_call(ruling)
      else => marsh.bo.post_call(Server.sightings.change(marsh.id, shown.id, change))
    }))

    totals = results_of(marsh).totals
    expect (totals.at_least, totals.changed_since) is (75, 0) | (35, 1)
  })
}

test "a set-aside sighting spells nothing, and its ruling goes when its watcher deletes it" {
  play(() => {
    marsh = start_marsh()
    report_all(
      marsh,
      marsh.bo,
      ["Teal?", "Tael", "Teel", "teal", "TAEL"].map(name => seen(4, name, hide, "08:00")),
    )
    for name in ["Tael", "Teel"] { _ = marsh.ann.send(counting(marsh, name, "TEAL")) }
    for number in 0..2 { marsh.ann.send(setting_aside(marsh, number, "Not sure")) }
    expect rows_of(marsh) == ["teal 4/12 07:56–08:00 (Teel; TAEL)"]

    marsh.bo.send(deleting(marsh, 0))
    expect results_of(marsh).totals.set_aside == 1 and stored_rows("set_aside").size == 1
  })
}

// ## Closing

test "only the leader makes or undoes a ruling, and closing fixes them with the results" {
  play(() => {
    (marsh, mal) = (gull_marsh(), joined("mal"))
    Marsh { id, ann, bo } = marsh
    mark_id = ann.send(marking(marsh, "gull sp."))
    _ = ann.send(counting(marsh, "gulls", "gull sp."))
    ann.send(setting_aside(marsh, 0, "It was a decoy."))
    (vetted, on_names) = (results_of(marsh), bo.send(Server.rulings.on_names(id)))
    expect vetted.totals == Totals {
      at_least: 0,
      raw_total: 130,
      species: 0,
      sightings: 2,
      unidentified: 1,
      set_aside: 1,
    }

    expect on_names.map(one => Text(one.ruling.name)) == ["gull sp.", "gulls"]
    expect mal.send(Server.rulings.on_names(id)) fails e and e.kind is :not_found
    expect_no_ruling(marsh, bo, mark_id, 403)
    expect_no_ruling(marsh, mal, mark_id, 404)

    ann.send(closing(marsh))
    expect_no_ruling(marsh, ann, mark_id, 403)
    kill()
    start([])
    expect results_of(marsh) == vetted and bo.send(Server.rulings.on_names(id)) == on_names
    expect bo.send(Server.sightings.list(id))[2].standing.reason == "It was a decoy."
  })
}

fn expect_no_ruling(marsh: Marsh, person: scenarios.TestClient, ruling_id: Str, status: Int) {
  replies = [
    person.post_call(counting(marsh, "Herring Gull", "Common Gull")),
    person.post_call(marking(marsh, "Herring Gull")),
    person.post_call(Server.rulings.undo(marsh.id, ruling_id)),
    person.post_call(setting_aside(marsh, 1, "Too many")),
    person.post_call(putting_back(marsh, 0)),
  ]
  expect replies.all(reply => reply.status() == status)
}

test "closing is refused if a set-aside sighting is corrected while the leader confirms it" {
  play(() => {
    marsh = slip_marsh()
    marsh.ann.send(setting_aside(marsh, 0, "Did you mean 40?"))
    stale = closing(marsh)
    correct(marsh, 0, 40)
    expect marsh.ann.send(stale) fails e and e.code == "changed_elsewhere"
  })
}

test "a question mark is found anywhere in a name, in any script" {
  expect seen(1, each("Smew?", "?Smew", "Smew (?) male", "カモ？", "¿Pato"), dam, "09:00")
    .is_doubtful()
  expect not seen(1, each("Smew", "Smew!", "gull sp."), dam, "09:00").is_doubtful()
}
