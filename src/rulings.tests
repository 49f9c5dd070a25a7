import calls { Seen }
import tasks
import server/scenarios { kill, start, stored_rows }
import ../share/plan { dam, hide, reeds }
import ../share/pooling { Results, Totals }
import ./counts
import ./main { play }
import ./results
import ./sightings { report_all, saved_details, seen }
import ./watchers { Marsh, start_marsh }

with scenarios

pub fn counting(marsh: Marsh, name: Str, species: Str) -> calls.ExportCall<Text> {
  Server.rulings.rule_on_name(marsh.id, NameRuling { name, verdict: :counts_as(species) })
}

pub fn marking(marsh: Marsh, name: Str) -> calls.ExportCall<Text> {
  Server.rulings.rule_on_name(marsh.id, NameRuling { name, verdict: :unidentified })
}

pub fn results_of(marsh: Marsh) -> Results { marsh.ann.send(Server.results.of_count(marsh.id)) }

// Each row's name, number, raw total, best window and other names.
pub fn rows_of(marsh: Marsh) -> List<Text> {
  results_of(marsh).species.map(one => {
    others = one.other_names.join("; ")
    "{one.name} {one.best.birds}/{one.raw_total} {one.best.label()} ({others})"
  })
}

pub fn birds_and_species(marsh: Marsh) -> (Int, Int) {
  totals = results_of(marsh).totals
  (totals.at_least, totals.species)
}

pub fn teal_marsh() -> Marsh {
  marsh = start_marsh()
  report_all(marsh, marsh.bo, [
    seen(40, "Teal", hide, "08:00"),
    seen(40, "Common Teal", reeds, "08:20"),
    seen(40, "Eurasian Teal", dam, "08:40"),
  ])
  marsh
}

pub fn gull_marsh() -> Marsh {
  marsh = start_marsh()
  report_all(marsh, marsh.bo, [
    seen(25, "Herring Gull", hide, "08:00"),
    seen(60, "gull sp.", reeds, "08:30"),
    seen(70, "gulls", dam, "09:00"),
  ])
  marsh
}

// ## Counting one name as another

test "rulings chain, none leads back to itself, and undoing one leaves the others" {
  play(() => {
    marsh = teal_marsh()
    (ann, unvetted, reported) = (marsh.ann, results_of(marsh), saved_details(marsh))
    expect birds_and_species(marsh) == (120, 3)
    first_id = ann.send(counting(marsh, "Common Teal", "Teal"))
    expect birds_and_species(marsh) == (80, 2)
    second_id = ann.send(counting(marsh, "Teal", "Eurasian Teal"))
    expect rows_of(marsh) == ["Eurasian Teal 40/120 07:56–08:00 (Teal; Common Teal)"]
    expect saved_details(marsh) == reported
    expect ann.send(counting(marsh, "Eurasian Teal", each("common teal.", "EURASIAN TEAL"))) fails e
      and e.message == "That would lead Eurasian Teal back to itself."

    ann.send(Server.rulings.undo(marsh.id, second_id))
    expect rows_of(marsh)
      == ["Eurasian Teal 40/40 08:36–08:40 ()", "Teal 40/80 07:56–08:00 (Common Teal)"]
    ann.send(Server.rulings.undo(marsh.id, first_id))
    expect results_of(marsh) == unvetted and saved_details(marsh) == reported
  })
}

test "names count as one that nobody has reported, through a restart and in later sightings" {
  play(() => {
    marsh = start_marsh()
    report_all(marsh, marsh.bo, [
      seen(30, "CANG", hide, "08:00"),
      seen(20, "Canada Geese", hide, "08:02"),
      seen(12, "Canada Geese", reeds, "08:04"),
    ])
    expect birds_and_species(marsh) == (62, 2)
    _ = marsh.ann.send(counting(marsh, "CANG", "Canada Goose"))
    _ = marsh.ann.send(counting(marsh, "Canada Geese", each("Canada Goose", "canada-goose")))
    expect rows_of(marsh) == ["Canada Goose 42/62 08:00–08:04 (CANG; Canada Geese)"]

    kill()
    start([])
    report_all(marsh, marsh.bo, [seen(5, "cang", dam, "08:03")])
    expect rows_of(marsh) == ["Canada Goose 47/67 08:00–08:04 (CANG; Canada Geese)"]

    // Its own first report takes over from the leader's spelling.
    report_all(marsh, marsh.bo, [
      seen(1, "canada goose", dam, "09:00"),
      seen(1, "CANADA GOOSE", dam, "07:00"),
    ])
    expect rows_of(marsh) == ["canada goose 47/69 08:00–08:04 (CANG; Canada Geese)"]
  })
}

test "a name has one ruling at most, and a stale screen can't undo a newer one" {
  play(() => {
    marsh = teal_marsh()
    undo_first = Server.rulings.undo(marsh.id, marsh.ann.send(counting(marsh, "Teal", "Wigeon")))
    expect marsh.ann.send(counting(marsh, "TEAL", each("Wigeon", "Common Teal"))) fails e
      and e.message == "TEAL already has a ruling. Undo that one first."
    marsh.ann.send(undo_first)
    _ = marsh.ann.send(counting(marsh, "Teal", "Common Teal"))
    expect marsh.ann.send(undo_first) fails e
      and e.message == "That ruling has already been undone."
    expect birds_and_species(marsh) == (80, 2)
  })
}

test "the species that a name counts as is limited as a reported one is" {
  play(() => {
    marsh = teal_marsh()
    expect marsh.ann.send(counting(marsh, "Teal", each("?", "\u{feff}", "ﬀ".repeat(31)))) fails e
      and e.message == "Name the species, in up to 60 characters."
  })
}

test "of two rulings at the same time that would make a loop, just one is saved" {
  play(() => {
    (marsh, teals) = (teal_marsh(), ["Teal", "Common Teal"])
    _ = simulate(
      only: [],
      () => tasks.map_index(2, i => marsh.ann.post_call(counting(marsh, teals[i], teals[1 - i]))),
    )
    expect marsh.bo.send(Server.rulings.on_names(marsh.id)).size == 1
  })
}

test "a ruling outlasts its name's sightings, and goes when the count is deleted" {
  play(() => {
    (marsh, teal) = (start_marsh(), seen(4, "Tael", hide, "08:00"))
    sighting_id = marsh.bo.send(Server.sightings.report(marsh.id, teal))
    _ = marsh.ann.send(counting(marsh, "Tael", "Teal"))
    marsh.bo.send(Server.sightings.delete(marsh.id, sighting_id, Seen.of(teal)))
    expect rows_of(marsh).is_empty() and marsh.bo.send(Server.rulings.on_names(marsh.id)).size == 1
    marsh.ann.send(Server.counts.delete(marsh.id))
    expect stored_rows("name_rulings").is_empty()
  })
}

// ## Unidentified names

test "an unidentified name follows the species, and is left out of their totals" {
  play(() => {
    marsh = gull_marsh()
    ann = marsh.ann
    expect birds_and_species(marsh) == (155, 3)
    mark_id = ann.send(marking(marsh, "gull sp."))
    expect birds_and_species(marsh) == (95, 2)
    _ = ann.send(counting(marsh, "gulls", "gull sp."))
    expect results_of(marsh).totals
      == Totals { at_least: 25, raw_total: 155, species: 1, sightings: 3, unidentified: 1 }
    expect rows_of(marsh)
      == ["Herring Gull 25/25 07:56–08:00 ()", "gull sp. 70/130 08:56–09:00 (gulls)"]

    as_herring_gull = counting(marsh, "gull sp.", "Herring Gull")
    for second in [copy as_herring_gull, marking(marsh, "Gull sp"), marking(marsh, "gulls")] {
      expect ann.send(second) fails e and e.message.contains("already has a ruling")
    }

    ann.send(Server.rulings.undo(marsh.id, mark_id))
    _ = ann.send(as_herring_gull)
    expect rows_of(marsh) == ["Herring Gull 70/155 08:56–09:00 (gull sp.; gulls)"]
    expect birds_and_species(marsh) == (70, 1)
  })
}

test "a closed count keeps its unidentified rows, the most numerous first" {
  play(() => {
    marsh = gull_marsh()
    for name in ["gull sp.", "gulls"] { _ = marsh.ann.send(marking(marsh, name)) }
    vetted = results_of(marsh)
    expect vetted.species.map(one => Text(one.name)) == ["Herring Gull", "gulls", "gull sp."]
    marsh.ann.send(Server.counts.close(marsh.id, Seen.of(vetted.totals)))
    expect results_of(marsh) == vetted
  })
}
