// A closed count's results, as another version of the app meets them.
import calls { Seen }
import server/backend
import server/private_rows { Private }
import server/saved_state
import ../share/plan { hide, marsh_plan, reeds }
import ../share/pooling { Totals }
import ./counts
import ./results
import ./sightings { seen }
import ./state { Sighting, State }

test "a closed count keeps its results when its names are compared differently, unlike an open one" {
  (ann, is_closed) = (backend.fake_user("ann"), each(true, false))
  var db = State {}, tx = saved_state.fake_tx("ann", Moment.epoch())
  id = counts.start(ann, edit db, edit tx, marsh_plan())
  _ = sightings.report(ann, edit db, edit tx, id, seen(9, "Teal", hide, "08:00"))
  second_id = sightings.report(ann, edit db, edit tx, id, seen(9, "Teal.", reeds, "08:20"))
  confirmed = results.of_count(ann, db, id)
  expect confirmed.totals == Totals { at_least: 9, raw_total: 18, species: 1, sightings: 2 }
  if is_closed { counts.close(ann, edit db, id, Seen.of(confirmed.totals)) }

  // This is how a version in which a full stop makes a new name would read that sighting.
  details = seen(9, "Teal stop", reeds, "08:20")
  db.sightings.put((id, second_id), Private(id, Sighting { watcher_id: "ann", details }))
  shown = results.of_count(ann, db, id)
  expect counts.mine(ann, db)[0].totals == shown.totals
  if is_closed {
    expect shown == confirmed
  } else {
    expect shown.totals == Totals { at_least: 18, raw_total: 18, species: 2, sightings: 2 }
  }
}
