// Starting, repeating, changing, closing and deleting a count, and what's shown at the top of each.
import calls { Edit, Seen }
import server/backend { Tx, User }
import server/private_rows { Private }
import ../share/clock
import ../share/plan { Plan }
import ../share/pooling { Totals }
import ../share/sighting { Details }
import ./access { Viewer }
import ./account
import ./post_names
import ./results
import ./state { Count, FinalTotals, Sighting, State, Watcher }
import ./watchers

pub data Overview {
  key id: Text,
  plan: Plan,
  leader_name: Text,
  is_leader: Bool,
  is_closed: Bool,
  may_rule: Bool,
  totals: Totals,
}

fn overview(db: State, viewer: Viewer) -> Overview {
  Overview {
    id: viewer.count_id(),
    plan: viewer.count.plan,
    leader_name: account.name_of(db, viewer.count.leader_id),
    is_leader: viewer.is_leader(),
    is_closed: viewer.count.is_closed,
    may_rule: viewer.may_rule(),
    totals: results.totals_for(db, viewer),
  }
}

export query one(user: User, db: State, id: Text) -> Overview {
  claim if succeeds and not result.is_closed {
    result.totals == results.work_out(db, access.viewer(db, user, id)).totals
  }

  claim if succeeds and result.is_closed {
    db.final_totals.row(id) == Private(id, FinalTotals { totals: result.totals })
  }

  claim if succeeds { db.counts.row(id)?.is_closed == result.is_closed }

  overview(db, access.viewer(db, user, id))
}

// The latest date comes first.
export query mine(user: User, db: State) -> List<Overview> {
  claim if succeeds {
    every count in result { db.watchers.has((count.id, user.id)) }
  }

  overviews = access.own_count_ids(db, user).map(id => overview(db, access.viewer(db, user, id)))
  overviews.sorted_by(count => count.plan.date).reversed()
}

export mutation start(user: User, edit db: State, edit tx: Tx, plan: Plan) -> Text {
  claim if succeeds {
    db.counts.row(result) is some(count) and count.repeats is none
  }

  add(edit db, edit tx, Count { leader_id: user.id, plan })
}

// Starts a count that remembers the one with this id. Its plan needn't be like that one's.
export mutation repeat(user: User, edit db: State, edit tx: Tx, id: Text, plan: Plan) -> Text {
  claim succeeds
    == ((old db).counts.has(id)
      and (old db).watchers.has((id, user.id))
      and plan.has_strictly_distinct_posts())
  claim if succeeds {
    db.counts.row(result) == Count { leader_id: user.id, plan, repeats: id }
  }

  _ = access.viewer(db, user, id)
  add(edit db, edit tx, Count { leader_id: user.id, plan, repeats: id })
}

fn add(edit db: State, edit tx: Tx, count: Count) -> Text {
  check_post_names(count.plan)
  id = tx.new_id()
  db.counts.insert(id, count)
  db.watchers.insert((id, count.leader_id), Watcher { joined_at: tx.now })
  watchers.make_link(edit db, edit tx, id)
  id
}

export mutation change_plan(user: User, edit db: State, id: Text, change: Edit<Plan>) -> Plan {
  claim if succeeds { db.counts.row(id)?.plan == result }
  claim if succeeds { post_names.leaves_other_counts(old db, db, id) }
  claim if succeeds and (old db).counts.row(id) is some(was) {
    post_names.passes_no_name(old db, id, was.plan, result)
  }

  claim if succeeds and (old db).counts.row(id) is some(was) {
    post_names.keeps_owners(old db, db, id, was.plan, result)
  }

  viewer = access.open_leader(db, user, id)
  new_plan = change.over(viewer.count.plan)
  check_post_names(new_plan)
  sightings = access.sightings(db, viewer)
  check_all_still_fit(sightings, viewer.count.plan, new_plan)
  post_names.check_none_passes(db, id, sightings, viewer.count.plan, new_plan)
  post_names.remember(edit db, id, viewer.count.plan, new_plan)
  db.counts.put(id, Count { ..viewer.count, plan: new_plan })
  new_plan
}

// Closing can't be undone, so it has to be of the totals that the leader saw.
export mutation close(user: User, edit db: State, id: Text, seen: Seen<Totals>) {
  // The rules only protect a count that's closed, so they'd be kept by leaving it open.
  claim if succeeds { db.counts.row(id) is some(count) and count.is_closed }
  claim if succeeds and (old db).counts.row(id) is some(was) and not was.is_closed {
    db.counts.row(id)?.plan == was.plan
      and results.are_saved_as_final(
        db,
        id,
        results.work_out(old db, access.viewer(old db, user, id)),
      )
  }

  viewer = access.leader(db, user, id)
  if viewer.count.is_closed { return }
  pooled = results.work_out(db, viewer)
  seen.check_unchanged(
    pooled.totals,
    message: "The totals have just changed, so the count is still open. Look at them, and close it again.",
  )
  results.make_final(edit db, id, pooled)
  db.counts.put(id, Count { ..viewer.count, is_closed: true })
}

// For a count that was started by mistake, or rained off.
export mutation delete(user: User, edit db: State, id: Text) {
  _ = access.open_leader(db, user, id)
  if db.sightings.count_under(id) > 0 {
    fail calls.invalid("This count has sightings, so it can't be deleted.")
  }

  for key in db.watchers.all().under(id).keys() { db.watchers.remove(key) }
  for key in db.name_rulings.all().under(id).keys() { db.name_rulings.remove(key) }
  post_names.forget_count(edit db, id)
  db.link_codes.remove(id)
  db.counts.remove(id)
}

fn check_post_names(plan: Plan) {
  if not plan.has_strictly_distinct_posts() {
    fail calls.invalid("Give each post a name of its own.")
  }
}

fn check_all_still_fit(sightings: [(Text, Sighting)], old_plan: Plan, new_plan: Plan) {
  claim succeeds == sightings.all(((_, saved)) => saved.details.is_within(new_plan))

  for (_, saved) in sightings { check_still_fits(saved.details, old_plan, new_plan) }
}

fn check_still_fits(details: Details, old_plan: Plan, new_plan: Plan) {
  claim succeeds == details.fits(new_plan)

  if not new_plan.has_post(details.post_id) {
    fail calls.invalid(
      "{old_plan.post_name(details.post_id)} has sightings, so it can't be removed."
    )
  }

  if not new_plan.has_time(details.time) {
    time = clock.time_label(details.time)
    fail calls.invalid("There's a sighting at {time}, so the hours have to include that.")
  }
}
