// The rules that every change to the State has to pass, by subject. state.tests breaks each one on
// purpose.
//
// A rule is checked after every change, and proved for every mutation too, unless it says
// otherwise. That's what `keeps_rule` and its `proved require` do, and `guard_rule` only checks.
part of state

// ## Counts

fn count_rules(before: State, after: State, edit tx: saved_state.Tx) {
  State { counts, .. } = after

  only_leader_edits = counts.all_old_rows(before.counts, count => count.leader_id == tx.user_id)
    and counts.all_new_values(before.counts, count => count.leader_id, id => id == tx.user_id)
  kept_only_leader_edits =
    tx.keeps_rule("whoever starts a count leads it, and only they can change it", only_leader_edits)
  proved require kept_only_leader_edits

  repeats_own_count = counts.all_changes(before.counts, (_, old_count, new_count) => {
    count = new_count else return true
    if old_count is some(was) { return count.repeats == was.repeats }
    earlier_id = count.repeats else return true
    before.watchers.has((earlier_id, tx.user_id))
  })

  kept_repeats_own_count = tx.keeps_rule(
    "a count can only repeat one that its leader was on, and never forgets which",
    repeats_own_count,
  )
  proved require kept_repeats_own_count
}

fn State.is_led_by(self, count_id: Str, user_id: Str) -> Bool {
  @counts.get(count_id) is some(count) and count.leader_id == user_id
}

fn State.is_open(self, count_id: Str) -> Bool {
  @counts.get(count_id) is some(count) and not count.is_closed
}

// ## Watchers

fn watcher_rules(before: State, after: State, edit tx: saved_state.Tx) {
  State { counts, watchers, .. } = after

  only_leader_removes = watchers.all_changes(before.watchers, ((count_id, user_id), _, watcher) => {
    if watcher is none { before.is_led_by(count_id, tx.user_id) } else { user_id == tx.user_id }
  })

  kept_only_leader_removes = tx.keeps_rule(
    "people join for themselves, and only the leader removes them",
    only_leader_removes,
  )
  proved require kept_only_leader_removes

  leader_joins = counts.all_changes(before.counts, (count_id, old_count, new_count) => {
    count = new_count else return true
    old_count is not none or watchers.has((count_id, count.leader_id))
  })

  leader_stays = watchers.all_changes(before.watchers, ((count_id, user_id), _, watcher) => {
    watcher is not none or not after.is_led_by(count_id, user_id)
  })

  kept_leader_watches =
    tx.keeps_rule("a count's leader is one of its watchers", leader_joins and leader_stays)
  proved require kept_leader_watches
}

// ## Links

fn link_rules(before: State, after: State, edit tx: saved_state.Tx) {
  State { watchers, link_codes, .. } = after

  joins_by_link = watchers.all_changes(before.watchers, ((count_id, user_id), old_row, new_row) => {
    watcher = new_row else return true
    old_row is not none
      or after.is_led_by(count_id, user_id)
      or (watcher.link_code is not none and before.link_codes.get(count_id) == watcher.link_code)
  })

  kept_joins_by_link = tx.keeps_rule("joining a count takes its current link", joins_by_link)
  proved require kept_joins_by_link

  only_leader_links = link_codes.all_changes(before.link_codes, (count_id, _, _) => {
    before.is_led_by(count_id, tx.user_id) or after.is_led_by(count_id, tx.user_id)
  })

  kept_only_leader_links =
    tx.keeps_rule("only the leader can replace a count's link", only_leader_links)
  proved require kept_only_leader_links

  // Only checked, since a proof doesn't know that a new code differs from the old.
  removal_ends_link = watchers.all_changes(before.watchers, ((count_id, _), _, watcher) => {
    watcher is not none or link_codes.get(count_id) != before.link_codes.get(count_id)
  })

  tx.guard_rule("removing a watcher ends the link that they had", removal_ends_link)
}

// ## Sightings

fn sighting_rules(before: State, after: State, edit tx: saved_state.Tx) {
  State { counts, watchers, sightings, .. } = after

  only_own_sightings = sightings.all_changes(
    before.sightings,
    ((count_id, _), old_row, new_row) => {
      reader = private_rows.read_as(count_id)
      watchers.has((count_id, tx.user_id))
        and is_absent_or_by(old_row, reader, tx.user_id)
        and is_absent_or_by(new_row, reader, tx.user_id)
    },
  )
  kept_only_own_sightings = tx.keeps_rule(
    "a count's watchers add, edit and delete only their own sightings",
    only_own_sightings,
  )
  proved require kept_only_own_sightings

  sightings_fit = sightings.all_changes(before.sightings, ((count_id, _), _, new_row) => {
    stored = new_row else return true
    after.fits_its_count(stored, private_rows.read_as(count_id))
  })

  kept_sightings_fit =
    tx.keeps_rule("a sighting is from one of its count's posts, within its hours", sightings_fit)
  proved require kept_sightings_fit

  // Only checked, though the proof below covers it if the saved sightings all fit to begin with.
  plans_fit = counts.all_changes(before.counts, (count_id, _, _) => {
    reader = private_rows.read_as(count_id)
    sightings.all().under(count_id).values().all(stored => after.fits_its_count(stored, reader))
  })

  tx.guard_rule("a change to a count leaves none of its sightings out", plans_fit)

  // Only proved, and never run. Whatever is saved, every sighting still fits.
  if not tx.skips_proof {
    proved require if before.all_sightings_fit() { after.all_sightings_fit() }
  }
}

fn is_absent_or_by(row: Private<Sighting>?, reader: Reader, user_id: Str) -> Bool {
  stored = row else return true
  stored.read(reader) is some(saved) and saved.watcher_id == user_id
}

fn State.fits_its_count(self, stored: Private<Sighting>, reader: Reader) -> Bool {
  stored.read(reader) is some(saved)
    and @counts.get(reader.owner) is some(count)
    and saved.details.fits(count.plan)
}

spec fn State.all_sightings_fit(self) -> Bool {
  every key: (Text, Text) {
    if @sightings.row(key) is some(stored) {
      stored.read(private_rows.read_as(key.0)) is some(saved)
        and @counts.row(key.0) is some(count)
        and saved.details.is_within(count.plan)
    }
  }
}

pub proof fn sightings_fit_at_first() { claim State {}.all_sightings_fit() }

// ## Rulings

fn ruling_rules(before: State, after: State, edit tx: saved_state.Tx) {
  State { sightings, name_rulings, set_aside, .. } = after

  only_leader_rules = name_rulings.all_changes(before.name_rulings, ((count_id, _), _, _) => {
    before.is_led_by(count_id, tx.user_id) and before.is_open(count_id)
  })

  only_leader_sets_aside = set_aside.all_changes(before.set_aside, (key, _, _) => {
    (before.is_led_by(key.0, tx.user_id) or after.has_no_trace_of(key)) and before.is_open(key.0)
  })

  kept_only_leader_rules = tx.keeps_rule(
    "only the leader of an open count makes or undoes a ruling",
    only_leader_rules and only_leader_sets_aside,
  )
  proved require kept_only_leader_rules

  makes_no_ruling = name_rulings.all_changes(before.name_rulings, (_, _, _) => false)
    and set_aside.all_changes(before.set_aside, (key, _, _) => after.has_no_trace_of(key))
  reports_stand = makes_no_ruling or sightings.all_changes(before.sightings, (_, _, _) => false)
  kept_reports_stand = tx.keeps_rule("a ruling never changes a sighting", reports_stand)
  proved require kept_reports_stand
}

// When a watcher deletes a sighting, its ruling goes with it.
fn State.has_no_trace_of(self, sighting_key: (Text, Text)) -> Bool {
  not @sightings.has(sighting_key) and not @set_aside.has(sighting_key)
}

// ## Closed counts

// `ruling_rules` keeps a closed count's rulings as they are, since it asks for an open one.
fn closed_count_rules(before: State, after: State, edit tx: saved_state.Tx) {
  State { counts, sightings, final_totals, final_species, .. } = after

  closed_is_final = counts.all_old_rows(before.counts, count => not count.is_closed)
    and sightings.all_changes(before.sightings, ((count_id, _), _, _) => before.is_open(count_id))
  kept_closed_is_final =
    tx.keeps_rule("a closed count and its sightings never change", closed_is_final)
  proved require kept_closed_is_final

  totals_are_final = final_totals.all_changes(before.final_totals, (count_id, old_row, _) => {
    old_row is none and counts.get(count_id)?.is_closed == true
  })

  species_are_final = final_species.all_changes(before.final_species, ((count_id, _), _, _) => {
    final_totals.has(count_id) and not before.final_totals.has(count_id)
  })

  kept_results_are_final = tx.keeps_rule(
    "only a closed count has final results, and they never change",
    totals_are_final and species_are_final,
  )
  proved require kept_results_are_final

  // Only proved, and never run.
  if not tx.skips_proof {
    proved require closings_have_results(before, after)
  }
}

spec fn closings_have_results(before: State, after: State) -> Bool {
  every id: Text {
    if after.counts.row(id)?.is_closed == true and before.counts.row(id)?.is_closed != true {
      after.final_totals.row(id) is not none
    }
  }
}

// ## Names

fn name_rules(before: State, after: State, edit tx: saved_state.Tx) {
  State { names, counts, former_names, sightings, .. } = after

  only_leader_names = former_names.all_changes(before.former_names, ((count_id, _), _, _) => {
    before.is_led_by(count_id, tx.user_id)
  })

  kept_only_leader_names =
    tx.keeps_rule("only the leader changes a count's former names", only_leader_names)
  proved require kept_only_leader_names

  // Only checked. The types let a few more names through, so that old rows stay readable.
  posts_are_named = counts.all_new_values(
    before.counts,
    count => count.plan,
    plan => plan.has_strictly_distinct_posts(),
  )
  species_are_named = sightings.all_changes(before.sightings, ((count_id, _), _, new_row) => {
    stored = new_row else return true
    stored.read(private_rows.read_as(count_id)) is some(saved)
      and is_strictly_valid_species(saved.details.species)
  })

  tx.guard_rule(
    "each post and species has a name of its own",
    posts_are_named and species_are_named,
  )

  // Only checked.
  only_own_name = names.all_changes(before.names, (member_id, _, _) => member_id == tx.user_id)
  tx.guard_rule(
    "only staff can set someone else's name",
    only_own_name or tx.role >= Role.staff.rank(),
  )
}
