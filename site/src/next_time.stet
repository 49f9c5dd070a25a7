// The time of a watcher's next report. During the count it follows the device's clock until they
// type a species, a number or a time. A typed time stays until its report is sent or discarded, or
// they press "Set the time to now".
import drafts
import editing { Draft }
import locale
import ../../share/clock { ClockTime }
import ../../share/plan { Plan }
import ../../share/sighting { Details }
import ./report_draft

// The time on this device. It's none outside the count's hours, since a stale time that's sent by
// mistake would put two sightings in the same window.
pub fn on_clock(plan: Plan) -> ClockTime? {
  now = Clock.now()
  local = now + (try locale.utc_offset(now))
  minute = try clock.Minute.of((local - plan.date.start_of_day()).ms().floor_div(60_000))
  if plan.has_time(clock.time_at(minute)) { clock.time_at(minute) } else { none }
}

// The clock's time is the draft's preset, which a draft stops following at its first edit, even one
// to the post. So after each edit the form asks this, and resets itself if it's true. Only its own
// handlers can do that.
pub fn should_follow_clock(draft: Draft<Details>, now: ClockTime?) -> Bool {
  report_draft.is_empty(draft) and not is_typed(draft.time, now)
}

// This draws nothing. It keeps `now` up to date, and brings back a typed time.
pub view Timekeeper(plan: Plan, edit draft: Draft<Details>, edit now: ClockTime?) {
  task tick {
    loop {
      await sleep(1s)
      @now = on_clock(plan)
    }
  }

  // Once the clock has moved on, a kept draft has another preset, and so waits for "Continue here".
  // A watcher who had only typed a time wouldn't look for that, so it's taken up for them.
  task take_up_typed_time {
    run while should_follow_clock(@draft, @now)
    restart on drafts.all

    kept = drafts.all.first_where(report_draft.is_empty_and_waiting) else return
    if report_draft.time_in(kept) is some(typed) { editing.enter(edit @draft.time, typed) }
    drafts.discard(kept)
  }
}

// ## Telling a typed time from the clock's
// Only the draft is kept, so that has to say where its time came from. A typed time is written
// without seconds, and `set` writes the clock's with them.

pub fn mark_as_typed(edit time: Draft<ClockTime>) {
  if time.value() is some(typed) { editing.enter(edit time, clock.time_label(typed)) }
}

pub fn set_as_untyped(edit time: Draft<ClockTime>, now: ClockTime) { time.set(now) }

fn is_typed(time: Draft<ClockTime>, now: ClockTime?) -> Bool {
  shown = time.value() else return now is not none  // During the count, only a watcher blanks it.
  time.text() == clock.time_label(shown)
}
