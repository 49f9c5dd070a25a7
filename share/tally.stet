// Works out how many birds of one species must have been present. The server uses this for the
// results, and the page to draw its chart.
import ./clock { Minute }
import ./never_too_many
import ./plan { Plan }

pub type BirdCount = Int where 1 <= it <= 1_000_000, "Enter a number from 1 to 1,000,000."

// The part of a sighting that the arithmetic needs.
pub data Report { post_id: Int, minute: Minute, birds: BirdCount }

pub fn Report.label(self) -> Text { "{@birds.with_commas()} at {clock.label(@minute)}" }

// All that the page shows of a window, so that a closed count's needs no working out. `counted` has
// the positions of the reports that make up `birds`.
pub data WindowSum { start: Minute, end: Minute, birds: Int, counted: List<Size> }

pub fn WindowSum.label(self) -> Text { clock.span_label(@start, @end) }

// With 5 minutes of travel, the window from 07:00 has 07:04 but not 07:05. Whatever seconds the
// watchers dropped, those are less than 5 minutes apart.
fn is_in_window(plan: Plan, start: Int, minute: Minute) -> Bool {
  minute - plan.travel_minutes < start <= minute
}

// A window's last minute, for showing it. It stops at the end of the count.
pub fn window_end(plan: Plan, start: Minute) -> Minute {
  min(start + plan.travel_minutes - 1, plan.last_minute())
}

// The most birds that one post reported at once in a window, or 0 if it reported none.
pub fn largest_from(plan: Plan, reports: [Report], start: Minute, post_id: Int) -> Int {
  claim every report in reports {
    if report.post_id == post_id and start <= report.minute < start + plan.travel_minutes {
      report.birds <= result
    }
  }

  // It's the number in a single report, so two from one post are never added together.
  claim result == 0 or any report in reports {
    report.post_id == post_id
      and start <= report.minute < start + plan.travel_minutes
      and report.birds == result
  }

  var largest = 0
  for report in reports {
    if report.post_id == post_id and is_in_window(plan, start, report.minute) {
      largest = max(largest, report.birds)
    }
  }

  largest
}

// The position of the one report that counts for a post in a window. The first wins a tie.
fn counted_report(plan: Plan, reports: [Report], start: Minute, post_id: Int) -> Size? {
  largest = largest_from(plan, reports, start, post_id)
  reports.find_where(report => {
    report.post_id == post_id
      and is_in_window(plan, start, report.minute)
      and report.birds == largest
  })
}

pub fn window_total(plan: Plan, reports: [Report], start: Minute) -> Int {
  claim result == plan.posts.sum(post => largest_from(plan, reports, start, post.id))

  // Most of a morning's reports are outside the window, so they're dropped once for all the posts.
  inside = reports.filter(report => is_in_window(plan, start, report.minute))
  plan.posts.sum(post => largest_from(plan, inside, start, post.id))
}

pub fn window_from(plan: Plan, reports: [Report], start: Minute) -> WindowSum {
  WindowSum {
    start,
    end: window_end(plan, start),
    birds: window_total(plan, reports, start),
    counted: plan.posts.filter_map(post => counted_report(plan, reports, start, post.id)),
  }
}

// Slides a window across the count's hours, a minute at a time.
pub fn best_window(plan: Plan, reports: [Report]) -> WindowSum {
  claim plan.first_minute() <= result.start <= plan.last_minute()
  claim result.birds == window_total(plan, reports, result.start)

  // No window has more, and the earliest wins a tie.
  claim every start in plan.first_minute()..=plan.last_minute() {
    window_total(plan, reports, start) <= result.birds
  }

  claim every start in plan.first_minute()..result.start {
    window_total(plan, reports, start) < result.birds
  }

  first = plan.first_minute()
  var best_start = first, most = window_total(plan, reports, first)
  for start in first + 1..=plan.last_minute() {
    if not gains_a_report(plan, reports, start) {
      proof no_more_than_window_before(plan, reports, start)
      continue
    }

    birds = window_total(plan, reports, start)
    if birds > most {
      best_start = start
      most = birds
    }
  }

  window_from(plan, reports, best_start)
}

// Most windows don't, and skipping those keeps a species with few reports cheap.
fn gains_a_report(plan: Plan, reports: [Report], start: Minute) -> Bool {
  reports.any(report => report.minute == start + plan.travel_minutes - 1)
}

proof fn no_more_than_window_before(plan: Plan, reports: [Report], start: Minute) {
  require start > 0 and not gains_a_report(plan, reports, start)
  claim window_total(plan, reports, start) <= window_total(plan, reports, start - 1)
}

// What you'd get by adding up every report, however often the same birds were seen.
pub fn raw_total(reports: [Report]) -> Int { reports.sum(report => report.birds) }
