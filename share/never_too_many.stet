// The proof that the tally never claims more birds than were there. It imagines the morning as it
// really was, which nobody knows, and holds for every such morning. None of this runs.
import ./clock { Minute }
import ./plan { Plan, Post }
import ./tally { Report }

// A real bird, and each post and minute at which it could be seen.
pub data Visit { post_id: Int, minute: Minute }
pub data Bird { species_id: Text, visits: List<Visit> }

pub spec fn keeps_travel_time(bird: Bird, travel_minutes: Int) -> Bool {
  every one in bird.visits {
    every other in bird.visits {
      one.post_id == other.post_id or (one.minute - other.minute).abs() >= travel_minutes
    }
  }
}

// A watcher may miss birds, but doesn't make any up.
pub spec fn is_truthful(report: Report, birds: [Bird]) -> Bool {
  report.birds <= birds.count(bird => was_at(bird, report.post_id, report.minute, minutes: 1))
}

pub spec fn was_at(bird: Bird, post_id: Int, start: Int, minutes: Int) -> Bool {
  any visit in bird.visits {
    visit.post_id == post_id and start <= visit.minute < start + minutes
  }
}

pub proof fn never_more_than_were_there(plan: Plan, reports: [Report], birds: [Bird]) {
  require every bird in birds { keeps_travel_time(bird, plan.travel_minutes) }
  require every report in reports { is_truthful(report, birds) }
  claim tally.best_window(plan, reports).birds <= birds.size

  posts_share_no_bird(plan, reports, birds, tally.best_window(plan, reports).start, plan.posts)
}

// This one holds even if the reports are wrong.
pub proof fn never_more_than_raw_total(plan: Plan, reports: [Report]) {
  claim tally.best_window(plan, reports).birds <= tally.raw_total(reports)

  posts_share_no_report(plan, reports, tally.best_window(plan, reports).start, plan.posts)
}

spec fn was_at_any(bird: Bird, posts: [Post], start: Int, minutes: Int) -> Bool {
  any post in posts { was_at(bird, post.id, start, minutes) }
}

// No bird is at two posts in one window, so each further post adds birds that are new.
proof fn posts_share_no_bird(
  plan: Plan,
  reports: [Report],
  birds: [Bird],
  start: Minute,
  posts: [Post],
) {
  require every bird in birds { keeps_travel_time(bird, plan.travel_minutes) }
  require every report in reports { is_truthful(report, birds) }
  require every i in 0..posts.size {
    every j in 0..i { posts[i].id != posts[j].id }
  }

  claim posts.sum(post => tally.largest_from(plan, reports, start, post.id))
    <= birds.count(bird => was_at_any(bird, posts, start, plan.travel_minutes))

  if posts.is_empty() { return }
  posts_share_no_bird(plan, reports, birds, start, posts[1..])
}

proof fn posts_share_no_report(plan: Plan, reports: [Report], start: Minute, posts: [Post]) {
  require every i in 0..posts.size {
    every j in 0..i { posts[i].id != posts[j].id }
  }

  claim posts.sum(post => tally.largest_from(plan, reports, start, post.id))
    <= reports.sum(report => if posts.any(post => post.id == report.post_id) {
      Int(report.birds)
    } else {
      0
    })

  if posts.is_empty() { return }
  posts_share_no_report(plan, reports, start, posts[1..])
}
