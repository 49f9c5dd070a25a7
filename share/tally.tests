import ./plan { at, dam, hide, marsh_plan, reeds }

fn seen(birds: BirdCount, post_id: Int, time: Str) -> Report {
  Report { post_id, minute: clock.minute_of(at(time)), birds }
}

// The marsh's count runs from 07:00 to 10:00, and its travel time is 5 minutes.
fn best(reports: [Report], plan: Plan = marsh_plan()) -> Text {
  window = best_window(plan, reports)
  "{window.birds} in {window.label()}"
}

test "posts are added together only if no bird had time to move between them" {
  expect best([seen(10, hide, "08:00"), seen(7, reeds, "08:04")]) == "17 in 08:00–08:04"
  expect best([seen(10, hide, "08:00"), seen(7, reeds, "08:05")]) == "10 in 07:56–08:00"
}

test "of two reports from one post, only the larger counts" {
  reports = [seen(4, hide, "08:00"), seen(9, hide, "08:01"), seen(6, hide, "08:01")]
  expect best(reports) == "9 in 07:57–08:01" and raw_total(reports) == 19
}

test "of two equal reports from one post, the first is the one that counts" {
  reports = [
    seen(9, hide, "07:59"),
    seen(9, dam, "08:00"),
    seen(9, hide, "08:01"),
    seen(9, hide, "08:02"),
  ]
  expect counted_report(marsh_plan(), reports, 8 * 60, hide) == 2
  expect counted_report(marsh_plan(), reports, 8 * 60, reeds) is none
}

test "a chain of close reports isn't one window" {
  reports = [seen(5, hide, "08:00"), seen(1, reeds, "08:03"), seen(6, dam, "08:06")]
  expect best(reports) == "7 in 08:02–08:06"
}

test "the earliest window wins a tie, whichever was reported first" {
  reports = [seen(8, dam, "09:30"), seen(3, reeds, "07:32"), seen(5, hide, "07:30")]
  expect best(reports) == "8 in 07:28–07:32"
}

test "the count's first and last minutes are both tried" {
  expect best([seen(2, hide, "07:00")]) == "2 in 07:00–07:04"
  expect best([seen(2, hide, "07:00"), seen(3, hide, "10:00")]) == "3 in 09:56–10:00"
  expect best([]) == "0 in 07:00–07:04"
}

test "with one minute of travel, only reports from the same minute are added" {
  reports = [seen(9, dam, "09:59"), seen(6, hide, "10:00"), seen(4, reeds, "10:00")]
  expect best(reports, Plan { ..marsh_plan(), travel_minutes: 1 }) == "10 in 10:00"
}

test "a window that's longer than the count is shown as the whole count" {
  plan = Plan { ..marsh_plan(), ends: at("07:30"), travel_minutes: 120 }
  expect best([seen(1, hide, "07:00"), seen(2, dam, "07:30")], plan) == "3 in 07:00–07:30"
}

// This has no windows. It tries every group of reports that can't have a bird in common.
fn best_by_groups(reports: [Report], travel_minutes: Int) -> Int {
  first = reports.first() else return 0
  compatible = reports[1..].filter(other => {
    other.post_id != first.post_id and (other.minute - first.minute).abs() < travel_minutes
  })

  with_first = first.birds + best_by_groups(compatible, travel_minutes)
  max(with_first, best_by_groups(reports[1..], travel_minutes))
}

test "the best window matches the best group of reports" (drawn: List<(u8, u8, u8)>, travel: u8) {
  plan = Plan { ..marsh_plan(), ends: at("07:20"), travel_minutes: travel % 25 + 1 }
  reports = drawn.map(((post, minute, birds)) => Report {
    post_id: post % 3 + 1,
    minute: 7 * 60 + Int(minute) % 21,
    birds: birds % 9 + 1,
  })

  window = best_window(plan, reports)
  expect window.birds == best_by_groups(reports, plan.travel_minutes)

  counted = window.counted.map(i => reports[i])
  expect counted.sum(report => report.birds) == window.birds
  expect counted.all(report => window.start <= report.minute <= window.end)
  expect Set.of(counted.map(report => report.post_id)).size == counted.size
}
