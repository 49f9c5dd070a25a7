// One species' drawings. They're laid out in percentages, so their text stays readable on a phone.
import ../../share/clock { Minute }
import ../../share/plan { Plan }
import ../../share/tally { Report, WindowSum }
import ../../share/pooling { SpeciesResult }

// The best window beside the raw total, on one scale.
pub view Comparison(species: SpeciesResult) {
  <div class="chart comparison">
    <div class="label">"Best window"</div>
    <div class="track">
      <div class="bar best-bar" style.width="{percent(species.best.birds, species.raw_total)}%">
        <b>{species.best.birds.with_commas()}</b>
      </div>
    </div>
    <div class="label">"Raw total"</div>
    <div class="track"><div class="bar raw-bar"><b>{species.raw_total.with_commas()}</b></div></div>
  </div>
}

// The morning, with each window's total above a lane of reports for each post, and one window
// marked.
pub view Timeline(plan: Plan, species: SpeciesResult, window: WindowSum) {
  live left = across(plan, F64(window.start))
  live width = across(plan, F64(window.end + 1)) - @left

  <div
    class="chart timeline"
    role="img"
    aria-label="{species.name}: {window.birds} in the window {window.label()}"
  >
    <div class="label">"Birds in a window"</div>
    <div class="plot totals">
      <Outline plan={plan} species={species}/>
      <div class="band" style.left="{@left}%" style.width="{@width}%">
        <div class="bar window-bar" style.height="{percent(window.birds, species.best.birds)}%">
          <b>{window.birds.with_commas()}</b>
        </div>
      </div>
    </div>
    for post in plan.posts {
      <div class="label">{post.name}</div>
      <div class="plot lane">
        <div class="band" style.left="{@left}%" style.width="{@width}%"></div>
        <Dots plan={plan} reports={species.reports} post_id={post.id} window={window}/>
      </div>
    }
    <div class="axis">
      for minute in ticks(plan.first_minute(), plan.last_minute()) {
        <span style.left="{across(plan, F64(minute))}%">{clock.label(minute)}</span>
      }
    </div>
  </div>
}

// Every window's total, drawn at the middle of that window. The first one's reaches back to the
// edge.
view Outline(plan: Plan, species: SpeciesResult) {
  <svg viewBox="0 0 100 100" preserveAspectRatio="none" aria-hidden="true">
    <path d={outline(plan, species)}/>
  </svg>
}

fn outline(plan: Plan, species: SpeciesResult) -> Text {
  var path = "M0 100", previous = 0
  for start in plan.first_minute()..=plan.last_minute() {
    total = tally.window_total(plan, species.reports, start)
    if total == previous { continue }
    middle = F64(start + tally.window_end(plan, start)) / 2.0
    x = if start == plan.first_minute() { 0.0 } else { across(plan, middle) }
    y = 100.0 - percent(total, species.best.birds)
    path.add(" H{x.to_fixed(1)} V{y.to_fixed(1)}")
    previous = total
  }

  "{path} H100 V100"
}

view Dots(plan: Plan, reports: List<Report>, post_id: Int, window: WindowSum) {
  live largest = reports.map(report => Int(report.birds)).max() else 1

  for i, report in reports key i {
    if report.post_id != post_id { continue }

    // A dot's area grows with its number, from a size that can still be seen.
    size = 0.4 + 1.1 * (F64(report.birds) / F64(@largest)).sqrt()
    <span
      class="dot"
      class.counted={window.counted.has(Size(i))}
      data-tip={report.label()}
      style.left="{across(plan, F64(report.minute) + 0.5)}%"
      style.width="{size}rem"
    ></span>
  }
}

// How far across the chart a time is, in percent. The chart ends when the count's last minute does.
fn across(plan: Plan, minute: F64) -> F64 {
  100.0 * (minute - F64(plan.first_minute())) / F64(plan.last_minute() + 1 - plan.first_minute())
}

fn percent(part: Int, whole: Int) -> F64 { 100.0 * F64(part) / F64(whole) }

// Up to five round times, which is as many as fit on a phone.
fn ticks(first: Minute, last: Minute) -> List<Minute> {
  step = [1, 2, 5, 10, 15, 30, 60, 120, 180].first_where(gap => last - first < gap * 5) else 360
  var found = List<Minute>()
  for minute in first..=last {
    if minute % step == 0 { found.push(minute) }
  }

  found
}

expect ticks(410, 600) == [420, 480, 540, 600]
expect ticks(0, 1439) == [0, 360, 720, 1080] and ticks(420, 421) == [420, 421]
