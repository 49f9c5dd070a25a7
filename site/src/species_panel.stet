// One species' result: its chart, a slider to try other windows, and the sum written out.
import ../../share/clock { Minute }
import ../../share/plan { Plan, Post }
import ../../share/tally { Report }
import ../../share/pooling { SpeciesResult }
import ./chart { Comparison, Timeline }

pub view SpeciesPanel(plan: Plan, species: SpeciesResult) {
  // Until the slider is moved, the chart follows the best window as reports come in.
  var tried: Minute? = none
  live start: Minute =
    (@tried else species.best.start).clamp(plan.first_minute(), plan.last_minute())
  live is_best = @start == species.best.start

  <article id="chart" class="card stack species-panel">
    <hgroup>
      <h2>"At least {species.best.birds.with_commas()} {species.name}"</h2>
      <p>
        "The best window is {tally.window_label(plan, species.best.start)}. The raw total is {species.raw_total.with_commas()}, from {species.reports.size.with_noun("report", "reports")}."
      </p>
    </hgroup>
    <Comparison species={species}/>
    <Timeline plan={plan} species={species} start={@start}/>
    <div class="slider">
      <label for="window-start">"Slide the window"</label>
      <input
        id="window-start"
        type="range"
        min={plan.first_minute()}
        max={plan.last_minute()}
        value={@start}
        aria-valuetext={tally.window_label(plan, @start)}
        on.input={@tried = value}
      />
    </div>
    <small class="muted">
      "Each circle is a report. The filled ones count in the shaded window."
    </small>
    <div class="row window-heading">
      <h3>{tally.window_label(plan, @start)}</h3>
      if @is_best {
        <span class="badge primary">"Best window"</span>
      } else {
        <button class="small" on.click={@tried = none}>"Back to the best window"</button>
      }
    </div>
    <ul class="sum">
      for post in plan.posts {
        <PostLine plan={plan} reports={species.reports} post={post} start={@start}/>
      }
      <li class="total">
        <span>"The largest from each post adds up to"</span>
        <b>{tally.window_total(plan, species.reports, @start).with_commas()}</b>
      </li>
    </ul>
  </article>
}

view PostLine(plan: Plan, reports: List<Report>, post: Post, start: Minute) {
  live counted = tally.counted_report(plan, reports, start, post.id)

  <li>
    <span>{post.name}</span>
    <span class="reports">
      if @counted is none { <span class="muted">"No reports"</span> }
      for i, report in reports key i {
        if report.post_id != post.id or not tally.is_in_window(plan, start, report.minute) {
          continue
        }
        if @counted == i {
          <span class="badge primary">{report.label()}</span>
        } else {
          <del class="muted" data-tip="These may be the same birds, so they aren't added.">
            {report.label()}
          </del>
        }
      }
    </span>
    <b>{tally.largest_from(plan, reports, start, post.id).with_commas()}</b>
  </li>
}
