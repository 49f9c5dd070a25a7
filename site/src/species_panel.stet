// One species' result: its chart, a slider to try other windows, and the sum written out.
import ../../share/clock { Minute }
import ../../share/plan { Plan, Post }
import ../../share/tally { Report, WindowSum }
import ../../share/pooling { SpeciesResult }
import ./chart { Comparison, Timeline }

pub view SpeciesPanel(plan: Plan, species: SpeciesResult, children: view()) {
  // Until the slider is moved, the chart follows the best window as reports come in.
  var tried: Minute? = none
  live start: Minute =
    (@tried else species.best.start).clamp(plan.first_minute(), plan.last_minute())
  live is_best = @start == species.best.start

  // The best window comes from the server, since another version may have closed the count.
  live window = if @is_best {
    species.best
  } else {
    tally.window_from(plan, species.reports, @start)
  }

  <article id="chart" class="card stack species-panel">
    <hgroup>
      <h2>"At least {species.best.birds.with_commas()} {species.name}"</h2>
      <p>
        "The best window is {species.best.label()}. The raw total is {species.raw_total.with_commas()}, from {species.reports.size.with_noun("report", "reports")}."
      </p>
      if not species.other_names.is_empty() {
        <p class="other-names">"Also reported as {species.other_names.join("; ")}"</p>
      }
      if species.is_unidentified {
        <p>"These are unidentified, so they aren't in the count's “At least” or “Species”."</p>
      }
    </hgroup>
    children()
    <Comparison species={species}/>
    <Timeline plan={plan} species={species} window={@window}/>
    <div class="slider">
      <label for="window-start">"Slide the window"</label>
      <input
        id="window-start"
        type="range"
        min={plan.first_minute()}
        max={plan.last_minute()}
        value={@start}
        aria-valuetext={@window.label()}
        on.input={@tried = value}
      />
    </div>
    <small class="muted">
      "Each circle is a report. The filled ones count in the shaded window."
    </small>
    <div class="row window-heading">
      <h3>{@window.label()}</h3>
      if @is_best {
        <span class="badge primary">"Best window"</span>
      } else {
        <button class="small" on.click={@tried = none}>"Back to the best window"</button>
      }
    </div>
    <ul class="sum">
      for post in plan.posts {
        <PostLine reports={species.reports} post={post} window={@window}/>
      }
      <li class="total">
        <span>"The largest from each post adds up to"</span>
        <b>{@window.birds.with_commas()}</b>
      </li>
    </ul>
  </article>
}

view PostLine(reports: List<Report>, post: Post, window: WindowSum) {
  live counted = window.counted.first_where(i => reports[i].post_id == post.id)

  <li>
    <span>{post.name}</span>
    <span class="reports">
      if @counted is none { <span class="muted">"No reports"</span> }
      for i, report in reports key i {
        if report.post_id != post.id or not (window.start <= report.minute <= window.end) {
          continue
        }
        if @counted == i {
          <span class="badge primary">{report.label()}</span>
        } else {
          <del class="muted" data-tip="These may be the same birds, so they aren't added.">
            {report.label()}
          </del>
        }
      }
    </span>
    <b>
      {if @counted is some(i) { reports[i].birds.with_commas() } else { "0" }}
    </b>
  </li>
}
