// The forms for reporting a sighting and for correcting one.
import drafts
import editing { Draft }
import json { Json }
import locale
import storage
import widgets/combobox
import widgets/dialog
import widgets/toasts
import ../../share/clock { ClockTime }
import ../../share/plan { Plan }
import ../../share/sighting { Details }
import ../../src/counts { Overview }
import ../../src/sightings { Listed }
import ./common_birds
import ./layout { Field }

// The post that a watcher has chosen since their last report, whose id is `latest_id`.
data ChosenPost { count_id: Text = "", latest_id: Text? = none, post_id: Int? = none }

ChosenPost is Json

live chosen_post = storage.slot("chosen-post", ChosenPost {})

// `latest` is this watcher's last report, and `reported` has the count's species so far.
pub view ReportForm(count: Overview, latest: Listed?, reported: List<Text>) {
  var now = time_in_count(count.plan)
  var typed_time: Text? = none
  live chosen = @chosen_post.value
  live has_moved = @chosen.count_id == count.id and @chosen.latest_id == latest?.id
  live post_id = if @has_moved { @chosen.post_id } else { latest?.details.post_id }
  var draft = Draft<Details>.blank().preset((edit new) => suggest(edit new, @post_id, @now))
  live is_begun = @typed_time == @draft.time.text()
    or not (@draft.species.text().is_empty() and @draft.birds.text().is_empty())

  task follow_clock {
    loop {
      await sleep(1s)
      @now = time_in_count(count.plan)
    }
  }

  <form
    class="card report-form"
    aria-label="Report a sighting"
    edits={edit @draft}
    key={count.id}
    on.input={
      @chosen_post.set(ChosenPost {
        count_id: count.id,
        latest_id: latest?.id,
        post_id: @draft.post_id.value(),
      })

      // Any edit stops a draft from following its preset, and so the time from following the clock.
      if not @is_begun { form.reset() }
    }
    on.submit={
      _ = await Server.sightings.report(count.id, form)
      if @draft.value() is some(sent) { toasts.show("Reported {sent.summary()}.", kind: :success) }
      @typed_time = none
      form.reset()
      Window.focus("new-species")
    }
  >
    <h2>"What have you seen?"</h2>
    <drafts.Autosave name="report"/>
    <SightingFields
      details={edit @draft}
      plan={count.plan}
      reported={reported}
      species_id="new-species"
      on.type_time={@typed_time = Text(@draft.time.text())}
    />
    <div class="row">
      <button class="primary">"Report"</button>
      // The time stops following the clock once the watcher begins a report.
      if @now is some(now) and @draft.time.value() != now {
        <button type="button" on.click={@draft.time.set(now)}>
          "Set the time to now, {clock.label(clock.minute_of(now))}"
        </button>
      }
      <small class="muted">"Give the most that you saw at once. Repeats do no harm."</small>
    </div>
  </form>
}

// The time on this device, or none unless the count is going on.
fn time_in_count(plan: Plan) -> ClockTime? {
  now = Clock.now()
  local = now + (try locale.utc_offset(now))
  minute = try clock.Minute.of((local - plan.date.start_of_day()).ms().floor_div(60_000))
  if plan.has_time(clock.time_at(minute)) { clock.time_at(minute) } else { none }
}

// Outside the count's hours the time is left blank, since a stale one that's sent by mistake would
// put two sightings in the same window.
fn suggest(edit draft: Draft<Details>, post_id: Int?, now: ClockTime?) {
  if post_id is some(id) { draft.post_id.set(id) }
  if now is some(time) { draft.time.set(time) }
}

pub view SightingEditor(count: Overview, listed: Listed, reported: List<Text>, on.close) {
  var draft = Draft.of(listed.details)

  <dialog.Dialog aria-label="Edit your sighting" on.close={on.close()}>
    <form
      edits={edit @draft}
      key={listed.id}
      on.submit={
        await Server.sightings.change(count.id, listed.id, form)
        on.close()
      }
    >
      <h2>"Edit your sighting"</h2>
      <SightingFields
        details={edit @draft}
        plan={count.plan}
        reported={reported}
        species_id="species"
      />
      <footer>
        <button type="button" on.click={on.close()}>"Cancel"</button>
        <button class="primary">"Save"</button>
      </footer>
    </form>
  </dialog.Dialog>
}

view SightingFields(
  edit details: Draft<Details>,
  plan: Plan,
  reported: List<Text>,
  species_id: HtmlName,
  on.type_time,
) {
  <div class="sighting-fields">
    <div class="species-field">
      <label for={species_id}>"Species"</label>
      <combobox.Combobox
        id={species_id}
        text={@details.species.text()}
        options={common_birds.suggest(@details.species.text(), reported)}
        no_options=""
        form-part={edit @details.species}
        on.input={editing.enter(edit @details.species, value)}
        on.pick={editing.enter(edit @details.species, value)}
      >
        view row(name) { {name} }
      </combobox.Combobox>
    </div>
    <Field label="How many" inputmode="numeric" value={edit @details.birds} required/>
    <div>
      <label>
        "Post"
        <select value={edit @details.post_id} required>
          <option value="">"Choose…"</option>
          for post in plan.posts { <option value="{post.id}">{post.name}</option> }
        </select>
      </label>
    </div>
    <Field label="Time" type="time" value={edit @details.time} on.input={on.type_time()} required/>
  </div>
}
