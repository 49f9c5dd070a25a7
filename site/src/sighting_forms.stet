// The forms for reporting a sighting and for correcting one.
import drafts
import editing { Draft }
import locale
import widgets/combobox
import widgets/dialog
import widgets/toasts
import ../../share/clock { ClockTime }
import ../../share/plan { Plan }
import ../../share/sighting { Details }
import ../../src/counts { Overview }
import ../../src/sightings { Listed }
import ./common_birds
import ./layout { Field }
import ./next_post

// `all` has the count's sightings so far, and `reported` has their species.
pub view ReportForm(count: Overview, all: List<Listed>, reported: List<Text>) {
  var now = time_in_count(count.plan)
  live post_id = next_post.in_count(count.id, all)
  var draft =
    Draft<Details>.blank().preset((edit new) => suggest(edit new, count.plan, @post_id, @now))
  live is_empty = @draft.species.text().is_empty() and @draft.birds.text().is_empty()
  live is_begun = is_typed(@draft.time, @now) or not @is_empty

  // A kept report that has no species and no number doesn't wait for "Continue here".
  task take_up_typed_time {
    run while not @is_begun
    restart on drafts.all

    kept = drafts.all.first_where(has_no_birds) else return
    if kept.unshown.first_where(field => field.label == "Time") is some(time) {
      editing.enter(edit @draft.time, time.text)
    }

    drafts.discard(kept)
  }

  task follow_clock {
    loop {
      await sleep(1s)
      @now = time_in_count(count.plan)
    }
  }

  <form
    class="card report-form"
    aria-label="Report a sighting"
    edits={edit @draft}
    key={count.id}
    on.input={
      if @is_empty {
        next_post.hold_for_erased_report(count.id, @draft.post_id.value())
      }

      // Any edit stops a draft from following its preset, and so the time from following the clock.
      if not @is_begun { form.reset() }
    }
    on.submit={
      _ = await Server.sightings.report(count.id, form)
      if @draft.value() is some(sent) { toasts.show(receipt(sent, count.plan), kind: :success) }
      next_post.return_to_own(count.id)
      form.reset()
      Window.focus("new-species")
    }
  >
    <h2>"What have you seen?"</h2>
    <drafts.Autosave name="report"/>
    <next_post.PinWhileShown count_id={count.id} all={all}/>
    <SightingFields
      details={edit @draft}
      plan={count.plan}
      reported={reported}
      species_id="new-species"
      on.choose_post={next_post.choose(count.id, @draft.post_id.value())}
      on.type_time={mark_as_typed(edit @draft.time)}
    />
    <div class="row">
      <button class="primary">"Report"</button>
      // The time stops following the clock once the watcher begins a report.
      if @now is some(now) and @draft.time.value() != now {
        <button
          type="button"
          on.click={if @is_empty { form.reset() } else { @draft.time.set(now) }}
        >
          "Set the time to now, {clock.label(clock.minute_of(now))}"
        </button>
      }
      <small class="muted">"Give the most that you saw at once. Repeats do no harm."</small>
    </div>
  </form>
}

// The time on this device, or none unless the count is going on.
fn time_in_count(plan: Plan) -> ClockTime? {
  now = Clock.now()
  local = now + (try locale.utc_offset(now))
  minute = try clock.Minute.of((local - plan.date.start_of_day()).ms().floor_div(60_000))
  if plan.has_time(clock.time_at(minute)) { clock.time_at(minute) } else { none }
}

// Outside the count's hours the time is left blank, since a stale one that's sent by mistake would
// put two sightings in the same window.
fn suggest(edit draft: Draft<Details>, plan: Plan, post_id: Int?, now: ClockTime?) {
  if post_id is some(id) and plan.has_post(id) { draft.post_id.set(id) }
  if now is some(time) { draft.time.set(time) }
}

// Only the draft is kept, so that has to say where its time came from. A typed time is written
// without seconds, and `set` writes the clock's with them.
fn mark_as_typed(edit time: Draft<ClockTime>) {
  if time.value() is some(typed) {
    editing.enter(edit time, clock.label(clock.minute_of(typed)))
  }
}

fn is_typed(time: Draft<ClockTime>, now: ClockTime?) -> Bool {
  shown = time.value() else return now is not none  // During the count, only a watcher blanks it.
  time.text() == clock.label(clock.minute_of(shown))
}

fn has_no_birds(kept: drafts.Summary) -> Bool {
  kept.has_form
    and kept.can_continue
    and kept.status is :restored
    and kept.unshown.all(field => field.label == "Time" or field.label == "Post")
}

fn receipt(sent: Details, plan: Plan) -> Text {
  (post, time) = (plan.post_name(sent.post_id), clock.label(clock.minute_of(sent.time)))
  "Reported {sent.birds.with_commas()} {sent.species.trim()} from {post} at {time}."
}

pub view SightingEditor(count: Overview, listed: Listed, reported: List<Text>, on.close) {
  var draft = Draft.of(listed.details)

  <dialog.Dialog aria-label="Edit your sighting" on.close={on.close()}>
    <form
      edits={edit @draft}
      key={listed.id}
      on.submit={
        await Server.sightings.change(count.id, listed.id, form)
        on.close()
      }
    >
      <h2>"Edit your sighting"</h2>
      <SightingFields
        details={edit @draft}
        plan={count.plan}
        reported={reported}
        species_id="species"
      />
      <footer>
        <button type="button" on.click={on.close()}>"Cancel"</button>
        <button class="primary">"Save"</button>
      </footer>
    </form>
  </dialog.Dialog>
}

view SightingFields(
  edit details: Draft<Details>,
  plan: Plan,
  reported: List<Text>,
  species_id: HtmlName,
  on.choose_post,
  on.type_time,
) {
  <div class="sighting-fields">
    <div class="species-field">
      <label for={species_id}>"Species"</label>
      <combobox.Combobox
        id={species_id}
        text={@details.species.text()}
        options={common_birds.suggest(@details.species.text(), reported)}
        no_options=""
        form-part={edit @details.species}
        on.input={editing.enter(edit @details.species, value)}
        on.pick={editing.enter(edit @details.species, value)}
      >
        view row(name) { {name} }
      </combobox.Combobox>
    </div>
    <Field label="How many" inputmode="numeric" value={edit @details.birds} required/>
    <div>
      <label>
        "Post"
        <select value={edit @details.post_id} on.input={on.choose_post()} required>
          <option value="">"Choose…"</option>
          for post in plan.posts { <option value="{post.id}">{post.name}</option> }
        </select>
      </label>
    </div>
    <Field label="Time" type="time" value={edit @details.time} on.input={on.type_time()} required/>
  </div>
}
