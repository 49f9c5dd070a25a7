// The forms for reporting a sighting and for correcting one.
import drafts
import editing { Draft }
import widgets/combobox
import widgets/dialog
import widgets/toasts
import ../../share/clock { ClockTime }
import ../../share/plan { Plan }
import ../../share/sighting { Details }
import ../../src/counts { Overview }
import ../../src/sightings { Listed }
import ./common_birds
import ./layout { Field }
import ./next_post
import ./next_time
import ./report_draft { post_label, time_label }

// `all` has the count's sightings so far, and `reported` has their species. The rules for its post
// and its time are in next_post.stet and next_time.stet.
pub view ReportForm(count: Overview, all: List<Listed>, reported: List<Text>) {
  var now = next_time.on_clock(count.plan)
  live post_id = next_post.in_count(count.id, all)
  var draft =
    Draft<Details>.blank().preset((edit new) => suggest(edit new, count.plan, @post_id, @now))

  <form
    class="card report-form"
    aria-label="Report a sighting"
    edits={edit @draft}
    key={count.id}
    on.input={
      if report_draft.is_empty(@draft) {
        next_post.hold_for_erased_report(count.id, @draft.post_id.value())
      }

      // The post outlasts this, since it's on the device by now.
      if next_time.should_follow_clock(@draft, @now) { form.reset() }
    }
    on.submit={
      _ = await Server.sightings.report(count.id, form)
      if @draft.value() is some(sent) { toasts.show(receipt(sent, count.plan), kind: :success) }
      next_post.return_to_own(count.id)
      form.reset()
      Window.focus("new-species")
    }
  >
    <h2>"What have you seen?"</h2>
    <drafts.Autosave name="report"/>
    <next_post.PinWhileShown count_id={count.id} all={all}/>
    <next_time.Timekeeper plan={count.plan} draft={edit @draft} now={edit @now}/>
    <SightingFields
      details={edit @draft}
      plan={count.plan}
      reported={reported}
      species_id="new-species"
      on.choose_post={next_post.choose(count.id, @draft.post_id.value())}
      on.type_time={next_time.mark_as_typed(edit @draft.time)}
    />
    <div class="row">
      <button class="primary">"Report"</button>
      if @now is some(now) and @draft.time.value() != now {
        <button
          type="button"
          on.click={
            next_time.set_as_untyped(edit @draft.time, now)
            if next_time.should_follow_clock(@draft, now) { form.reset() }
          }
        >
          "Set the time to now, {clock.time_label(now)}"
        </button>
      }
      <small class="muted">"Give the most that you saw at once. Repeats do no harm."</small>
    </div>
  </form>
}

fn suggest(edit draft: Draft<Details>, plan: Plan, post_id: Int?, now: ClockTime?) {
  if post_id is some(id) and plan.has_post(id) { draft.post_id.set(id) }
  if now is some(time) { draft.time.set(time) }
}

fn receipt(sent: Details, plan: Plan) -> Text {
  (post, time) = (plan.post_name(sent.post_id), clock.time_label(sent.time))
  "Reported {sent.birds.with_commas()} {sent.species.trim()} from {post} at {time}."
}

pub view SightingEditor(count: Overview, listed: Listed, reported: List<Text>, on.close) {
  var draft = Draft.of(listed.details)

  <dialog.Dialog aria-label="Edit your sighting" on.close={on.close()}>
    <form
      edits={edit @draft}
      key={listed.id}
      on.submit={
        await Server.sightings.change(count.id, listed.id, form)
        on.close()
      }
    >
      <h2>"Edit your sighting"</h2>
      <SightingFields
        details={edit @draft}
        plan={count.plan}
        reported={reported}
        species_id="species"
      />
      <footer>
        <button type="button" on.click={on.close()}>"Cancel"</button>
        <button class="primary">"Save"</button>
      </footer>
    </form>
  </dialog.Dialog>
}

view SightingFields(
  edit details: Draft<Details>,
  plan: Plan,
  reported: List<Text>,
  species_id: HtmlName,
  on.choose_post,
  on.type_time,
) {
  <div class="sighting-fields">
    <div class="species-field">
      <label for={species_id}>"Species"</label>
      <combobox.Combobox
        id={species_id}
        text={@details.species.text()}
        options={common_birds.suggest(@details.species.text(), reported)}
        no_options=""
        form-part={edit @details.species}
        on.input={editing.enter(edit @details.species, value)}
        on.pick={editing.enter(edit @details.species, value)}
      >
        view row(name) { {name} }
      </combobox.Combobox>
    </div>
    <Field label="How many" inputmode="numeric" value={edit @details.birds} required/>
    <div>
      <label>
        {post_label}
        <select value={edit @details.post_id} on.input={on.choose_post()} required>
          <option value="">"Choose…"</option>
          for post in plan.posts { <option value="{post.id}">{post.name}</option> }
        </select>
      </label>
    </div>
    <Field
      label={time_label}
      type="time"
      value={edit @details.time}
      on.input={on.type_time()}
      required
    />
  </div>
}
