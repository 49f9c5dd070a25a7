// Starting a count, from nothing or from an earlier one's plan.
import drafts
import editing { Draft }
import locale
import router
import time
import ../../share/clock
import ../../share/plan { Plan }
import ../../src/counts { Overview }
import ./layout { FormPage }
import ./plan_fields { PlanFields }

view NewCount() at "/new" in FormPage { <NewCountForm earlier={none}/> }

view RepeatedCount(id: Text) at "/repeat/{id}" in FormPage {
  live count = await Server.counts.one(id)

  <NewCountForm key={id} earlier={@count}/>
}

view NewCountForm(earlier: Overview?) {
  var today = locale.local_date(Clock.now())
  var draft = Draft<Plan>.blank().preset((edit new) => suggest(edit new, earlier, @today))

  <title>"Start a count"</title>
  <hgroup>
    <h1>"Start a count"</h1>
    <p>"You'll lead it, and get a link to send to your watchers."</p>
  </hgroup>
  <form
    class="card"
    edits={edit @draft}
    key={1}
    on.submit={
      id = if earlier is some(repeated) {
        await Server.counts.repeat(repeated.id, form)
      } else {
        await Server.counts.start(form)
      }
      router.push("/counts/{id}/watchers")
    }
  >
    <drafts.Autosave name="plan"/>
    <PlanFields plan={edit @draft}/>
    <footer>
      <button
        type="button"
        on.click={
          form.reset()
          router.push("/")
        }
      >
        "Cancel"
      </button>
      <button class="primary">"Start the count"</button>
    </footer>
  </form>
}

fn suggest(edit draft: Draft<Plan>, earlier: Overview?, today: time.Date?) {
  if earlier is some(same) {
    draft.set(same.plan)
  } else {
    // The travel time is left blank, since a guess that's too long would count birds twice.
    draft.starts.set(clock.time_at(7 * 60))
    draft.ends.set(clock.time_at(10 * 60))
    for id in 1..=2 { draft.posts.add().id.set(id) }
  }

  if today is some(date) { draft.date.set(date) }
}
