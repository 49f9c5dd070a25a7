// The heading and the tabs that a count's screens share.
import calls { Seen }
import drafts
import icons { Icon }
import locale
import router
import widgets/dialog
import widgets/tabs
import ../../src/counts { Overview }
import ../../share/pooling { Totals }
import ./layout { Shell }
import ./unsaved_plan

table Section | label: Str {
  results     | "Results"
  sightings   | "Sightings"
  rulings     | "Rulings"
  watchers    | "Watchers"
  plan        | "Plan"
}

pub view CountLayout(id: Text, children: view()) at "/counts/{id}" in Shell {
  live count = await Server.counts.one(id)
  live section = Section.from_name(router.segments().last() else "") else :results

  <title>{@count.plan.title}</title>
  <main class="flow">
    <header>
      <div class="heading">
        <a class="back muted" href="/"><Icon name={icons.arrow_left}/>"Your counts"</a>
        <h1>{@count.plan.title}</h1>
        <Facts count={@count}/>
      </div>
      if @count.is_closed {
        <span class="badge"><Icon name={icons.lock}/>"Closed. These results are final."</span>
      } else if @count.is_leader {
        <CloseButton count={@count}/>
      } else {
        <span class="status success">"Open for sightings"</span>
      }
    </header>
    <tabs.Tabs
      id="sections"
      aria-label="Parts of the count"
      items={Section.all}
      selected={@section}
      on.select={router.push(
        if value is :results { "/counts/{id}" } else { "/counts/{id}/{value.name}" }
      )}
    >
      view label(tab) { {tab.label} }
    </tabs.Tabs>
    <drafts.UnsavedDrafts/>
    <tabs.Panel id="sections" class="stack section-body">children()</tabs.Panel>
  </main>
}

// True until the server answers, which may take a while on a slow signal.
pub var is_closing = false

fn check_plan_is_saved(count_id: Str) {
  if unsaved_plan.exists(count_id) {
    fail calls.invalid(
      "Save or discard your change to the plan before you close the count. It's on the Plan tab."
    )
  }
}

view CloseButton(count: Overview) {
  action close(totals: Totals) {
    skip if running

    check_plan_is_saved(count.id)
    detail = [
      "It stands at {totals.at_least.with_noun("bird", "birds")} or more, from {totals.sightings.with_noun("sighting", "sightings")}.",
      "{totals.doubtful.with_noun("counted sighting has", "counted sightings have")} a question mark, and {totals.changed_since.with_noun("set-aside sighting has", "set-aside sightings have")} changed since being set aside.",
      "Nobody will be able to add or change a sighting or a ruling, and it can't be reopened.",
    ].join(" ")
    if await dialog.confirm("Close the count?", detail, accept: "Close it", decline: "Not yet") {
      @is_closing = true
      on_exit(() => @is_closing = false)
      check_plan_is_saved(count.id)  // It may have been changed in another of the browser's tabs.

      // allow(unchecked-edit): The totals change all morning, and these are the ones in the question.
      await Server.counts.close(count.id, Seen.of(totals))
    }
  }

  <button on.click={close(count.totals)}><Icon name={icons.lock}/>"Close the count"</button>
}

view Facts(count: Overview) {
  <ul class="facts muted">
    <li><Icon name={icons.calendar}/>"{locale.date(count.plan.date)}, {count.plan.hours()}"</li>
    <li>
      <Icon name={icons.map_pin}/>
      "{count.plan.posts.size.with_noun("post", "posts")}, {count.plan.travel_minutes} min of travel"
    </li>
    <li><Icon name={icons.flag}/>"Led by {count.leader_name}"</li>
  </ul>
}
