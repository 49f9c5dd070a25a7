// A count's plan. The leader can change it until it's closed, and the others read it.
import drafts
import editing { Draft }
import router
import widgets/dialog
import widgets/toasts
import ../../share/plan { Plan }
import ../../src/counts { Overview }
import ./count_layout { CountLayout }
import ./plan_fields { PlanFields }
import ./unsaved_plan

view PlanScreen(id: Text) at "/counts/{id}/plan" in CountLayout {
  live count = await Server.counts.one(id)
  live may_change = @count.is_leader and not @count.is_closed

  <div class="with-aside">
    if @may_change { <PlanEditor count={@count}/> } else { <PlanSummary plan={@count.plan}/> }
    <aside class="stack">
      <Method travel_minutes={@count.plan.travel_minutes}/>
      <div class="row">
        <a class="button" href="/repeat/{id}">"Start another like this"</a>
        if @may_change and @count.totals.reported() == 0 { <DeleteButton count={@count}/> }
      </div>
    </aside>
  </div>
}

view PlanEditor(count: Overview) {
  var draft = Draft.of(count.plan)

  <form
    class="card"
    inert={count_layout.is_closing}
    edits={edit @draft}
    key={count.id}
    on.submit={
      await Server.counts.change_plan(count.id, form)
      toasts.show("The plan has been saved.", kind: :success)
    }
  >
    <drafts.Autosave name="plan"/>
    <PlanFields plan={edit @draft}/>
    <footer>
      if unsaved_plan.exists(count.id) {
        <button
          type="button"
          on.click={
            form.reset()
            unsaved_plan.discard(count.id)
          }
        >
          "Discard the change"
        </button>
      }
      <button class="primary">"Save the plan"</button>
    </footer>
  </form>
}

view DeleteButton(count: Overview) {
  live question = "Delete {count.plan.title}?"

  <button
    on.click={
      if await dialog.confirm(@question, accept: "Delete", is_destructive: true) {
        await Server.counts.delete(count.id)
        router.replace("/")
      }
    }
  >
    "Delete this count"
  </button>
}

view PlanSummary(plan: Plan) {
  <div class="card stack">
    <h2>"Lookout posts"</h2>
    <ul class="list posts">
      for post in plan.posts { <li>{post.name}</li> }
    </ul>
  </div>
}

view Method(travel_minutes: Int) {
  <h2>"How the birds are counted"</h2>
  <p>
    "A bird needs at least {travel_minutes.with_noun("minute", "minutes")} to move between any two posts. So if two posts report birds less than that apart, they can't be the same birds."
  </p>
  <p>
    "For each species, a window just shorter than the travel time slides across the morning. In each window, the largest report from each post is added up. The highest total is the result, and the earliest window wins a tie."
  </p>
  <p>"It works best if everyone reports at agreed times, and whenever a flock grows."</p>
}
