// The fields of a count's plan, for starting a count or changing one.
import editing { Draft }
import icons { Icon }
import ../../share/plan { Plan, max_posts }
import ./layout { Field }

pub view PlanFields(edit plan: Draft<Plan>) {
  <Field
    label="Name of the count"
    placeholder="Mill Marsh winter count"
    value={edit @plan.title}
    required
  />
  <div class="when-fields">
    <Field label="Date" type="date" value={edit @plan.date} required/>
    <Field label="Starts" type="time" value={edit @plan.starts} required/>
    <Field label="Ends" type="time" value={edit @plan.ends} required/>
  </div>
  <PostFields plan={edit @plan}/>
  <div>
    <label>
      "Travel time"
      <small>
        "The fewest minutes that a bird needs to move between any two posts. Think of your fastest bird and your closest posts. If in doubt, go lower: too long a time can count a flock twice."
      </small>
      <span class="input travel-field">
        <input
          aria-label="Travel time in minutes"
          inputmode="numeric"
          value={edit @plan.travel_minutes}
          required
        />
        <span class="muted">"minutes"</span>
      </span>
    </label>
  </div>
}

view PostFields(edit plan: Draft<Plan>) {
  fn add_post() {
    // A random id won't be one that a removed post had, or one that's being added in another tab.
    @plan.posts.add().id.set(Random.below(1 << 50))
    Window.focus("post-{@plan.posts.size}")
  }

  <fieldset class="post-fields">
    <legend>"Lookout posts"</legend>
    for i, _post in @plan.posts {
      <div class="post-field">
        <div>
          <input
            id="post-{i + 1}"
            aria-label="Post {i + 1}"
            placeholder={if i == 0 { "North hide" } else { "Another post" }}
            value={edit @plan.posts[i].name}
            required
          />
        </div>
        <button
          type="button"
          class="ghost icon"
          aria-label="Remove post {i + 1}"
          disabled={@plan.posts.size == 1}
          on.click={_ = @plan.posts.remove(i)}
        >
          <Icon name={icons.x}/>
        </button>
      </div>
    }
    <button type="button" disabled={@plan.posts.size >= max_posts} on.click={add_post()}>
      <Icon name={icons.plus}/>
      "Add a post"
    </button>
  </fieldset>
}
