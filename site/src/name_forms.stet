// How the leader makes a ruling on a name in the results.
import widgets/combobox
import widgets/dialog
import widgets/toasts
import ../../share/pooling { SpeciesResult }
import ../../share/ruling { NameRuling }
import ../../share/sighting { Species }
import ../../src/rulings
import ./common_birds

// `on.pick` is called before each question, so that the screen can stay on this name meanwhile.
pub view NameButtons(count_id: Text, species: SpeciesResult, all: List<SpeciesResult>, on.pick) {
  var is_counting_as = false

  action mark(name: Text) {
    skip if running

    detail = "It will keep its own row, but be left out of “At least” and “Species”."
    if await dialog.confirm("Mark {name} as unidentified?", detail, accept: "Mark it") {
      _ = await Server.rulings.rule_on_name(count_id, NameRuling { name, verdict: :unidentified })
    }
  }

  <div class="row">
    if species.is_unidentified {
      <a href="/counts/{count_id}/rulings">"To count it as a species, first undo its mark"</a>
    } else {
      <button
        class="small"
        on.click={
          on.pick()
          @is_counting_as = true
        }
      >
        "Count as another name"
      </button>
      <button
        class="small"
        on.click={
          on.pick()
          mark(species.name)
        }
      >
        "Mark as unidentified"
      </button>
    }
  </div>
  if @is_counting_as {
    <CountAsDialog
      count_id={count_id}
      name={species.name}
      others={all.filter_map(one => if one.id != species.id { some(Text(one.name)) } else { none })}
      on.close={@is_counting_as = false}
    />
  }
}

view CountAsDialog(count_id: Text, name: Text, others: List<Text>, on.close) {
  var typed = ""

  fn save(species: Species) {
    ruling = NameRuling { name, verdict: :counts_as(species) }
    _ = await Server.rulings.rule_on_name(count_id, ruling)
    toasts.show("{name} now counts as {species.trim()}.", kind: :success)
  }

  <dialog.Dialog aria-label="Count {name} as another name" on.close={on.close()}>
    // allow(unchecked-edit): The field starts blank, and a ruling never replaces another.
    <form
      data-never-store=""
      on.submit={
        await save(form)
        on.close()
      }
    >
      <h2>"Count {name} as another name"</h2>
      <p>"Sightings under either name will be pooled as one species, including later ones."</p>
      <div class="stack" style.--gap="5px">
        <label for="counts-as">"Counts as"</label>
        <combobox.Combobox
          id="counts-as"
          name="species"
          text={@typed}
          options={common_birds.suggest(@typed, others)}
          no_options=""
          on.input={@typed = value}
          on.pick={@typed = value}
        >
          view row(option) { {option} }
        </combobox.Combobox>
      </div>
      <footer>
        <button type="button" on.click={on.close()}>"Cancel"</button>
        <button class="primary">"Save"</button>
      </footer>
    </form>
  </dialog.Dialog>
}
