// A table of sightings, with what their watchers and the leader can do to each.
import calls
import fields
import icons { Icon }
import extra/data_table { DataTable }
import widgets/dialog
import ../../share/clock
import ../../src/counts { Overview }
import ../../src/rulings
import ../../src/sightings { Listed }
import ./layout { Field }
import ./next_post
import ./sighting_forms { SightingEditor }

data Row {
  id: Text,
  species: Text,
  birds: Int,
  post: Text,
  time: Text,
  watcher: Text,
  reason: Text?,
  has_changed: Bool,
}

Row is fields.Fields

fn Row.new(listed: Listed) -> Row {
  Row {
    id: listed.id,
    species: listed.details.species,
    birds: listed.details.birds,
    post: listed.post_name,
    time: clock.time_label(listed.details.time),
    watcher: if listed.is_mine { "You" } else { listed.watcher_name },
    reason: listed.standing.reason,
    has_changed: listed.standing.has_changed,
  }
}

pub type Showing = all | set_aside | doubtful

fn Showing.includes(self, listed: Listed) -> Bool {
  match self {
    :all => true
    :set_aside => listed.standing.reason is not none
    :doubtful => listed.standing.reason is none and listed.details.is_doubtful()
  }
}

pub view SightingTable(
  count: Overview,
  all: List<Listed>,
  showing: Showing = :all,
  label: Str,
  empty: Str,
) {
  var editing_id: Text? = none
  var ruling_id: Text? = none
  live rows = all.filter(listed => showing.includes(listed)).map(listed => Row(listed))
  live columns = [
    data_table.column("species", "Species", filter: true, cell_class: "wrap", also_shows: [
      "reason",
    ]),
    data_table.column("birds", "Birds", cell_class: "card-top"),
    data_table.column("post", "Seen from", filter: true),
    data_table.column("time", "Seen at"),
    data_table.column("watcher", "Watcher", filter: true),
    data_table.actions_column("Actions", width: if count.may_rule { 176 } else { 96 }),
  ]
  live table = data_table.table(@rows, row => row.id, @columns, default_sort: "-time")

  if @rows.is_empty() and showing != :all {
    <p>{empty}</p>
  } else {
    <DataTable table={@table} label={label} empty={empty}>
      view cell(row, field) {
        if field != "actions" {
          {@table.cell_text(row, field)}
          if field == "species" and row.reason is some(reason) {
            <div class="set-aside">
              <span class="badge warning">"Set aside"</span>
              if row.has_changed { <span class="badge primary">"Changed since"</span> }
              <small>{reason}</small>
            </div>
          }
        } else if all.first_where(listed => listed.id == row.id) is some(shown) {
          <span class="row-buttons">
            if shown.may_edit {
              // The Rulings tab has these buttons too, and no form to have pinned the post.
              <OwnButtons
                count_id={count.id}
                listed={shown}
                on.before_change={next_post.pin_starting_post(count.id, all)}
                on.edit={@editing_id = row.id}
              />
            }
            if count.may_rule {
              <RulingButton count_id={count.id} listed={shown} on.set_aside={@ruling_id = row.id}/>
            }
          </span>
        }
      }
    </DataTable>
  }

  // These are outside the rows, since a new report can move a row to another page.
  if all.first_where(listed => listed.id == @editing_id) is some(chosen) {
    <SightingEditor
      count={count}
      listed={chosen}
      reported={all.map(listed => Text(listed.details.species))}
      on.close={@editing_id = none}
    />
  }
  if all.first_where(listed => listed.id == @ruling_id) is some(chosen) {
    <SetAsideDialog count_id={count.id} listed={chosen} on.close={@ruling_id = none}/>
  }
}

view OwnButtons(count_id: Text, listed: Listed, on.before_change, on.edit) {
  live decision = calls.deciding_on(listed.details)
  live summary = listed.details.summary()

  <button
    class="ghost icon small"
    aria-label="Edit {@summary}"
    on.click={
      on.before_change()
      on.edit()
    }
  >
    <Icon name={icons.pencil}/>
  </button>
  <button
    class="ghost icon small"
    aria-label="Delete {@summary}"
    on.click={
      on.before_change()
      if await dialog.confirm("Delete {@summary}?", accept: "Delete", is_destructive: true) {
        await Server.sightings.delete(count_id, listed.id, @decision.seen)
      }
    }
  >
    <Icon name={icons.trash_2}/>
  </button>
}

view RulingButton(count_id: Text, listed: Listed, on.set_aside) {
  live decision = calls.deciding_on(listed.standing)
  live summary = listed.details.summary()

  if listed.standing.reason is none {
    <button class="small" aria-label="Set aside {@summary}" on.click={on.set_aside()}>
      "Set aside"
    </button>
  } else {
    <button
      class="small"
      aria-label="Put back {@summary}"
      on.click={await Server.rulings.put_back(count_id, listed.id, @decision.seen)}
    >
      "Put back"
    </button>
  }
}

view SetAsideDialog(count_id: Text, listed: Listed, on.close) {
  live decision = calls.deciding_on(listed.standing)

  <dialog.Dialog aria-label="Set a sighting aside" on.close={on.close()}>
    <form
      data-never-store=""
      on.submit={
        await Server.rulings.set_aside(count_id, listed.id, @decision.seen, form)
        on.close()
      }
    >
      <h2>"Set aside {listed.details.summary()}?"</h2>
      <p>
        "It was reported by {listed.watcher_name}, from {listed.post_name}. It will stay in the list with your reason, but won't count."
      </p>
      <Field label="Reason" name="reason"/>
      <footer>
        <button type="button" on.click={on.close()}>"Cancel"</button>
        <button class="primary">"Set it aside"</button>
      </footer>
    </form>
  </dialog.Dialog>
}
