// Where watchers report, with everyone's sightings below.
import calls
import fields
import icons { Icon }
import extra/data_table { DataTable }
import widgets/dialog
import ../../share/clock
import ../../src/counts
import ../../src/sightings { Listed }
import ./count_layout { CountLayout }
import ./sighting_forms { ReportForm, SightingEditor }

view SightingsScreen(id: Text) at "/counts/{id}/sightings" in CountLayout {
  live count = await Server.counts.one(id)
  live all = await Server.sightings.list(id)
  live reported = @all.map(listed => Text(listed.details.species))
  live latest = @all.first_where(listed => listed.is_mine)
  var editing_id: Text? = none

  if @count.is_closed {
    <p class="alert" role="status">
      "The leader has closed this count, so sightings can't be added or changed."
    </p>
  } else {
    <ReportForm key={id} count={@count} latest={@latest} reported={@reported}/>
  }
  <SightingTable count_id={id} all={@all} on.choose={@editing_id = value}/>
  if @all.first_where(listed => listed.id == @editing_id) is some(chosen) {
    <SightingEditor
      count={@count}
      listed={chosen}
      reported={@reported}
      on.close={@editing_id = none}
    />
  }
}

data Row { id: Text, species: Text, birds: Int, post: Text, time: Text, watcher: Text }

Row is fields.Fields

fn Row.new(listed: Listed) -> Row {
  Row {
    id: listed.id,
    species: listed.details.species,
    birds: listed.details.birds,
    post: listed.post_name,
    time: clock.label(clock.minute_of(listed.details.time)),
    watcher: if listed.is_mine { "You" } else { listed.watcher_name },
  }
}

view SightingTable(count_id: Text, all: List<Listed>, on.choose: Text) {
  live columns = [
    data_table.column("species", "Species", filter: true),
    data_table.column("birds", "Birds", cell_class: "card-top"),
    data_table.column("post", "Seen from", filter: true),
    data_table.column("time", "Seen at"),
    data_table.column("watcher", "Watcher", filter: true),
    data_table.actions_column("Edit or delete", width: 96),
  ]
  live table =
    data_table.table(all.map(listed => Row(listed)), row => row.id, @columns, default_sort: "-time")

  <DataTable table={@table} label="All sightings" empty="Nobody has reported a bird yet.">
    view cell(row, field) {
      if field != "actions" {
        {@table.cell_text(row, field)}
      } else if all.first_where(listed => listed.id == row.id and listed.may_edit) is some(own) {
        <RowButtons count_id={count_id} listed={own} on.choose={on.choose(row.id)}/>
      }
    }
  </DataTable>
}

view RowButtons(count_id: Text, listed: Listed, on.choose) {
  live decision = calls.deciding_on(listed.details)
  live summary = listed.details.summary()

  <span class="row-buttons">
    <button class="ghost icon small" aria-label="Edit {@summary}" on.click={on.choose()}>
      <Icon name={icons.pencil}/>
    </button>
    <button
      class="ghost icon small"
      aria-label="Delete {@summary}"
      on.click={
        if await dialog.confirm("Delete {@summary}?", accept: "Delete", is_destructive: true) {
          await Server.sightings.delete(count_id, listed.id, @decision.seen)
        }
      }
    >
      <Icon name={icons.trash_2}/>
    </button>
  </span>
}
