// All of the leader's rulings, for everyone on the count to read.
import fields
import extra/data_table
import ../../src/counts
import ../../src/rulings { ListedRuling }
import ../../src/sightings
import ./count_layout { CountLayout }
import ./sighting_table { SightingTable }

view RulingsScreen(id: Text) at "/counts/{id}/rulings" in CountLayout {
  live count = await Server.counts.one(id)
  live on_names = await Server.rulings.on_names(id)
  live all = await Server.sightings.list(id)

  <section id="names" class="stack">
    <h2>"Names"</h2>
    if @count.may_rule {
      <p class="muted">
        "To count a name as another, or mark it as unidentified, choose it in "
        <a href="/counts/{id}">"the results"</a>
        "."
      </p>
    }
    if @on_names.is_empty() {
      <p>"There are no rulings on names."</p>
    } else {
      <NameTable count_id={id} on_names={@on_names} may_rule={@count.may_rule}/>
    }
  </section>
  <section id="set-aside" class="stack">
    <h2>"Set aside"</h2>
    <SightingTable
      count={@count}
      all={@all}
      showing={:set_aside}
      label="Set-aside sightings"
      empty="No sightings are set aside."
    />
  </section>
  <section id="doubtful" class="stack">
    <h2>"Question marks"</h2>
    <p class="muted">"A sighting whose name has a question mark counts unless it's set aside."</p>
    <SightingTable
      count={@count}
      all={@all}
      showing={:doubtful}
      label="Counted sightings with a question mark"
      empty="No counted sighting has a question mark."
    />
  </section>
}

data Row { id: Text, name: Text, ruling: Text }

Row is fields.Fields

fn Row.new(listed: ListedRuling) -> Row {
  ruling = match listed.ruling.verdict {
    :counts_as(species) => "Counts as {species.trim()}"
    :unidentified => "Unidentified"
  }

  Row { id: listed.id, name: listed.ruling.name, ruling }
}

view NameTable(count_id: Text, on_names: List<ListedRuling>, may_rule: Bool) {
  live columns = [
    data_table.column("name", "Name", cell_class: "wrap"),
    data_table.column("ruling", "Ruling", cell_class: "wrap"),
    data_table.actions_column("Undo", width: 80),
  ]
  live table = data_table.table(on_names.map(listed => Row(listed)), row => row.id, @columns)

  <data_table.DataTable table={@table} label="Rulings on names">
    view cell(row, field) {
      if field != "actions" {
        {@table.cell_text(row, field)}
      } else if may_rule {
        <button
          class="small"
          aria-label="Undo the ruling on {row.name}"
          on.click={await Server.rulings.undo(count_id, row.id)}
        >
          "Undo"
        </button>
      }
    }
  </data_table.DataTable>
}
