// Last time's rows that have no match this time.
import fields
import extra/data_table
import ../../src/last_time { EarlierRow }
import ./paging

data Row { id: Text, name: Text, at_least: Int, is_unidentified: Bool }

Row is fields.Fields

pub view NotCounted(earlier_rows: List<EarlierRow>) {
  live columns = [
    data_table.column("name", "Species", cell_class: "wrap"),
    data_table.column("at_least", "Last time"),
  ]
  live rows = earlier_rows.map(one => Row {
    id: one.id,
    name: one.name,
    at_least: one.at_least,
    is_unidentified: one.is_unidentified,
  })

  live table = data_table.table(@rows, row => row.id, @columns)

  if not @rows.is_empty() {
    <div class="stack not-counted">
      <h2>"Not counted this time"</h2>
      <data_table.Table table={@table} label="Not counted this time" cards={false}>
        view cell(row, field) {
          {@table.cell_text(row, field)}
          if field == "name" and row.is_unidentified {
            <div><span class="badge">"Unidentified"</span></div>
          }
        }
      </data_table.Table>
      <paging.Footer table={@table}/>
    </div>
  }
}
