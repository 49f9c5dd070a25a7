// A count's totals and each species' number, beside last time's if it repeats another.
import browser
import fields
import icons { Icon }
import locale
import extra/data_table
import ../../share/pooling { Results, Totals }
import ./count_layout { CountLayout }
import ./name_forms { NameButtons }
import ./not_counted { NotCounted }
import ./paging
import ./species_panel { SpeciesPanel }
import ./spreadsheet
import ../../src/counts
import ../../src/last_time { LastTime }

view ResultsScreen(id: Text, edit species: Text = "") at "/counts/{id}" in CountLayout {
  live count = await Server.counts.one(id)
  live compared = await Server.last_time.beside_results(id)
  live pooled = @compared.own
  live not_counted = @compared.last_time?.not_counted else []
  live chosen = @pooled.species.first_where(one => one.id == @species) else @pooled.species.first()

  if @chosen is not none or @compared.last_time is not none {
    <Figures totals={@pooled.totals} earlier={@compared.last_time}/>
  }

  if @chosen is some(chosen) {
    <div class="results" class.compared={@compared.last_time is not none}>
      <div class="stack species-list">
        <SpeciesTable
          pooled={@pooled}
          earlier={@compared.last_time}
          chosen_id={chosen.id}
          on.choose={
            @species = value
            Window.scroll_into_view("chart")
          }
        />
        <div><DownloadButton pooled={@pooled}/></div>
        <NotCounted earlier_rows={@not_counted}/>
      </div>
      <SpeciesPanel key={chosen.id} plan={@pooled.plan} species={chosen}>
        if @count.may_rule {
          <NameButtons
            count_id={id}
            species={chosen}
            all={@pooled.species}
            on.pick={@species = chosen.id}
          />
        }
      </SpeciesPanel>
    </div>
  } else if @pooled.totals.set_aside > 0 {
    <div class="empty">
      <Icon name={icons.binoculars}/>
      <h2>"Nothing is counted"</h2>
      <p>"{@pooled.totals.set_aside.with_noun("sighting is", "sightings are")} set aside."</p>
      <a class="button" href="/counts/{id}/rulings">"Go to the rulings"</a>
    </div>
  } else {
    <div class="empty">
      <Icon name={icons.binoculars}/>
      <h2>"No birds have been reported"</h2>
      <p>"Each species that's reported gets its number and a chart here."</p>
      <a class="button" href="/counts/{id}/sightings">"Go to the sightings"</a>
    </div>
  }

  if @chosen is none { <NotCounted earlier_rows={@not_counted}/> }
}

view DownloadButton(pooled: Results) {
  <button
    on.click={Files.download(File([spreadsheet.contents(pooled)], spreadsheet.file_name(pooled)))}
  >
    <Icon name={icons.download}/>
    "Download a spreadsheet"
  </button>
}

view Figures(totals: Totals, earlier: LastTime?) {
  <dl class="stats">
    <div class="headline">
      <dt>"At least"</dt>
      <dd>{totals.at_least.with_commas()}</dd>
      <dd>"must have been present"</dd>
    </div>
    if earlier is some(last) {
      <div class="last-time">
        <dt>"Last time"</dt>
        <dd>{last.at_least.with_commas()}</dd>
        <dd>"{last.title}, {locale.date(last.date)}"</dd>
      </div>
    }
    <div>
      <dt>"Raw total"</dt>
      <dd>{totals.raw_total.with_commas()}</dd>
      <dd>"if every report is added"</dd>
    </div>
    <div><dt>"Species"</dt><dd>{totals.species.with_commas()}</dd></div>
    <div>
      <dt>"Sightings"</dt>
      <dd>{totals.sightings.with_commas()}</dd>
      if totals.set_aside > 0 { <dd>"and {totals.set_aside.with_commas()} set aside"</dd> }
    </div>
  </dl>
}

data Row {
  id: Text,
  name: Text,
  at_least: Int,
  last_time: Int?,
  raw_total: Int,
  window: Text,
  is_unidentified: Bool,
}

Row is fields.Fields

view SpeciesTable(pooled: Results, earlier: LastTime?, chosen_id: Text, on.choose: Text) {
  live columns = [
    data_table.column("name", "Species", cell_class: "wrap"),
    data_table.column("at_least", "At least"),
    data_table.column("last_time", "Last time", hidden: earlier is none),
    data_table.column("raw_total", "Raw"),
    data_table.column("window", "Best window"),
  ]
  live rows = List.filled_by(pooled.species.size, i => {
    one = pooled.species[i]
    Row {
      id: one.id,
      name: one.name,
      at_least: one.best.birds,
      last_time: if earlier is some(last) { last.numbers[i] } else { none },
      raw_total: one.raw_total,
      window: one.best.label(),
      is_unidentified: one.is_unidentified,
    }
  })

  live table = data_table.table(@rows, row => row.id, @columns)

  <data_table.Table table={@table} label="Results by species" cards={false} class="by-species">
    view cell(row, field) {
      if field == "name" {
        <button
          class="link row-link"
          aria-current={if row.id == chosen_id { "true" }}
          on.click={on.choose(row.id)}
        >
          {row.name}
        </button>
        if row.is_unidentified { <div><span class="badge">"Unidentified"</span></div> }
      } else if field == "last_time" and row.last_time is none {
        "–"
      } else {
        <span class.at-least={field == "at_least"}>{@table.cell_text(row, field)}</span>
      }
    }
  </data_table.Table>
  <paging.Footer table={@table}/>
}
