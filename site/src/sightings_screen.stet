// Where watchers report, with everyone's sightings below.
import ../../src/counts
import ../../src/sightings
import ./count_layout { CountLayout }
import ./sighting_forms { ReportForm }
import ./sighting_table { SightingTable }

view SightingsScreen(id: Text) at "/counts/{id}/sightings" in CountLayout {
  live count = await Server.counts.one(id)
  live all = await Server.sightings.list(id)
  live reported = @all.map(listed => Text(listed.details.species))

  if @count.is_closed {
    <p class="alert" role="status">
      "The leader has closed this count, so sightings can't be added or changed."
    </p>
  } else {
    <ReportForm key={id} count={@count} all={@all} reported={@reported}/>
  }
  <SightingTable
    count={@count}
    all={@all}
    label="All sightings"
    empty="Nobody has reported a bird yet."
  />
}
