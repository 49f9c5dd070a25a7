// A count's results as a file, for a club's records or a county recorder.
import csv
import ../../share/clock
import ../../share/pooling { Results }

pub fn file_name(pooled: Results) -> Text { "bird-count-{pooled.plan.date}.csv" }

pub fn contents(pooled: Results) -> Text {
  var sheet = csv.Writer.for_people(',', [
    :words, :general, :general, :general, :general, :general, :words, :general,
  ])
  sheet.write_row([
    "Species", "At least", "Raw total", "Sightings", "Window from", "Window through",
    "Also reported as", "Unidentified",
  ])
  for species in pooled.species {
    sheet.write_row([
      species.name,
      "{species.best.birds}",
      "{species.raw_total}",
      "{species.reports.size}",
      clock.label(species.best.start),
      clock.label(species.best.end),
      species.other_names.join("; "),
      if species.is_unidentified { "yes" } else { "" },
    ])
  }

  "\u{feff}{sheet.take_text()}"  // Excel needs this mark to read accents.
}
