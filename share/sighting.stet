// What a watcher reports.
import ./clock { ClockTime }
import ./names
import ./plan { Plan }
import ./tally { BirdCount, Report }

pub type Species = Text where names.is_valid(it, 60), "Name the species, in up to 60 characters."

pub data Details { species: Species, post_id: Int, time: ClockTime, birds: BirdCount }

pub fn Details.report(self) -> Report {
  Report { post_id: @post_id, minute: clock.minute_of(@time), birds: @birds }
}

// A sighting that didn't fit would be in the raw total, and in no window.
pub fn Details.fits(self, plan: Plan) -> Bool { plan.has_post(@post_id) and plan.has_time(@time) }

pub fn Details.summary(self) -> Text {
  "{@birds.with_commas()} {@species.trim()} at {clock.label(clock.minute_of(@time))}"
}
