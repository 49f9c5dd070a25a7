// What a watcher reports.
import ./clock { ClockTime }
import ./names
import ./plan { Plan }
import ./tally { BirdCount, Report }

const max_species_letters = 60

pub type Species = Text
  where names.is_loosely_valid(it, max_species_letters), "Name the species, in up to 60 characters."

// The same words, for the server's stricter check. A `where` can't take them from a constant.
pub const species_message = "Name the species, in up to {max_species_letters} characters."

pub fn is_strictly_valid_species(name: Str) -> Bool {
  names.is_strictly_valid(name, max_species_letters)
}

pub data Details { species: Species, post_id: Int, time: ClockTime, birds: BirdCount }

pub fn Details.is_doubtful(self) -> Bool { has_question_mark(@species) }
pub fn has_question_mark(name: Str) -> Bool { name.chars.any(is_question_mark) }

fn is_question_mark(letter: Char) -> Bool {
  letter is '?' | '？' | '﹖' | '︖' | '¿' | '؟' | '՞' | '፧' | '⸮' | '⁇' | '⁈' | '⁉' | '‽' | '❓'
    | '❔'
}

pub fn Details.report(self) -> Report {
  claim result.post_id == @post_id and result.birds == @birds
  claim result.minute / 60 == @time.hour and result.minute % 60 == @time.minute

  Report { post_id: @post_id, minute: clock.minute_of(@time), birds: @birds }
}

// A sighting that didn't fit would be in the raw total, and in no window.
pub fn Details.fits(self, plan: Plan) -> Bool {
  claim result == @is_within(plan)

  plan.has_post(@post_id) and plan.has_time(@time)
}

// What fitting means. This calls none of the code that it judges, so that one slip can't change
// both.
pub spec fn Details.is_within(self, plan: Plan) -> Bool {
  (any post in plan.posts { post.id == @post_id })
    and is_no_later(plan.starts, @time)
    and is_no_later(@time, plan.ends)
}

spec fn is_no_later(one: ClockTime, other: ClockTime) -> Bool {
  one.hour < other.hour or (one.hour == other.hour and one.minute <= other.minute)
}

pub fn Details.summary(self) -> Text {
  "{@birds.with_commas()} {@species.trim()} at {clock.time_label(@time)}"
}
