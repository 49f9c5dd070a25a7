// How a row of the results is spelled.
import ./sighting { has_question_mark }

// A row's possible spellings are those of its own reports, and then those that the leader typed in
// rulings, each earliest first. It takes the first that has no question mark, or else the very
// first.
pub fn of_row(reported: [Str], typed: [Text]) -> Text? {
  claim (result is none) == (reported.is_empty() and typed.is_empty())
  claim if result is some(chosen) and has_question_mark(chosen) {
    every name in reported { has_question_mark(name) }
  }

  possible = reported + typed.map(name => name[..])
  possible.first_where(name => not has_question_mark(name)) else possible.first()
}
