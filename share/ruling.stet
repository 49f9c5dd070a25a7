// What a leader decides as they vet a count.
import ./sighting { Species }

pub type Verdict = counts_as(Species) | unidentified

// The names are kept as they were given, so that they follow a release that compares them
// differently.
pub data NameRuling { name: Species, verdict: Verdict }

pub type Reason = Text
  where not it.is_blank() and it.char_count() <= 200, "Give a reason, in up to 200 characters."

// Where a sighting stands, which is what the leader decides on. It has a `reason` if it's set
// aside, and `has_changed` if its watcher has corrected it since.
pub data Standing { corrections: Int = 0, reason: Reason? = none, has_changed: Bool = false }
