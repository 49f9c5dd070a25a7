// What a leader decides as they vet a count.
import ./sighting { Species }

pub type Verdict = counts_as(Species) | unidentified

// The names are kept as they were given, so that they follow a release that compares them
// differently.
pub data NameRuling { name: Species, verdict: Verdict }
