// Works out what each name means, from the leader's rulings. A name's id is its `names.key`.
import ./names
import ./ruling { NameRuling }

// With no rulings, each name is a species of its own.
pub data Meanings {
  // The end of the chain, for each name that counts as another.
  ends: Map<Text, Text> = Map(),

  // How the leader first typed each name that another counts as.
  spellings: Map<Text, Text> = Map(),
  unidentified: Set<Text> = Set(),
}

pub fn Meanings.species_of(self, name_id: Str) -> Str { end_of(@ends, name_id) }

fn end_of(ends: Map<Text, Text>, name_id: Str) -> Str {
  if ends.get(name_id) is some(end) { end } else { name_id }
}

// The earliest ruling comes first.
pub fn Meanings.new(rulings: [NameRuling]) -> Meanings {
  var links = Map<Text, Text>(), spellings = Map<Text, Text>(), unidentified = Set<Text>()
  for ruling in rulings {
    match ruling.verdict {
      :counts_as(species) => {
        species_id = names.key(species)
        links[names.key(ruling.name)] = species_id
        _ = spellings.get_or_insert(species_id, species.trim())
      }
      :unidentified => unidentified.add(names.key(ruling.name))
    }
  }

  Meanings { ends: follow_chains(links), spellings, unidentified }
}

// Each link is followed once, however long its chain is.
fn follow_chains(links: Map<Text, Text>) -> Map<Text, Text> {
  var ends = Map<Text, Text>()
  for start, _ in links {
    var walked = Set<Text>(), at = copy start

    // No ruling makes a loop, but a release that compares names differently might find one.
    while not ends.has(at) and not walked.has(at) {
      next = links.get(at) else break
      walked.add(at)
      at = next
    }

    end = Text(end_of(ends, at))
    for name_id in walked { ends[name_id] = end }
  }

  ends
}
