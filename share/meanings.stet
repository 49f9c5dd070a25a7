// Works out what each name means, from the leader's rulings. A name's id is its `names.key`.
import ./names
import ./ruling { NameRuling }

// With no rulings, each name is a species of its own.
pub data Meanings {
  // The end of the chain, for each name that counts as another.
  ends: Map<Text, Text> = Map(),

  // Each way that the leader typed a name that another counts as, earliest first.
  typed_spellings: Map<Text, List<Text>> = Map(),
  unidentified: Set<Text> = Set(),
}

pub fn Meanings.species_of(self, name_id: Str) -> Str { end_of(@ends, name_id) }

fn end_of(ends: Map<Text, Text>, name_id: Str) -> Str {
  if ends.get(name_id) is some(end) { end } else { name_id }
}

// The earliest ruling comes first.
pub fn Meanings.new(rulings: [NameRuling]) -> Meanings {
  // A name is of the same species as the one that it counts as, and so on down the chain.
  claim if rulings.all_distinct(ruling => names.key(ruling.name)) {
    every ruling in rulings {
      if ruling.verdict is :counts_as(species) {
        result.species_of(names.key(ruling.name)) == result.species_of(names.key(species))
      }
    }
  }

  // The chain ends at a name that counts as no other.
  claim every id: Text {
    result.species_of(id) == id or any ruling in rulings {
      names.key(ruling.name) == id and ruling.verdict is :counts_as(_)
    }
  }

  claim every id: Text {
    result.unidentified.has(id) == any ruling in rulings {
      names.key(ruling.name) == id and ruling.verdict is :unidentified
    }
  }

  claim if rulings.is_empty() { identical(result, Meanings {}) }

  proof maps_go_by_entries()
  var links = Map<Text, Text>(), typed = Map<Text, List<Text>>(), unidentified = Set<Text>()
  for done, ruling in rulings {
    invariant if rulings.all_distinct(one => names.key(one.name)) {
      every i in 0..done {
        if rulings[i].verdict is :counts_as(species) {
          links.get(names.key(rulings[i].name)) == names.key(species)
        }
      }
    }

    invariant every id, _ in links {
      any i in 0..done {
        names.key(rulings[i].name) == id and rulings[i].verdict is :counts_as(_)
      }
    }

    invariant every id: Text {
      unidentified.has(id) == any i in 0..done {
        names.key(rulings[i].name) == id and rulings[i].verdict is :unidentified
      }
    }

    match ruling.verdict {
      :counts_as(species) => {
        species_id = names.key(species)
        links[names.key(ruling.name)] = species_id
        typed.get_or_insert(species_id, []).push(species.trim())
      }
      :unidentified => unidentified.add(names.key(ruling.name))
    }
  }

  Meanings { ends: follow_chains(links), typed_spellings: typed, unidentified }
}

// Each link is followed once, however long its chain is.
fn follow_chains(links: Map<Text, Text>) -> Map<Text, Text> {
  claim every id, next in links { end_of(result, id) == end_of(result, next) }
  claim every id: Text { result.has(id) == links.has(id) }

  var ends = Map<Text, Text>()
  for start, _ in links {
    invariant every id: Text {
      if links.has(id) and not _rest.has(id) { ends.has(id) }
    }

    invariant every id, end in ends {
      links.get(id) is some(next)
        and end == end_of(ends, next)
        and (ends.has(next) or not links.has(next))
    }

    var walked = Set<Text>(), at = copy start

    // No ruling makes a loop, but a release that compares names differently might find one.
    while not ends.has(at) and not walked.has(at) {
      invariant at == start or walked.has(start)
      invariant every id in walked {
        not ends.has(id) and links.get(id) is some(next) and (walked.has(next) or next == at)
      }

      next = links.get(at) else break
      walked.add(at)
      at = next
    }

    prove walked.has(start) or ends.has(start)
    end = Text(end_of(ends, at))
    spec known = ends
    for name_id in walked {
      invariant every id: Text {
        ends.get(id) == if walked.has(id) and not _rest.has(id) { some(end) } else { known.get(id) }
      }

      ends[name_id] = end
    }
  }

  ends
}
