fn counts(name: Str, species: Str) -> NameRuling {
  NameRuling { name, verdict: :counts_as(species) }
}

test "a chain is followed to its end, in whatever order it was made" {
  chain = [counts("A", "B"), counts("b", "C"), counts("C.", "D"), counts("E", "c")]
  first = each(0..4)
  rulings = chain[first..] + chain[..first]
  found = Meanings(if each(true, false) { rulings.reversed() } else { rulings })
  expect ["a", "b", "c", "d", "e", "f"].map(id => Text(found.species_of(id))).join("") == "dddddf"
}

test "a loop, which only another release could have saved, is one species" {
  found = Meanings([counts("A", "B"), counts("B", "C"), counts("C", "B")])
  expect ["a", "b", "c"].all(id => found.species_of(id) == "b")
}
