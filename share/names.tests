// A name that's split in two has its flock counted twice, and two that are merged lose a species.
// So these try every character, and take what it is from Unicode's tables and not from names.stet.
import unicode

// Returns the code of each character that `is_wrong` is true of.
fn codes_where(is_wrong: fn(Char) -> Bool) -> List<Text> {
  var codes = List<Text>()

  // The other planes have only ideographs, private characters or nothing.
  for plane in [0, 1, 14] {
    for code in plane * 0x10000..(plane + 1) * 0x10000 {
      if Char.of(code) is some(letter) and is_wrong(letter) { codes.push(code.hex(4)) }
    }
  }

  codes
}

fn has_property(ranges: [Int], letter: Char) -> Bool {
  ranges.chunks(2).any(range => range[0] <= Int(letter) <= range[1])
}

fn makes_a_new_name(extra: Char) -> Bool { key("{extra}Sea{extra}eagle{extra}") != "seaeagle" }

test "no space or dash makes a new name" {
  ranges = unicode.property_ranges(each("White_Space", "Dash")) else panic("no such property")
  expect codes_where(extra => has_property(ranges, extra) and makes_a_new_name(extra)) == []
}

test "no invisible character makes a new name" {
  expect codes_where(extra => {
    (unicode.is_default_ignorable(extra) or unicode.category(extra).label == "Cc")
      and makes_a_new_name(extra)
  }) == []
}

test "nothing that's typed for an apostrophe makes a new name" {
  expect codes_where(extra => "'‘’‛ʼʻ`´′＇".contains("{extra}") and makes_a_new_name(extra)) == []
}

test "no punctuation makes a new name" {
  expect codes_where(extra => {
    unicode.category(extra).label.starts_with("P") and makes_a_new_name(extra)
  }) == []
}

test "a point inside a number is part of the name" {
  expect key("Km 1.5") != key("Km 15") and key("Km. 1.5.") == key("km 1.5")
}

test "a letter is the same in its wide, narrow and decorative forms" {
  expect codes_where(letter => key(unicode.nfkc("{letter}")) != key("{letter}")) == []
}

test "a letter is the same in either case" {
  expect codes_where(letter => {
    (unicode.is_upper(letter) or unicode.is_lower(letter))
      and [unicode.upper("{letter}"), unicode.lower("{letter}")].any(
        other => key(other) != key("{letter}")
      )
  }) == []
}

test "a letter is the same whether it's sent whole or in parts" {
  expect codes_where(letter => key(unicode.nfd("{letter}")) != key("{letter}")) == []
}

// The exception is the Greek iota that's written under a vowel, since its capital is a whole
// letter.
test "no accent makes a new name" {
  expect codes_where(accent => '\u{300}' <= accent <= '\u{36f}' and key("Te{accent}al") != "teal")
    == ["0345"]
}

// Unicode lists these as letters, but they're forms of Arabic's optional vowel marks, which are
// ignored like any accent.
const arabic_accents: List<Text> = [
  "fc5e", "fc5f", "fc60", "fc61", "fc62", "fc63", "fcf2", "fcf3", "fcf4", "fe70", "fe71", "fe72",
  "fe74", "fe76", "fe77", "fe78", "fe79", "fe7a", "fe7b", "fe7c", "fe7d", "fe7e", "fe7f",
]

test "no letter or digit is dropped" {
  expect codes_where(
    letter => unicode.category(letter).label is "Lu" | "Ll" | "Lo" | "Nd"
      and not unicode.is_default_ignorable(letter)
      and key("{letter}").is_empty()
  ) == arabic_accents
}

test "names that differ in a letter, a digit or a vowel sign stay apart" {
  (one, other) =
    each(("Teal", "Tael"), ("Coot", "Cot"), ("Post 1", "Post 2"), ("मोर", "मार"), ("カモ", "ガモ"))
  expect key(one) != key(other)
}

type Spelling = plain | capital | accented | after_space | after_hyphen | after_apostrophe | pasted

test "any mix of spellings gives the name's plain letters" (drawn: List<(u8, Spelling)>) {
  var plain = "", typed = ""
  for (number, spelling) in drawn {
    letter = "{Char('a' + number % 26)}"
    plain.add(letter)
    typed.add(match spelling {
      :plain => letter
      :capital => letter.upper_ascii()
      :accented => unicode.nfc("{letter}\u{301}")
      :after_space => " {letter}"
      :after_hyphen => "-{letter}"
      :after_apostrophe => "’{letter}"
      :pasted => "\u{feff}{letter}\u{a0}"
    })
  }

  expect key(typed) == plain
}
