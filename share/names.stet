// Comparing the names that people type for species and posts.
import text_search
import unicode

// Names with the same key are the same name. Otherwise "Black-headed Gull" and "black headed gull"
// would be two species, and one flock would be counted under each.
pub fn key(name: Str) -> Text {
  var letters = List<Char>()
  for letter in rough_key(unicode.name_key(unicode.nfkc(name))).chars {
    if not is_also_ignored(letter) { letters.push(letter) }
  }

  var kept = ""
  for i, letter in letters {
    is_punctuation = unicode.category(letter).label.starts_with("P")
    if not is_punctuation or is_inside_number(letters, i) { kept.push_char(letter) }
  }

  kept
}

// The posts "Km 1.5" and "Km 15" are different places.
fn is_inside_number(letters: [Char], i: Size) -> Bool {
  0 < i < letters.size - 1 and letters[i - 1].is_digit() and letters[i + 1].is_digit()
}

// The spaces, dashes, apostrophes and invisible characters that `rough_key` leaves in.
fn is_also_ignored(letter: Char) -> Bool {
  unicode.category(letter).label is "Zs" | "Zl" | "Zp" | "Cc" | "Pd"
    or unicode.is_default_ignorable(letter)
    or letter is '`' | '‛' | '⁓'
}

// This ignores less than `key`, and spares the page from downloading Unicode's tables. The saved
// types' limits use it, so if it ignored any more, saved rows might no longer be readable.
pub fn rough_key(name: Str) -> Text {
  var kept = ""
  for letter in text_search.fold(name).chars {
    if not is_ignored(letter) { kept.push_char(letter) }
  }

  kept
}

// These include the curly, long and invisible forms that phones and pasted text bring.
table is_ignored(letter: Char) -> Bool {
  '\u{0}'..=' ' or '\u{a0}' or '\u{2000}'..='\u{200f}' or '\u{202f}' or '\u{3000}' => true
  '-' or '\u{ad}' or '\u{2010}'..='\u{2015}' => true
  '\'' or '‘' or '’'                         => true
  else                                       => false
}

// The saved types ask only this, so that a name that an earlier release accepted can still be read.
pub fn is_loosely_valid(name: Str, max_letters: Int) -> Bool {
  name.char_count() <= max_letters and not rough_key(name).is_empty()
}

// The server asks this too of each new name. A ligature can stand for many letters, and each one
// costs time whenever the results are read.
pub fn is_strictly_valid(name: Str, max_letters: Int) -> Bool {
  1 <= key(name).char_count() <= max_letters
}

expect key("Black-headed Gull") == key(" black headed\u{a0}gull ")
expect key("Rüppell’s Warbler") == key("ruppells warbler")
expect key("Great Tit") != key("Great Tern")

expect not is_loosely_valid(" - ", 10)
  and is_loosely_valid("Tūī", 3)
  and not is_loosely_valid("Wren", 3)
