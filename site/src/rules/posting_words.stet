// Cuts a line of a posting into clauses, and those into words.
import unicode
import ./posting_numbers { dashes, spelled_number }
import ./posting_ranges { continues_range, split_at_range_dash }

// These show which words belong together, and are never part of a skill's name.
pub const marks: List<Text> = ["(", ")", ":", "-"]

// A clause ends with its line, at a semicolon, or at a full stop that ends a sentence.
pub fn clauses_in(line: Str) -> List<Text> {
  var clauses = List<Text>()
  for part in line.replace("e.g.", "").replace("\u{a0}", " ").split(';') {
    words = part.words().list()
    var start = 0
    for at, word in words {
      if not ends_sentence(word, words[at + 1..]) { continue }
      clauses.push(words[start..=at].join(" "))
      start = at + 1
    }
  }

  clauses
}

fn ends_sentence(word: Str, rest: [Str]) -> Bool {
  next = rest.first() else return true
  if word.lower_ascii() is not "yr." | "yrs." | "mo." | "mos." { return word.ends_with(".") }
  if continues_range(rest) { return false }

  // A number has no case, so it isn't in lower case.
  is_lower_case = next == unicode.lower(next) and next != unicode.upper(next)
  not is_lower_case
}

// A comma or one of `marks` is a word of its own, and a bullet counts as a comma. Other marks are
// dropped, except inside names such as C++ and .NET.
pub fn words_of(clause: Str) -> List<Text> {
  // A star that starts a word is a bullet, unless it may be one of a pair, as in "*SQL*".
  star = if clause.words().list().any(word => word.bytes[1..].has('*')) { " * " } else { " *" }
  var spaced = " {clause}"
  for comma in [star, ",", "•", "·", "●", "▪", "◦", " | "] { spaced = spaced.replace(comma, " , ") }
  for mark in ["(", ")", ":"] { spaced = spaced.replace(mark, " {mark} ") }
  for dash in dashes {
    spaced = spaced.replace(" {dash}", " - ").replace("{dash} ", " - ")
  }

  for mark in ["*", "’ ", "' ", "!"] { spaced = spaced.replace(mark, " ") }

  var words = List<Text>()
  for written in spaced.words().list().flat_map(split_at_range_dash) {
    word = usual_spelling(written.strip_suffix(".") else written)

    // "Twenty four" is one number, and so one word.
    if edit words.last() is some(last) and spelled_number("{last}-{word}") is not none {
      last.add("-{word}")
    } else if not word.is_empty() {
      words.push(word)
    }
  }

  words
}

// The words that join skills get one spelling here, so that they can be compared as they are.
fn usual_spelling(word: Str) -> Text {
  match word.lower_ascii() {
    "and" | "&" => "and"
    "or" | "and/or" => "or"
    else => word
  }
}
