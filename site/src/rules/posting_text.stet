// Picks requirements out of the English text of a posting. These are only suggestions, which the
// person checks in the form. A skill that she lacks is kept, so that it shows as falling short.
import unicode
import ./posting { Length, Requirement }
import ./posting_form { months_in }

const number_words = "one two three four five six seven eight nine ten".words().list()

// Words that stand around a skill's name without being part of it.
const filler = """
  a an the of in with using on as at least minimum min over more than plus you you'll your we have has must
  should need needs require requires required preferred experience experienced professional relevant
  commercial industry hands-on proven solid strong work working prior previous total overall is are
  for such like either including ideally preferably
  """.words()
  .list()

pub fn find_requirements(text: Str, known_skills: [Text]) -> List<Requirement> {
  var found = List<Requirement>()
  for clause in text.replace("e.g.", "").replace(". ", "\n").replace(";", "\n").lines() {
    for wanted in requirements_in(words_of(clause), known_skills) {
      if not found.has(wanted) { found.push(wanted) }
    }
  }

  found
}

// A comma is a word of its own. Other marks are dropped, except inside names such as C++ and .NET.
fn words_of(clause: Str) -> List<Text> {
  var spaced = clause.replace(",", " , ").replace("and/or", "or")
  for mark in ["(", ")", ":", "•", "*", "\u{a0}", "’ ", "' ", "!"] {
    spaced = spaced.replace(mark, " ")
  }

  spaced.words()
    .list()
    .map(word => Text(word.strip_suffix(".") else word))
    .filter(word => word != "-")
}

// A length such as "3+ years", and where its words are.
data Mention { months: Length, start: Size, end: Size }

fn mentions_in(words: [Text]) -> List<Mention> {
  var found = List<Mention>()
  for at in 1..words.size {
    if words.get(at + 1) is some(next) and next is "ago" | "old" { continue }
    start = amount_start(words, at)
    if months_in(least_amount(words[start]), words[at]) is some(months) {
      found.push(Mention { months, start, end: at + 1 })
    }
  }

  found
}

// Steps back from a unit over the rest of "3 to 5", "3 or more", "3 +" or "three (3)".
fn amount_start(words: [Text], unit_at: Size) -> Size {
  require 1 <= unit_at <= words.size

  back = match words[..unit_at] {
    [.., _, "to" | "–", _] | [.., _, "or", "more"] => 3
    [.., _, "+"] => 2
    [.., spelled, _] if number_words.has(spelled.lower_ascii()) => 2
    else => 1
  }

  unit_at - back
}

// "3-5", "3+" and "three" all ask for at least 3.
fn least_amount(word: Str) -> Text {
  least = word.replace("–", "-").replace("+", "").cut('-').0.lower_ascii()
  if number_words.find(least) is some(index) { "{index + 1}" } else { least }
}

fn requirements_in(words: [Text], known_skills: [Text]) -> List<Requirement> {
  mentions = mentions_in(words)
  var found = List<Requirement>()
  for index, mention in mentions {
    next_start = max(mentions.get(index + 1)?.start else words.size, mention.end)
    var choices = choices_in(words[mention.end..next_start], known_skills)

    // The skill may come first, as in "Python (3+ years)".
    if choices.is_empty() and index == 0 {
      choices = choices_in(words[..mention.start], known_skills)
    }

    if choices.is_empty() { choices.push([]) }
    for skills in choices { found.push(Requirement { skills, months: mention.months }) }
  }

  found
}

// "SQL and Python or R" asks for two things, and either of two skills will do for the second.
fn choices_in(words: [Text], known_skills: [Text]) -> List<List<Text>> {
  split_at(words, ["and", "&"]).flat_map(part => {
    skills = split_at(part, [",", "or"]).flat_map(phrase => skills_in(phrase, known_skills))
    if part.has("or") and not skills.is_empty() { [skills] } else { skills.map(skill => [skill]) }
  })
}

fn split_at(words: [Text], separators: [Str]) -> List<List<Text>> {
  var parts: List<List<Text>> = [[]]
  for word in words {
    if separators.has(word) { parts.push([]) } else { parts[parts.size - 1].push(word) }
  }

  parts
}

// The known skills that a phrase names, or else the phrase itself.
fn skills_in(phrase: [Text], known_skills: [Text]) -> List<Text> {
  spaced = " {unicode.name_key(phrase.join(" "))} "
  named = known_skills.filter(skill => spaced.contains(" {unicode.name_key(skill)} "))
  if not named.is_empty() { return named }

  rest = phrase.filter(word => not filler.has(word.lower_ascii()))
  if rest.is_empty() { [] } else { [rest.join(" ")] }
}
