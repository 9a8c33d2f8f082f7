// Picks requirements out of the English text of a posting. These are only suggestions, which the
// person checks in the form. A skill that she lacks is kept, so that it shows as falling short.
import unicode
import ./entry { without_repeats }
import ./posting { Length, Requirement }
import ./posting_lengths { Mention, has_unit, mentions_in, without_restated_numbers }
import ./posting_words { clauses_in, marks, spelled_number, words_of }

// Words that stand around a skill's name without being part of it.
const filler = """
  a an the of in with using on as at least minimum min over more than plus you you'll your we have has must
  should need needs require requires required preferred experience experienced professional relevant
  commercial industry hands-on proven solid strong work working prior previous total overall is are
  for such like either including ideally preferably between
  """.words()
  .list()

// Words that introduce a length, as in "Requirements: 3 years", and aren't a skill by themselves.
const headings = """
  requirement requirements qualification qualifications skills essential desirable desired nice to
  what about bring background expertise knowledge track record
  """.words()
  .list()

// Words that lead up to a length from something other than its skill.
const links =
  "with plus including have has need needs require requires looking seeking".words().list()

fn is_filler(word: Str) -> Bool { filler.has(word.lower_ascii()) }
fn is_separator(word: Str) -> Bool { word is "," | "and" | "or" }
fn is_link(word: Str) -> Bool { is_separator(word) or links.has(word.lower_ascii()) }

// A line that mentions time, and what was read from it, which may be nothing.
pub data Quote { line: Text, requirements: List<Requirement> }

pub data Findings { requirements: List<Requirement>, quotes: List<Quote> }

pub fn find_requirements(text: Str, known_skills: [Text]) -> Findings {
  // The form gets just the requirements that the quotes show.
  claim every wanted: Requirement {
    result.requirements.has(wanted) == any quote in result.quotes { quote.requirements.has(wanted) }
  }

  quotes = text.lines()
    .map(line => Quote { line, requirements: read_line(line, known_skills) })
    .filter(quote => not quote.requirements.is_empty() or has_unit(quote.line))
  Findings { requirements: without_repeats(quotes.flat_map(quote => quote.requirements)), quotes }
}

fn read_line(line: Str, known_skills: [Text]) -> List<Requirement> {
  clauses = clauses_in(line).map(clause => without_restated_numbers(words_of(clause)))
  without_repeats(clauses.flat_map(words => requirements_in(words, known_skills)))
}

// Each length takes the skills on one side of it, and no word goes to two lengths.
fn requirements_in(words: [Text], known_skills: [Text]) -> List<Requirement> {
  mentions = mentions_in(words)
  var found = List<Requirement>()
  is_regular = is_regular_list(words, mentions, known_skills)
  may_put_skills_first = is_regular or puts_skills_first(words, mentions, known_skills)

  // The words before this length that the last one left for it.
  var before: [Text] = words[..(mentions.first()?.start else 0)]
  for index, mention in mentions {
    after = words_after(words, mentions, index)
    var choices = List<List<Text>>()
    if may_put_skills_first and ends_an_item(before, after, known_skills, is_regular) {
      choices = choices_in(label_in(before, is_in_list: true), known_skills)
      before = after[item_end(after)..]
    } else if follows_its_skill(before, after, known_skills) {
      choices = choices_in(label_in(before, is_in_list: mentions.size > 1), known_skills)
      before = past_remark(after)
    } else {
      end = own_word_count(words, mentions, index, known_skills)
      choices = choices_in(after[..end], known_skills)

      // The first skill needs no mark before its length, as in "Python for 3 years".
      if choices.is_empty() and index == 0 { choices = choices_in(before, known_skills) }
      before = after[end..]
    }

    months = Length.of(mention.months) else continue
    if choices.is_empty() { choices.push([]) }
    for skills in choices { found.push(Requirement { skills, months }) }
  }

  found
}

// The words between a length and the next one.
fn words_after(words: [Text], mentions: [Mention], index: Size) -> [Text] {
  words[mentions[index].end..(mentions.get(index + 1)?.start else words.size)]
}

// True of "Python (3 years)" and "Python: 3 years", but not of "Backend: 3 years of Python".
fn follows_its_skill(before: [Text], after: [Text], known_skills: [Text]) -> Bool {
  opener_in(before) is not none
    and has_label(before, known_skills)
    and skills_in(rest_of_item(after), known_skills).is_empty()
}

// In "Python 3 years, SQL 5 years", only the second length shows that the skills come first. It has
// a skill just before it, or nothing after it.
fn puts_skills_first(words: [Text], mentions: [Mention], known_skills: [Text]) -> Bool {
  for index in 1..mentions.size {
    if ends_in_skill(words_after(words, mentions, index - 1), known_skills) { return true }
  }

  mentions.size > 1 and words_after(words, mentions, mentions.size - 1).all(word => marks.has(word))
}

// Whether every length follows a skill in the same way, as in "R with 1 year, SQL with 2 years".
fn is_regular_list(words: [Text], mentions: [Mention], known_skills: [Text]) -> Bool {
  [first, .., last] = mentions else return false
  opening = words[..first.start]
  for index in 1..mentions.size {
    before = words_after(words, mentions, index - 1)
    if link_in(before) != link_in(opening) or not has_label(before, known_skills) { return false }
  }

  has_label(opening, known_skills) and choices_in(words[last.end..], known_skills).is_empty()
}

// True of "Python for 3 years required", if nothing or another item comes next.
fn ends_an_item(before: [Text], after: [Text], known_skills: [Text], is_regular: Bool) -> Bool {
  // In "an analyst with 3 years of experience", the length isn't the analyst's.
  may_have_remark = is_regular or link_in(before) is none
  has_label(before, known_skills)
    and if may_have_remark {
      choices_in(after[..item_end(after)], known_skills).is_empty()
    } else {
      after.is_empty() or is_separator(after[0])
    }
}

fn ends_in_skill(before: [Text], known_skills: [Text]) -> Bool {
  link_in(before) is none and has_label(before, known_skills)
}

// The comma or word that sets a length apart from what's before it, as in "an analyst with over".
fn link_in(before: [Text]) -> Text? {
  last = try before.last_where(word => is_link(word) or not (is_filler(word) or marks.has(word)))
  if is_link(last) { last.lower_ascii() } else { none }
}

// Where the next item begins among the words after a length.
fn item_end(after: [Text]) -> Size {
  rest = past_experience(after)
  at = rest.find_where(word => is_separator(word) or word == "-") else return after.size
  after.size - rest.size + at
}

fn has_label(before: [Text], known_skills: [Text]) -> Bool {
  not choices_in(label_in(before, is_in_list: true), known_skills).is_empty()
}

// Where the bracket, colon or dash is, if these words end as "Python (" or "Python: at least" do.
fn opener_in(words: [Text]) -> Size? {
  at = try words.find_last_where(word => word != "-" and not is_filler(word))
  if words[at] is "(" | ":" { at } else { at + try words[at..].find("-") }
}

// The skills that come before a length, without any heading before them. In a list of
// lengths a comma starts a new item, unless it's within one such as "Python, R or Julia".
fn label_in(before: [Text], is_in_list: Bool) -> [Text] {
  last = before.find_last_where(word => not marks.has(word) and not is_filler(word)) else return []
  heading_end = end_of_last(before[..last], ":")
  item_start = max(end_of_last(before[..last], ","), heading_end)
  is_alone = is_in_list and not before[item_start..last].any(is_separator)
  before[(if is_alone { item_start } else { heading_end })..]
}

// Where the words after the last such mark begin, which is 0 if there's no such mark.
fn end_of_last(words: [Text], mark: Str) -> Size {
  if words.find_last_where(word => word == mark) is some(at) { at + 1 } else { 0 }
}

// The words after a length that are still about it.
fn rest_of_item(after: [Text]) -> [Text] {
  rest = past_experience(after)

  // In "Python: 3 years SQL: 5 years", the next item begins at once.
  ends_in_colon = opener_in(rest) is some(at) and rest[at] == ":"
  if ends_in_colon and not rest.has(",") and not is_filler(rest[0]) { return [] }
  rest[..(rest.find_where(word => is_separator(word) or marks.has(word)) else rest.size)]
}

// Skips a phrase such as "of relevant, hands-on experience", whose comma doesn't end an item.
fn past_experience(words: [Text]) -> [Text] {
  at = words.find_where(word => word.lower_ascii() == "experience") else return words
  is_phrase = words[0].lower_ascii() == "of"
    and words[..at].all(word => is_filler(word) or is_separator(word))
  if is_phrase { words[at + 1..] } else { words }
}

// Skips what's said after a length and its skill, as in "Python (3 years) with Django, and SQL".
fn past_remark(after: [Text]) -> [Text] {
  first = after.first_where(word => word != ")") else return after
  is_remark = first == "(" or is_filler(first)
  if is_remark and after.find_where(is_separator) is some(at) { after[at..] } else { after }
}

// How many of the words after a length go with it. In "3 years of SQL, Python (2 years)", the last
// of them go with the next length.
fn own_word_count(words: [Text], mentions: [Mention], index: Size, known_skills: [Text]) -> Size {
  after = words_after(words, mentions, index)
  next = mentions.get(index + 1) else return after.size
  opener = opener_in(after) else {
    // In "R 1 year (2 years preferred), SQL 3 years", the second length has no skill.
    remark = after[..item_end(after)]
    is_aside = remark.any(is_preference) and choices_in(remark, known_skills).is_empty()
    return if is_aside and ends_in_skill(after, known_skills) { remark.size } else { after.size }
  }

  after_next = words_after(words, mentions, index + 1)

  // In "3 years of Python or R (5 years preferred)", the second length only raises the first.
  is_raised = next.months > mentions[index].months
    and (after[opener..] + rest_of_item(after_next)).any(is_preference)
  if is_raised or not follows_its_skill(after, after_next, known_skills) { return after.size }

  // The strongest break wins, so that "SQL, Python or R" is cut at its comma.
  for divider in [",", ":", "and", "including", "or", "("] {
    if after[..opener].find_last_where(word => word.lower_ascii() == divider) is some(at) {
      return at
    }
  }

  after.size
}

fn is_preference(word: Str) -> Bool { word.lower_ascii() is "preferred" | "preferably" | "ideally" }

// "SQL and Python or R" asks for two things, and either of two skills will do for the second.
fn choices_in(words: [Text], known_skills: [Text]) -> List<List<Text>> {
  split_at(words.filter(word => not marks.has(word)), ["and"]).flat_map(part => {
    skills = split_at(part, [",", "or"]).flat_map(phrase => skills_in(phrase, known_skills))
    if part.has("or") and not skills.is_empty() { [skills] } else { skills.map(skill => [skill]) }
  })
}

fn split_at(words: [Text], separators: [Str]) -> List<List<Text>> {
  var parts: List<List<Text>> = [[]]
  for word in words {
    if separators.has(word) { parts.push([]) } else { parts[parts.size - 1].push(word) }
  }

  parts
}

// The known skills that a phrase names, or else the phrase itself.
fn skills_in(phrase: [Text], known_skills: [Text]) -> List<Text> {
  named = known_skills_in(phrase, known_skills)
  if not named.is_empty() { return named }

  rest = phrase.filter(word => not is_filler(word))
  is_no_name =
    rest.all(word => headings.has(word.lower_ascii()) or spelled_number(word) is not none)
  if is_no_name { [] } else { [rest.join(" ")] }
}

// A longer name uses up its words first, so that "SQL Server" doesn't name SQL as well.
fn known_skills_in(phrase: [Text], known_skills: [Text]) -> List<Text> {
  var left = spaced_key(phrase.join(" "))
  var named = known_skills.filter(skill => left.contains(spaced_key(skill)))
  for skill in named.sorted_by(name => -name.size) {
    if not left.contains(spaced_key(skill)) { named.retain(other => other != skill) }
    left = left.replace(spaced_key(skill), " , ")
  }

  named
}

// With a space at each end, a name matches only whole words.
fn spaced_key(name: Str) -> Text { " {unicode.name_key(name)} " }
