// Reads the skills that some of a posting's words name. A skill that she lacks is kept, so that it
// shows as falling short.
import unicode
import ./posting_numbers { spelled_number }
import ./posting_words { marks }

// Words that stand around a skill's name without being part of it.
const filler = """
  a an the of in with using on as at least minimum min over more than plus you you'll your we have has must
  should need needs require requires required preferred experience experienced professional relevant
  commercial industry hands-on proven solid strong work working prior previous total overall is are
  for such like either including ideally preferably between
  """.words()
  .list()

// Words that introduce a length, as in "Requirements: 3 years", and aren't a skill by themselves.
const headings = """
  requirement requirements qualification qualifications skills essential desirable desired nice to
  what about bring background expertise knowledge track record
  """.words()
  .list()

pub fn is_filler(word: Str) -> Bool { filler.has(word.lower_ascii()) }

// It knows the skills in the history, which count even if they're made of filler, as "Work" is.
pub type SkillReader { known: List<KnownSkill> }

data KnownSkill { name: Text, pattern: Text }

pub fn SkillReader.new(known_skills: [Text]) -> SkillReader {
  SkillReader { known: known_skills.map(name => KnownSkill { name, pattern: spaced_key(name) }) }
}

// "SQL and Python or R" asks for two things, and either of two skills will do for the second.
pub fn SkillReader.choices_in(self, words: [Text]) -> List<List<Text>> {
  split_at(words.filter(word => not marks.has(word)), ["and"]).flat_map(part => {
    skills = split_at(part, [",", "or"]).flat_map(phrase => @named_by(phrase))
    if part.has("or") and not skills.is_empty() { [skills] } else { skills.map(skill => [skill]) }
  })
}

pub fn SkillReader.finds_any_in(self, words: [Text]) -> Bool { not @choices_in(words).is_empty() }

fn split_at(words: [Text], separators: [Str]) -> List<List<Text>> {
  var parts: List<List<Text>> = [[]]
  for word in words {
    if separators.has(word) { parts.push([]) } else { parts[parts.size - 1].push(word) }
  }

  parts
}

// The known skills that a phrase names, or else the phrase itself.
fn SkillReader.named_by(self, phrase: [Text]) -> List<Text> {
  named = @known_in(phrase)
  if not named.is_empty() { return named }

  rest = phrase.filter(word => not is_filler(word))
  is_no_name =
    rest.all(word => headings.has(word.lower_ascii()) or spelled_number(word) is not none)
  if is_no_name { [] } else { [rest.join(" ")] }
}

// A longer name uses up its words first, so that "SQL Server" doesn't name SQL as well.
fn SkillReader.known_in(self, phrase: [Text]) -> List<Text> {
  var left = spaced_key(phrase.join(" "))
  var named = @known.filter(skill => left.contains(skill.pattern))
  for skill in named.sorted_by(it => -it.name.size) {
    if not left.contains(skill.pattern) { named.retain(other => other != skill) }
    left = left.replace(skill.pattern, " , ")
  }

  named.map(skill => skill.name)
}

// With a space at each end, a name matches only whole words.
fn spaced_key(name: Str) -> Text { " {unicode.name_key(name)} " }
