// Picks requirements out of the English text of a posting. These are only suggestions, which the
// person checks in the form. Each line goes through these files in turn:
//
// - posting_words.stet cuts it into clauses, and those into words.
// - posting_lengths.stet finds the lengths of time in a clause, and posting_ranges.stet the ranges.
// - posting_layouts.stet decides which words go with each length.
// - posting_skills.stet reads the skills that those words name.
import ./entry { without_repeats }
import ./posting { Requirement }
import ./posting_layouts { requirements_in }
import ./posting_lengths { has_unit, without_restated_numbers }
import ./posting_skills { SkillReader }
import ./posting_words { clauses_in, words_of }

// A line that mentions time, and what was read from it, which may be nothing.
pub data Quote { line: Text, requirements: List<Requirement> }

pub data Findings { requirements: List<Requirement>, quotes: List<Quote> }

pub fn find_requirements(text: Str, known_skills: [Text]) -> Findings {
  // The form gets just the requirements that the quotes show.
  claim every wanted: Requirement {
    result.requirements.has(wanted) == any quote in result.quotes { quote.requirements.has(wanted) }
  }

  skills = SkillReader(known_skills)
  quotes = text.lines()
    .map(line => Quote { line, requirements: read_line(line, skills) })
    .filter(quote => not quote.requirements.is_empty() or has_unit(quote.line))
  Findings { requirements: without_repeats(quotes.flat_map(quote => quote.requirements)), quotes }
}

fn read_line(line: Str, skills: SkillReader) -> List<Requirement> {
  clauses = clauses_in(line).map(clause => without_restated_numbers(words_of(clause)))
  without_repeats(clauses.flat_map(words => requirements_in(words, skills)))
}
