// A posting as it's typed into its form.
import unicode
import ./calendar { length_text }
import ./posting { Length, Posting, Requirement }
import ./problem { Problem }
import ./units { count_months, hundredths_asked }

pub data RequirementForm { skills: List<Text> = [], length: Text = "" }
pub data PostingForm { title: Text, requirements: List<RequirementForm> }

pub fn form_for(posting: Posting) -> PostingForm {
  rows = posting.requirements.map(row_for)
  PostingForm {
    title: posting.title,
    requirements: if rows.is_empty() { [RequirementForm {}] } else { rows },
  }
}

pub fn row_for(wanted: Requirement) -> RequirementForm {
  RequirementForm { skills: wanted.skills, length: length_text(wanted.months) }
}

pub fn RequirementForm.is_blank(self) -> Bool { @skills.is_empty() and @length.is_blank() }

// Returns the posting with what the form says in place of its title and its requirements.
pub fn PostingForm.read(self, posting: Posting) -> Posting {
  // Each row that's filled in becomes one requirement, with its own skills and length.
  spec filled = @requirements.filter(row => not row.is_blank())
  claim if succeeds {
    result.requirements.size == filled.size and every at, wanted in result.requirements {
      wanted.skills == filled[at].skills and read_length(filled[at].length) == wanted.months
    }
  }

  // Editing a posting's requirements leaves the terms on which they're judged.
  claim if succeeds {
    result.basis == posting.basis and result.counts_unpaid == posting.counts_unpaid
  }

  title = unicode.trim(@title)
  if title.is_empty() {
    fail Problem { field: :title, message: "Give the posting a title." }
  }

  var requirements = List<Requirement>()
  for index, row in @requirements {
    if row.is_blank() { continue }
    months = read_length(row.length) else fail Problem {
      field: :length(index),
      message: "Write how long it asks for, such as 3 years or 18 months.",
    }

    requirements.push(Requirement { skills: row.skills, months })
  }

  Posting { ..posting, title, requirements }
}

// Reads "3+ years", "18 months", "2 yr 6 mo" or "2.5". A number by itself is years.
pub fn read_length(typed: Str) -> Length? { length_in(typed.replace("+", " ").words().list()) }

fn length_in(words: [Str]) -> Length? {
  // No way of writing a length asks for less than it says. Each number can add part of a month.
  claim if result is some(months) {
    total_asked(words) is some(asked)
      and asked <= months * 100 < asked + if words.size == 4 { 200 } else { 100 }
  }

  match words {
    [years] => months_in(years, "years")
    [amount, unit] => months_in(amount, unit)
    [years, first_unit, months, second_unit] =>
      Length.of(try months_in(years, first_unit) + try months_in(months, second_unit))
    else => none
  }
}

// What a typed length comes to exactly, in hundredths of a month.
spec fn total_asked(words: [Str]) -> Int? {
  match words.size {
    1 => hundredths_asked(words[0], "years")
    2 => hundredths_asked(words[0], words[1])
    4 => try hundredths_asked(words[0], words[1]) + try hundredths_asked(words[2], words[3])
    else => none
  }
}

fn months_in(amount: Str, unit: Str) -> Length? { Length.of(try count_months(amount, unit)) }
