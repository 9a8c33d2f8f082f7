// A posting as it's typed into its form.
import unicode
import ./calendar { length_text }
import ./entry_form { Problem }
import ./posting { Length, Posting, Requirement }

pub data RequirementForm { skills: List<Text> = [], length: Text = "" }
pub data PostingForm { title: Text, requirements: List<RequirementForm> }

pub fn form_for(posting: Posting) -> PostingForm {
  rows = posting.requirements.map(row_for)
  PostingForm {
    title: posting.title,
    requirements: if rows.is_empty() { [RequirementForm {}] } else { rows },
  }
}

pub fn row_for(wanted: Requirement) -> RequirementForm {
  RequirementForm { skills: wanted.skills, length: length_text(wanted.months) }
}

pub fn RequirementForm.is_blank(self) -> Bool { @skills.is_empty() and @length.is_blank() }

// Returns the posting with what the form says in place of its title and its requirements.
pub fn PostingForm.read(self, posting: Posting) -> Posting {
  // Each row that's filled in becomes one requirement, with its own skills and length.
  spec filled = @requirements.filter(row => not row.is_blank())
  claim if succeeds {
    result.requirements.size == filled.size and every at, wanted in result.requirements {
      wanted.skills == filled[at].skills and read_length(filled[at].length) == wanted.months
    }
  }

  // Editing a posting's requirements leaves the terms on which they're judged.
  claim if succeeds {
    result.basis == posting.basis and result.counts_unpaid == posting.counts_unpaid
  }

  title = unicode.trim(@title)
  if title.is_empty() {
    fail Problem { field: "title", message: "Give the posting a title." }
  }

  var requirements = List<Requirement>()
  for index, row in @requirements {
    if row.is_blank() { continue }
    months = read_length(row.length) else fail Problem {
      field: "length-{index}",
      message: "Write how long it asks for, such as 3 years or 18 months.",
    }

    requirements.push(Requirement { skills: row.skills, months })
  }

  Posting { ..posting, title, requirements }
}

// Reads "3+ years", "18 months", "2 yr 6 mo" or "2.5". A number by itself is years.
pub fn read_length(typed: Str) -> Length? { length_in(typed.replace("+", " ").words().list()) }

fn length_in(words: [Str]) -> Length? {
  // No way of writing a length asks for less than it says. Each number can add part of a month.
  claim if result is some(months) {
    hundredths_in(words) is some(asked)
      and asked <= months * 100 < asked + if words.size == 4 { 200 } else { 100 }
  }

  match words {
    [years] => months_in(years, "years")
    [amount, unit] => months_in(amount, unit)
    [years, first_unit, months, second_unit] =>
      Length.of(try months_in(years, first_unit) + try months_in(months, second_unit))
    else => none
  }
}

spec fn hundredths_in(words: [Str]) -> Int? {
  match words.size {
    1 => hundredths_asked(words[0], "years")
    2 => hundredths_asked(words[0], words[1])
    4 => try hundredths_asked(words[0], words[1]) + try hundredths_asked(words[2], words[3])
    else => none
  }
}

type Amount = Decimal(2)

fn months_in(amount: Str, unit: Str) -> Length? { Length.of(try count_months(amount, unit)) }

// What a number and its unit come to exactly, in hundredths of a month.
spec fn hundredths_asked(amount: Str, unit: Str) -> Int? {
  hundredths = (try Amount.read(amount)).units
  match unit.lower_ascii() {
    "year" | "years" | "yr" | "yrs" => hundredths * 12
    "month" | "months" | "mo" | "mos" => hundredths
    else => none
  }
}

// Part of a month makes the requirement a month longer, since rounding it down would ease it.
pub fn count_months(amount: Str, unit: Str) -> Int? {
  // It's the fewest whole months that are at least what was asked for.
  claim if result is some(months) {
    hundredths_asked(amount, unit) is some(asked) and (months - 1) * 100 < asked <= months * 100
  }

  // A number with at most two decimals and a known unit is only refused if it's too large to count.
  claim if hundredths_asked(amount, unit) is some(asked) and 0 <= asked <= Int.max_value() {
    result is not none
  }

  hundredths = (try Amount.read(amount)).units
  (try hundredths.checked_mul(try unit_months(unit.lower_ascii()))).ceil_div(100)
}

pub table unit_months(unit: Str) -> Int? {
  "year" or "years" or "yr" or "yrs"   => 12
  "month" or "months" or "mo" or "mos" => 1
  else                                 => none
}
