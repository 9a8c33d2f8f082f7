// Finds the lengths of time among a posting's words.
import unicode
import ./posting_form { count_months, unit_months }
import ./posting_words { marks, spelled_number }

// A length such as "3+ years", and where its words are. It may be 0, as in "0-2 years".
pub data Mention { months: Int, start: Size, end: Size }

pub fn mentions_in(words: [Text]) -> List<Mention> {
  // Marks are passed over, since a length may have some inside it, as "three (3) years" does.
  places = List.filled_by(words.size, at => at).filter(at => not marks.has(words[at]))
  plain = places.map(at => words[at].lower_ascii())
  var found = List<Mention>()
  for at in 1..plain.size {
    if plain.get(at + 1) is some(next) and next is "ago" | "old" { continue }
    start = range_start(words, places[amount_start(plain, at)])
    months = count_months(least_amount(words[start]), plain[at]) else continue
    last = if plain[at + 1..] is ["or", "more", ..] { at + 2 } else { at }
    mention = Mention { months, start, end: places[last] + 1 }
    if edit found.last() is some(previous) and are_one_length(words, previous, mention) {
      previous.months += mention.months
      previous.end = mention.end
    } else {
      found.push(mention)
    }
  }

  found
}

// Whether a line has a unit with no letter on either side, as "5yrs" does and "monthly" doesn't.
pub fn has_unit(line: Str) -> Bool {
  unicode
    .split_where(line, c => not unicode.is_letter(c))
    .any(letters => unit_months(letters.lower_ascii()) is not none)
}

// True of "2 years and 6 months", but not of "2 years (24 months)".
fn are_one_length(words: [Text], first: Mention, second: Mention) -> Bool {
  unit_months(words[first.end - 1].lower_ascii()) == 12
    and words[first.end..second.start] is [] | ["and"]
    and words[second.start..second.end].any(word => unit_months(word.lower_ascii()) == 1)
}

// Steps back from a unit over the rest of "3 to 5", "3 or more", "3 +" or "three (3)".
fn amount_start(words: [Text], unit_at: Size) -> Size {
  require 1 <= unit_at <= words.size

  back = match words[..unit_at] {
    [.., _, "to", _] | [.., _, "or", "more"] => 3
    [.., _, "+"] => 2
    [.., spelled, digits]
      if spelled_number(spelled) is not none and least_amount(spelled) == least_amount(digits) => 2
    else => 1
  }

  unit_at - back
}

// Steps back from the upper end of "3 - 5" or "between 3 and 5". "Java 8 - 3" isn't a range.
fn range_start(words: [Text], amount_at: Size) -> Size {
  is_range = match words[..=amount_at] {
    [.., low, "-", high] => is_less(low, high)
    [.., first, low, "and", high] => first.lower_ascii() == "between" and is_less(low, high)
    else => false
  }

  if is_range { amount_at - 2 } else { amount_at }
}

fn is_less(low: Str, high: Str) -> Bool {
  least_amount(low).to_float() is some(from)
    and least_amount(high).to_float() is some(to)
    and from < to
}

// "3-5", "3+" and "three" all ask for at least 3.
fn least_amount(word: Str) -> Text {
  // A hyphen may be within a number, as in "twenty-four", but a long dash never is.
  low = word.replace("—", "–").cut_text("–").0
  least = low.replace("+", "").cut('-').0
  if (spelled_number(low) else spelled_number(least)) is some(number) { "{number}" } else { least }
}
