// Every way in which a posting writes a range or a minimum. Each is one length, and asks for its
// lower end. A range takes one of three shapes:
//
// - one word, as in "3-5 years", which posting_numbers.stet reads as it does any number
// - two numbers with one unit, as in "3 to 5 years"
// - two lengths, as in "6 months to 1 year"
import ./posting_lengths { WrittenLength }
import ./posting_numbers { cut_at_dash, dashes, is_less, is_number, upper_end }
import ./units { unit_months }

// What joins the two ends, in either of the last two shapes.

// "To" always makes a range.
fn is_to(joint: Str) -> Bool { joint.lower_ascii() == "to" }

// A dash, or the "and" after "between", makes one only of ends that rise, which "Java 8 - 3" don't.
fn joins_if_rising(words: [Text], low_at: Size, joint: Str) -> Bool {
  joint == "-" or (joint == "and" and comes_after(words, low_at, "between"))
}

fn comes_after(words: [Text], at: Size, word: Str) -> Bool {
  at > 0 and words[at - 1].lower_ascii() == word
}

// Numbers that share a unit.

// Steps back from the end over "3 to 5", "3 or more", "3 +" or "3".
pub fn amount_start(words: [Text]) -> Size {
  require not words.is_empty()

  back = match words[max(words.size - 3, 0)..].map(word => word.lower_ascii()) {
    [_, joint, _] if is_to(joint) => 3
    [_, "or", "more"] => 3
    [.., _, "+"] => 2
    else => 1
  }

  words.size - back
}

// Steps further back, if that amount is the upper end of "3 - 5" or "between 3 and 5".
pub fn rising_start(words: [Text], amount_at: Size) -> Size {
  [.., low, joint, high] = words[..=amount_at] else return amount_at
  low_at = amount_at - 2
  if joins_if_rising(words, low_at, joint) and is_less(low, high) { low_at } else { amount_at }
}

// Whether the words from a lower end to its unit go on to a higher number.
pub fn reaches_higher(amount: [Text]) -> Bool {
  amount.any(word => is_less(amount[0], upper_end(word)))
}

// How many of the words after a unit belong to it, in "3 years or more" and "6 months to a year".
pub fn tail_size(after_unit: [Text]) -> Size {
  match after_unit {
    ["or", "more", ..] => 2
    ["to", "a", "year", ..] => 3
    else => 0
  }
}

// Two lengths, each with its unit.

// Joins "6 months to 1 year" or "3 years - 5 years", but not "5 years - 3 years of SQL".
pub fn as_range(words: [Text], low: WrittenLength, high: WrittenLength) -> WrittenLength? {
  if words[high.start].lower_ascii() == "from" { return none }
  rises = low.months < high.months and not low.is_range and not high.is_range
  is_range = match words[low.end..high.start] {
    [joint] if joins_if_rising(words, low.start, joint) => rises
    [joint] | [")", joint] => is_to(joint)
    else => false
  }

  if not is_range { return none }
  WrittenLength { months: min(low.months, high.months), start: low.start, end: high.end, is_range }
}

// A "from" before a length is part of it. It can open a range, and so never comes within one.
pub fn with_from(words: [Text], length: WrittenLength) -> WrittenLength {
  if not comes_after(words, length.start, "from") { return length }
  WrittenLength { ..length, start: length.start - 1 }
}

// A dash between two lengths has to come through the cutting of a line into clauses and words.

// Whether these words go on to an upper end, as they do after the first stop in "3 yrs. - 5 yrs.".
pub fn continues_range(after_unit: [Str]) -> Bool {
  after_unit is [dash, number, ..] and dashes.has(dash) and is_number(number)
}

// The middle of "6 months-1 year" is three words. Anything else stays one.
pub fn split_at_range_dash(written: Str) -> List<Text> {
  (unit, some(number)) = cut_at_dash(written) else return [written]
  is_unit = unit_months(unit.replace(".", "").lower_ascii()) is not none
  if is_unit and is_number(number) { [unit, "-", number] } else { [written] }
}
