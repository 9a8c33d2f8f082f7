// Finds the lengths of time among a posting's words.
import unicode
import ./posting_numbers { lower_end, upper_end }
import ./posting_ranges {
  amount_start, as_range, reaches_higher, rising_start, tail_size, with_from,
}
import ./posting_words { marks }
import ./units { count_months, unit_months }

// A length such as "3+ years", and where its words are. It may be 0, as in "0-2 years".
pub data WrittenLength { months: Int, start: Size, end: Size, is_range: Bool }

// Years and months are joined first, since either end of a range can have both.
pub fn lengths_in(words: [Text]) -> List<WrittenLength> {
  sums = joined(amounts_with_units(words), (first, second) => as_sum(words, first, second))
  joined(sums.map(length => with_from(words, length)), (low, high) => as_range(words, low, high))
}

// Puts one length in the place of each two neighbors that `join` makes one of.
fn joined(
  lengths: [WrittenLength],
  join: fn(WrittenLength, WrittenLength) -> WrittenLength?,
) -> List<WrittenLength> {
  var found = List<WrittenLength>()
  for length in lengths {
    if found.last() is some(previous) and join(previous, length) is some(both) {
      found[found.size - 1] = both
    } else {
      found.push(length)
    }
  }

  found
}

// Each unit that has an amount before it, as in "3 years", "three months" or "3 to 5 yrs".
fn amounts_with_units(words: [Text]) -> List<WrittenLength> {
  // Marks are passed over, since a length may have some inside it, as "(3) years" does.
  places = List.filled_by(words.size, at => at).filter(at => not marks.has(words[at]))
  plain = places.map(at => words[at].lower_ascii())
  var found = List<WrittenLength>()

  // How many of the plain words are behind the last length.
  var used: Size = 0
  for at, unit in plain {
    if at <= used or unit_months(unit) is none { continue }
    if plain.get(at + 1) is some(next) and next is "ago" | "old" { continue }
    start = rising_start(words, places[used + amount_start(plain[used..at])])
    months = count_months(lower_end(words[start]), unit) else continue
    used = at + 1 + tail_size(plain[at + 1..])
    is_range = reaches_higher(words[start..places[at]])
    found.push(WrittenLength { months, start, end: places[used - 1] + 1, is_range })
  }

  found
}

// Joins "2 years and 6 months", but not "2 years (24 months)" or "between 1 year and 18 months".
fn as_sum(words: [Text], first: WrittenLength, second: WrittenLength) -> WrittenLength? {
  is_sum = unit_months(words[first.end - 1].lower_ascii()) == 12
    and words[first.end..second.start] is [] | ["and"]
    and words[second.start..second.end].any(word => unit_months(word.lower_ascii()) == 1)
    and as_range(words, first, second) is none
  if not is_sum { return none }
  WrittenLength { ..first, months: first.months + second.months, end: second.end }
}

// Leaves out the brackets in "three (3)" and "three to five (3-5)", which only say it again.
pub fn without_restated_numbers(words: [Text]) -> List<Text> {
  var kept = List<Text>()
  for word in words {
    kept.push(word)
    if kept is [.., _, "(", number, ")"] and restates(number, kept[..kept.size - 3]) {
      kept.truncate(kept.size - 3)
    }
  }

  kept
}

// One of the two is in words, so "Vue 3 (3-5) years" keeps its name.
fn restates(number: Str, before: [Text]) -> Bool {
  last = before[before.size - 1]
  [last, upper_end(last), before[amount_start(before)]].any(said => {
    lower_end(said) == lower_end(number) and has_digit(said) != has_digit(number)
  })
}

fn has_digit(word: Str) -> Bool { word.bytes.any(byte => byte.is_digit()) }

// Whether a line has a unit with no letter on either side, as "5yrs" does and "monthly" doesn't.
pub fn has_unit(line: Str) -> Bool {
  unicode
    .split_where(line, c => not unicode.is_letter(c))
    .any(letters => unit_months(letters.lower_ascii()) is not none)
}
