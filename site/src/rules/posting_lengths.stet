// Finds the lengths of time among a posting's words.
import unicode
import ./units { count_months, unit_months }
import ./posting_numbers { is_less, lower_end, upper_end }
import ./posting_words { marks }

// A length such as "3+ years", and where its words are. It may be 0, as in "0-2 years".
pub data Mention { months: Int, start: Size, end: Size, has_upper_end: Bool }

// A range is one length, even if each of its ends has a unit.
pub fn mentions_in(words: [Text]) -> List<Mention> {
  var found = List<Mention>()
  for mention in lengths_in(words) {
    if edit found.last() is some(previous) and are_one_range(words, previous, mention) {
      previous.months = min(previous.months, mention.months)
      previous.end = mention.end
      previous.has_upper_end = true
    } else {
      start = if comes_after(words, mention.start, "from") {
        mention.start - 1
      } else {
        mention.start
      }

      found.push(Mention { ..mention, start })
    }
  }

  found
}

fn lengths_in(words: [Text]) -> List<Mention> {
  // Marks are passed over, since a length may have some inside it, as "(3) years" does.
  places = List.filled_by(words.size, at => at).filter(at => not marks.has(words[at]))
  plain = places.map(at => words[at].lower_ascii())
  var found = List<Mention>()

  // How many of the plain words are behind the last length.
  var used: Size = 0
  for at in 1..plain.size {
    if at <= used or plain.get(at + 1) is some(next) and next is "ago" | "old" { continue }
    start = range_start(words, places[used + amount_start(plain[used..at])])
    months = count_months(lower_end(words[start]), plain[at]) else continue
    used = at + 1 + match plain[at + 1..] {
      ["or", "more", ..] => 2
      ["to", "a", "year", ..] => 3
      else => 0
    }

    has_upper_end = words[start..places[at]].any(word => is_less(words[start], upper_end(word)))
    mention = Mention { months, start, end: places[used - 1] + 1, has_upper_end }
    if edit found.last() is some(previous) and are_one_length(words, previous, mention) {
      previous.months += mention.months
      previous.end = mention.end
    } else {
      found.push(mention)
    }
  }

  found
}

// Leaves out the brackets in "three (3)" and "three to five (3-5)", which only say it again.
pub fn without_restated_numbers(words: [Text]) -> List<Text> {
  var kept = List<Text>()
  for word in words {
    kept.push(word)
    if kept is [.., _, "(", number, ")"] and restates(number, kept[..kept.size - 3]) {
      kept.truncate(kept.size - 3)
    }
  }

  kept
}

// One of the two is in words, so "Vue 3 (3-5) years" keeps its name.
fn restates(number: Str, before: [Text]) -> Bool {
  last = before[before.size - 1]
  [last, upper_end(last), before[amount_start(before)]].any(said => {
    lower_end(said) == lower_end(number) and has_digit(said) != has_digit(number)
  })
}

fn has_digit(word: Str) -> Bool { word.bytes.any(byte => byte.is_digit()) }

// Whether a line has a unit with no letter on either side, as "5yrs" does and "monthly" doesn't.
pub fn has_unit(line: Str) -> Bool {
  unicode
    .split_where(line, c => not unicode.is_letter(c))
    .any(letters => unit_months(letters.lower_ascii()) is not none)
}

// True of "2 years and 6 months", but not of "2 years (24 months)".
fn are_one_length(words: [Text], first: Mention, second: Mention) -> Bool {
  unit_months(words[first.end - 1].lower_ascii()) == 12
    and words[first.end..second.start] is [] | ["and"]
    and words[second.start..second.end].any(word => unit_months(word.lower_ascii()) == 1)
    and not are_one_range(words, first, second)
}

// True of "6 months to 1 year" and "3 years - 5 years", but not of "5 years - 3 years of SQL".
fn are_one_range(words: [Text], first: Mention, second: Mention) -> Bool {
  rises = first.months < second.months and not first.has_upper_end and not second.has_upper_end
  match words[first.end..second.start] {
    ["-"] => rises
    ["and"] => rises and comes_after(words, first.start, "between")
    [word] | [")", word] => word.lower_ascii() == "to"
    else => false
  }
}

fn comes_after(words: [Text], at: Size, word: Str) -> Bool {
  at > 0 and words[at - 1].lower_ascii() == word
}

// Steps back from the end over "3 to 5", "3 or more", "3 +" or "3".
fn amount_start(words: [Text]) -> Size {
  require not words.is_empty()

  back = match words[max(words.size - 3, 0)..].map(word => word.lower_ascii()) {
    [_, "to", _] | [_, "or", "more"] => 3
    [.., _, "+"] => 2
    else => 1
  }

  words.size - back
}

// Steps back from the upper end of "3 - 5" or "between 3 and 5". "Java 8 - 3" isn't a range.
fn range_start(words: [Text], amount_at: Size) -> Size {
  is_range = match words[..=amount_at] {
    [.., low, "-", high] => is_less(low, high)
    [.., first, low, "and", high] => first.lower_ascii() == "between" and is_less(low, high)
    else => false
  }

  if is_range { amount_at - 2 } else { amount_at }
}
