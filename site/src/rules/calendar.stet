// Months, and runs of months. A résumé is never more exact than a month, so nothing here has days.
import unicode

pub const first_year = 1950
pub const last_year = 2099

// The last month of a span that's still going on. It's later than any month that can be typed.
pub const open_end = (last_year + 1 - first_year) * 12

// Months are numbered from 0, which is January of `first_year`.
pub type Month = Int where 0 <= it <= open_end

const month_names: List<Text> = [
  "January", "February", "March", "April", "May", "June",
  "July", "August", "September", "October", "November", "December",
]

// `number` is 1 for January. The answer is none outside the calendar.
pub fn month_of(year: Int, number: Int) -> Month? {
  claim match result {
    some(month) => year_of(month) == year and month % 12 + 1 == number and month != open_end
    none => year < 1950 or year > 2099 or number < 1 or number > 12
  }

  if not (first_year <= year <= last_year and 1 <= number <= 12) { return none }
  (year - first_year) * 12 + number - 1
}

pub fn year_of(month: Month) -> Int { first_year + month / 12 }

// The month that a reader takes "Mar 2019" or "Present" to mean.
spec fn month_meant(text: [u8]) -> Int? {
  if text == "Present" { return open_end }
  (name, year) = text.cut(' ')
  names: [Str] = [
    "Jan", "Feb", "Mar", "Apr", "May", "Jun", "Jul", "Aug", "Sep", "Oct", "Nov", "Dec",
  ]
  (try parsed_int(try year) - 1950) * 12 + try names.find_where(it => it.bytes == name)
}

// Writes a month as in "Mar 2019".
pub fn month_text(month: Month) -> Text {
  claim month_meant(result) == Int(month)
  claim (result == "Present") == (month == open_end)

  // So the dash between two months can't be part of either.
  claim every byte in result.bytes { byte < 128 }

  if month == open_end { return "Present" }
  "{month_names[month % 12].first_bytes(3)} {year_of(month)}"
}

// Reads "Mar 2019", "march 2019", "3/2019", "2019-03" or "present". A year by itself is refused,
// since guessing its month could add experience that nobody had.
pub fn read_month(typed: Str) -> Month? {
  var text = unicode.lower(unicode.trim(typed))
  for mark in ["/", "-", ".", ","] { text = text.replace(mark, " ") }

  match text.words().list() {
    ["present" | "now" | "today"] => open_end
    [year, name] if year.size == 4 and year.parse_digits(10) is some(number) =>
      month_of(number, try month_number(name))
    [name, year] => month_of(try year.parse_digits(10), try month_number(name))
    else => none
  }
}

fn month_number(word: Str) -> Int? {
  if word.parse_digits(10) is some(number) { return number }
  if word.size < 3 { return none }
  (try month_names.find_where(name => name.lower_ascii().starts_with(word))) + 1
}

// A span includes both its first month and its last.
pub data Span { first: Month, last: Month } where first <= last and first < open_end

pub fn Span.has(self, month: Int) -> Bool { @first <= month <= @last }
pub fn Span.contains(self, other: Span) -> Bool { @first <= other.first and other.last <= @last }
pub fn Span.is_ongoing(self) -> Bool { @last == open_end }
pub fn Span.months(self) -> Int { @last - @first + 1 }

// Most other claims are worded with these, so a slip in one would be in the claims too.
pub proof fn a_span_is_its_months(span: Span, other: Span) {
  claim span.has(span.first) and span.has(span.last)
  claim not span.has(span.first - 1) and not span.has(span.last + 1)
  claim every month: Month { span.has(month) == (0 <= month - span.first < span.months()) }
  claim span.contains(other) == every month in other.first..=other.last { span.has(month) }
}

// The months that are in both spans.
pub fn Span.overlap(self, other: Span) -> Span? {
  claim every month: Month {
    (result is some(both) and both.has(month)) == (@has(month) and other.has(month))
  }

  (first, last) = (max(@first, other.first), min(@last, other.last))
  if first > last { return none }
  Span { first, last }
}

// From January of the first year to December of the last.
pub fn Span.whole_years(self) -> Span {
  claim result.contains(self)
  claim every month: Month {
    result.has(month) == (year_of(@first) <= year_of(month) <= year_of(@last))
  }

  Span { first: @first / 12 * 12, last: min(@last / 12 * 12 + 11, open_end) }
}

pub fn Span.text(self) -> Text {
  // A reader gets back the very months that it has. A single date stands for both ends.
  claim month_meant(ends_of(result).0) == Int(@first)
  claim month_meant(ends_of(result).1) == Int(@last)

  if @first == @last { month_text(@first) } else { "{month_text(@first)} – {month_text(@last)}" }
}

// What's written on each side of the dash, or the whole text twice if it has none.
spec fn ends_of(text: [u8]) -> ([u8], [u8]) {
  (from, to) = text.cut_bytes(" – ")
  (from, to else from)
}

pub fn Span.years_text(self) -> Text {
  claim parsed_int(ends_of(result).0) == year_of(@first)
  claim if @is_ongoing() {
    ends_of(result).1 == "Present"
  } else {
    parsed_int(ends_of(result).1) == year_of(@last)
  }

  (from, to) = (year_of(@first), year_of(@last))
  if @is_ongoing() { "{from} – Present" } else if from == to { "{from}" } else { "{from} – {to}" }
}

// The months that a reader takes "2 yr 11 mo", "2 yr" or "11 mo" to mean.
pub spec fn months_meant(text: [u8]) -> Int? {
  (number, after) = text.cut(' ')
  (amount, unit) = (try parsed_int(number), try after)
  if unit == "mo" { return amount }
  if unit == "yr" { return amount * 12 }
  (more, last_unit) = (try unit.strip_prefix("yr ")).cut(' ')
  if last_unit != some("mo".bytes) { return none }
  amount * 12 + try parsed_int(more)
}

// Writes a number of months as in "2 yr 11 mo".
pub fn length_text(months: Int) -> Text {
  // What's written is the length itself, and is rounded neither up nor down.
  claim months_meant(result) == months

  match (months / 12, months % 12) {
    (0, rest) => "{rest} mo"
    (years, 0) => "{years} yr"
    (years, rest) => "{years} yr {rest} mo"
  }
}
