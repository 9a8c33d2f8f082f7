import ./calendar { length_text, open_end }
import ./entry { without_repeats }

const known: List<Text> = [
  "SQL", "Python", "R", "C++", "Machine learning", "SQL Server", "Learning", "Social work",
]

fn found_in(text: Str) -> List<Text> {
  find_requirements(text, known).requirements.map(wanted => "{wanted.months} {wanted.subject()}")
}

test "a range or a minimum asks for its lower end" {
  amount = each("3+", "3 +", "3-5", "3–5", "3 to 5", "3 or more", "At least three", "three (3)")
  expect found_in("- {amount} years of hands-on experience with sql.") == ["36 SQL"]
}

test "'or' offers a choice, and 'and' asks for each" {
  expect found_in("2 years of Python, R, or Julia") == ["24 Python or R or Julia"]
  expect found_in("18 months with C++, SQL and machine learning")
    == ["18 C++", "18 SQL", "18 Machine learning"]
}

test "a skill that the history lacks is kept" {
  expect found_in("2 years’ experience with Python and Kubernetes")
    == ["24 Python", "24 Kubernetes"]
  expect found_in("1 year of NoSQL") == ["12 NoSQL"]
}

test "each length takes the words that go with it" {
  expect found_in("5+ years of professional experience, including 1.5 years writing SQL queries")
    == ["60 Any experience", "18 SQL"]
  expect found_in("Python (4+ years); R: 2 yrs") == ["48 Python", "24 R"]
}

test "a skill with no length doesn't borrow one from a list" {
  expect found_in("Python (3 years), Excel, SQL (5 years)") == ["36 Python", "60 SQL"]
  expect found_in("Python: 3 years, SQL is a plus") == ["36 Python"]
  expect found_in("Python (0-2 years) and SQL (5 years)") == ["60 SQL"]
  expect found_in("Python (3 years) with Django, and SQL (5 years)") == ["36 Python", "60 SQL"]
}

test "skills that are named together share the length that follows them" {
  expect found_in("Python, SQL (3 years)") == ["36 Python", "36 SQL"]
  expect found_in("SQL (1 year) | Python, R or Julia (3 years)")
    == ["12 SQL", "36 Python or R or Julia"]
  for text in ["R (1 year) Go and SQL (2 years)", "R: 1 year Go and SQL: 2 years"] {
    expect found_in(text) == ["12 R", "24 Go", "24 SQL"]
  }
}

test "a length that's followed by a skill of its own keeps it" {
  text = each(
    "Backend (3 years of Python)",
    "Analyst: 3 years of relevant, hands-on experience with Python",
    "Requirements: 3+ years' experience, preferably in Python",
    "Strong background (3+ years) in Python",
    "Python for 3 years",
  )

  expect found_in(text) == ["36 Python"]
}

test "a length that comes first leaves the next one its skill" {
  divider = each(",", ":", " and", " including")
  expect found_in("5 years of experience{divider} Python (2 years)")
    == ["60 Any experience", "24 Python"]
  expect found_in("3 years of Python or R (5 years preferred)")
    == ["36 Python or R", "60 Any experience"]
}

test "only years and then months, with nothing else between them, are added up" {
  expect found_in("SQL (2 years) and 6 months of R") == ["24 SQL", "6 R"]
  expect found_in("SQL: 2 years, 6 months of R") == ["24 SQL", "6 R"]
  expect found_in("SQL: 6 months and 2 years of R") == ["6 SQL", "24 R"]
  expect found_in("SQL: 2 years and 3 years of R") == ["24 SQL", "36 R"]
  expect found_in("SQL: 1 year 6 months and 3 months of R") == ["18 SQL", "3 R"]
  expect found_in("2 yrs. and 6 mos. of R, SQL (0 years 6 months)") == ["30 R", "6 SQL"]
}

test "a number in a skill's name doesn't start a range" {
  expect found_in("Java 8 - 3 years") == ["36 Java 8"]
  expect found_in("Python - 3 years") == ["36 Python"]
  expect found_in("2 years of Vue 3 and 5 years of SQL") == ["24 Vue 3", "60 SQL"]
}

test "a skill doesn't take the length of a longer one that has its name in it" {
  expect found_in("SQL Server (5 years), SQL (2 years)") == ["60 SQL Server", "24 SQL"]
  expect found_in("1 year of SQL on SQL Server") == ["12 SQL", "12 SQL Server"]
}

test "other numbers are passed over" {
  expect found_in("Founded 20 years ago. 25 days of leave. You know SQL.").is_empty()
}

type Word =
  | three
  | years
  | to
  | more
  | sql
  | comma
  | plus
  | open
  | close
  | colon
  | of
  | experience
  | dash
  | between
  | also
  | from
  | spelled
  | required
  | star

test "no order of words upsets it" (words: List<Word>, noise: Text) {
  spellings = [
    "3", "years", "to", "or more", "SQL", ",", "+", "(", ")", ":", "of", "experience", "-",
    "between", "and", "from", "three", "required", "*",
  ]
  text = words.map(word => Text(spellings[Int(word)])).join(" ")
  expect find_requirements(text, known).requirements.all(wanted => wanted.months == 36)
  _ = find_requirements("{noise} 3 years {noise}", known)
}

// The tests below write postings in the forms that README.md lists, and read them back.

// What's written, and the requirements that it stands for. Only some of these skills are known.
table Subject | written: Str       | asked: Str {
  sql         | "SQL"              | "SQL"
  python      | "Python"           | "Python"
  longer      | "SQL Server"       | "SQL Server"
  shorter     | "Learning"         | "Learning"
  ordinary    | "Social work"      | "Social work"
  symbols     | "C++"              | "C++"
  phrase      | "Machine Learning" | "Machine learning"
  unknown     | "Tableau"          | "Tableau"
  number      | "Business One"     | "Business One"
  slash       | "Python/R"         | "Python/R"
  either      | "R or Julia"       | "R or Julia"
  both        | "Go and SQL"       | "Go;SQL"
}

type Count = Int where 2 <= it <= 9

type Wording =
  | years
  | months
  | both
  | both_short
  | plus
  | at_least
  | or_more
  | hyphen
  | spaced
  | to
  | between

type Layout =
  | of_skill
  | bare
  | experience_with
  | brackets
  | colon
  | colon_experience
  | colon_remark
  | dash

data Item { subject: Subject, count: Count, wording: Wording, layout: Layout }

// The length as it's written, and the months that it asks for.
fn Item.length(self) -> (Text, Int) {
  match @wording {
    :years => ("{@count} years", @count * 12)
    :months => ("{@count} months", @count)
    :both => ("{@count} years and {@count + 1} months", @count * 12 + @count + 1)
    :both_short => ("{@count} yr 1 mo", @count * 12 + 1)
    :plus => ("{@count}+ yrs", @count * 12)
    :at_least => ("At least {@count} years", @count * 12)
    :or_more => ("{@count} years or more", @count * 12)
    :hyphen => ("{@count}-{@count + 2} years", @count * 12)
    :spaced => ("{@count} - {@count + 2} years", @count * 12)
    :between => ("Between {@count} and {@count + 2} years", @count * 12)
    :to => ("{@count} to {@count + 2} years", @count * 12)
  }
}

fn Item.text(self) -> Text {
  (skill, length) = (@subject.written, @length().0)
  match @layout {
    :of_skill => "{length} of {skill}"
    :bare => "{length} {skill}"
    :experience_with => "{length} of experience with {skill}"
    :brackets => "{skill} ({length})"
    :colon => "{skill}: {length}"
    :colon_experience => "{skill}: {length} of experience"
    :colon_remark => "{skill}: {length} (required)"
    // "One - 3 years" is a range, as README.md says of "Python 3 - 5 years".
    :dash if @subject == :number => "{skill}: {length}"
    :dash => "{skill} - {length}"
  }
}

fn asked_by(items: [Item]) -> List<Text> {
  without_repeats(items.flat_map(item => {
    item.subject.asked.split(';').list().map(subject => "{item.length().1} {subject}")
  }))
}

const openings: List<Text> = ["", "- ", "Requirements: ", "Our stack: "]
const separators: List<Text> = [", ", ", and ", " • ", "; ", ". ", "\n"]

test "each skill gets its own length, however the forms are mixed" (items: List<Item>) {
  for opening in openings {
    for separator in separators {
      text = opening + items.map(item => item.text()).join(separator)
      expect found_in(text) == asked_by(items)
      expect found_in("{text}.") == asked_by(items)
    }
  }
}

test "a list of skills that each come before their length needs no commas" (items: List<Item>) {
  listed = items.filter(item => item.layout is :brackets | :colon | :dash)
  for separator in [" and ", " or "] {
    expect found_in(listed.map(item => item.text()).join(separator)) == asked_by(listed)
  }

  for layout in [Layout.brackets, :colon] {
    alike = items.map(item => Item { ..item, layout })
    expect found_in(alike.map(item => item.text()).join(" ")) == asked_by(alike)
  }
}

test "a list in which every skill comes first needs no mark before its lengths" (
  items: List<Item>,
) {
  for joint in [" ", " for "] {
    for separator in separators + [" and "] {
      text = items.map(item => "{item.subject.written}{joint}{item.length().0}").join(separator)
      expect found_in(text) == asked_by(items)
    }
  }
}

table Remark    | written: Str {
  nothing       | ""
  required      | " required"
  preferred     | " preferred"
  minimum       | " Minimum"
  experience    | " experience"
  of_experience | " of experience"
  several       | " of experience required"
  in_brackets   | " (preferred)"
}

// What stands on each side of a length that follows its skill.
table Joint | before: Str | after: Str {
  space     | " "         | ""
  word      | " for "     | ""
  colon     | ": "        | ""
  brackets  | " ("        | ")"
}

test "where every skill comes first, each keeps its length, whatever remarks and bullets it has" (
  parts: List<(Item, Joint, Remark)>,
) {
  written = parts.map(((item, joint, remark)) => {
    "{item.subject.written}{joint.before}{item.length().0}{remark.written}{joint.after}"
  })

  expected = asked_by(parts.map(part => part.0))
  for separator in separators + [" and "] {
    for ending in ["", ",", "."] {
      expect found_in(written.join(separator) + ending) == expected
    }
  }

  for bullet in ["* ", "*", "• ", "- "] {
    expect found_in(written.map(item => "{bullet}{item}").join(" ")) == expected
  }
}

test "a dash between items gives no length to the words before it" {
  expect found_in("Analyst - 3 years of SQL - 5 years of experience - 1 year of R")
    == ["36 SQL", "60 Any experience", "12 R"]
  expect found_in("An analyst with 3 years, ideally in Python") == ["36 Python"]
}

test "a comma or 'with' can join each skill to its length, if every item has it" (
  first: Remark,
  second: Remark,
) {
  for joint in [", ", " with "] {
    expect found_in("Python{joint}3 years{first.written}, Go{joint}5 years{second.written}")
      == ["36 Python", "60 Go"]
  }
}

test "a length that's only preferred doesn't take the next item's skill" {
  aside = each(" (2 years preferred)", " required, 2 years preferred")
  expect found_in("R 1 year{aside}, SQL 5 years required")
    == ["12 R", "24 Any experience", "60 SQL"]
}

test "words that only lead up to a length aren't taken for a list's skills" {
  expect found_in("SQL (3 years), a degree, 2 years of experience, R (1 year)")
    == ["36 SQL", "24 Any experience", "12 R"]
  start = each("An analyst with", "Candidates must have at least", "Looking for")
  expect found_in("{start} 3 years of experience, ideally in Python, SQL (2 years)")
    == ["36 Python", "24 SQL"]
  expect found_in("{start} 3 years of experience, ideally in Python (5 years preferred)")
    == ["36 Python", "60 Any experience"]
}

test "stars for emphasis or a footnote aren't bullets" {
  text = each(
    "R (1 year), Go for *3 years*",
    "* **R**: 1 year * **Go**: **3 years**",
    "R* 1 year, Go* 3 years",
  )
  expect found_in(text) == ["12 R", "36 Go"]
  expect found_in("2 years of SQL *Server*") == ["24 SQL Server"]
}

test "a long list keeps each length with its skill" {
  text = List.filled_by(300, at => "Tool{at} ({at + 1} months)").join(", ")
  expect found_in(text) == List.filled_by(300, at => "{at + 1} Tool{at}")
}

test "an abbreviation reads the same with a full stop, if the sentence goes on" {
  unit = each("yr", "yrs", "mo", "mos", "Yrs", "MOS")
  space = each(" ", "  ", "\t", "\u{a0}")
  for rest in ["of SQL", "experience with Tableau", "or more in R", "required, SQL: 4 years"] {
    for start in ["3", "R (1 year), Python: 2+"] {
      expect found_in("{start} {unit}.{space}{rest}") == found_in("{start} {unit} {rest}")
    }
  }
}

test "any other full stop ends the sentence" {
  space = each(" ", "  ", "\t", "\u{a0}", "\n")
  for next in ["SQL is a plus", "Of course, SQL helps", "iOS helps", "4 months of SQL"] {
    expect found_in("Python: 2 yrs.{space}{next}") == ["24 Python"] + found_in(next)
  }

  for first in ["2 years", "2 years of demos"] {
    expect found_in("{first}.{space}with SQL") == found_in(first)
  }

  expect found_in("2 yrs.\nwith SQL") == ["24 Any experience"]
}

test "any length that the page writes can be pasted back" {
  for months in 1..=open_end {
    expect found_in("{length_text(months)} of SQL") == ["{months} SQL"]
  }
}

test "a range reads as its lower end alone does" {
  (low, high) =
    each(("3", "5"), ("9", "12"), ("1.5", "2"), ("two", "four"), ("3", "5+"), ("0", "2"))
  unit = each("years", "months")
  ranges = ["-", " - ", "- ", " -", "–", " – ", " to "].map(joint => "{low}{joint}{high}")
  for range in ranges + ["between {low} and {high}", "between {low}-{high}"] {
    expect found_in("{range} {unit} of SQL") == found_in("{low} {unit} of SQL")
    expect found_in("R: 1 year, Go ({range} {unit})") == found_in("R: 1 year, Go ({low} {unit})")
  }
}

fn capitalized(text: Str) -> Text {
  text.words().list().map(word => word.first_bytes(1).upper_ascii() + word[1..]).join(" ")
}

test "capitals change nothing but how a new skill is spelled" (items: List<Item>) {
  others = "2 or more years of R and/or Go, and 1 year of SQL; Founded 20 years ago"
  text = (items.map(item => item.text()) + [others]).join(", ")
  expected = found_in(text).map(wanted => wanted.lower_ascii())
  for changed in [text.upper_ascii(), text.lower_ascii(), capitalized(text)] {
    expect found_in(changed).map(wanted => wanted.lower_ascii()) == expected
  }
}

const small_numbers = """
  one two three four five six seven eight nine ten eleven twelve thirteen fourteen fifteen sixteen
  seventeen eighteen nineteen
  """.words()
  .list()

fn spelled(number: Int, joint: Str) -> Text {
  if number < 20 { return small_numbers[number - 1] }
  ten = ["Twenty", "Thirty", "Forty", "Fifty", "Sixty", "Seventy", "Eighty", "Ninety"][number / 10
    - 2]
  if number % 10 == 0 { ten } else { "{ten}{joint}{small_numbers[number % 10 - 1]}" }
}

test "a number under 100 reads the same in words as in digits" {
  joint = each(" ", "-")
  for number in 1..99 {
    (low, high) = (spelled(number, joint), spelled(number + 1, joint))
    for amount in [low, "{low}+", "{low} ({number})", "{low} to {high}", "{low} - {high}"] {
      expect found_in("{amount} months of SQL") == ["{number} SQL"]
      expect found_in("R (1 year), Tableau ({amount} months)") == ["12 R", "{number} Tableau"]
    }

    expect found_in("{high} months of SQL") == ["{number + 1} SQL"]
  }
}

type Numeral = digits | words | words_and_digits | digits_and_words

fn Numeral.write(self, number: Int) -> Text {
  match self {
    :digits => "{number}"
    :words => spelled(number, "-")
    :words_and_digits => "{spelled(number, "-")} ({number})"
    :digits_and_words => "{number} ({spelled(number, "-")})"
  }
}

// Ways to write a range or a minimum that starts at `count`, each with the months that it asks for.
fn ranges_from(count: Count, lower: Numeral, upper: Numeral) -> List<(Text, Int)> {
  (low, high) = (lower.write(count), upper.write(count + 2))
  var ranges: List<(Text, Int)> = [
    ("{low} or more years", count * 12), ("{low} years or more", count * 12),
    ("{low}+ years", count * 12), ("a minimum of {low} months", count),
  ]

  ends: List<(Text, Text, Int)> = [
    (low, "{high} years", count * 12),
    ("{low} years", "{high} years", count * 12),
    ("{low} yrs.", "{high} yrs", count * 12),
    ("{low} months", "{upper.write(1)} year", count),
    ("{lower.write(1)} year", "{upper.write(count + 18)} months", 12),
    ("{low} years 6 months", "{high} years and 3 months", count * 12 + 6),
  ]

  for (from, to, months) in ends {
    for (start, joint) in [
      ("", " to "), ("from ", " to "), ("", " - "), ("", "–"), ("between ", " and "),
    ] {
      ranges.push(("{start}{from}{joint}{to}", months))
    }
  }

  ranges
}

test "any range or minimum gives its skill its lower end, and asks for nothing else" (
  subject: Subject,
  count: Count,
  lower: Numeral,
  upper: Numeral,
) {
  skill = subject.written
  for (range, months) in ranges_from(count, lower, upper) {
    expected = subject.asked.split(';').list().map(asked => "{months} {asked}")
    for text in ["{range} of {skill}", "{skill}: {range}", "{skill} ({range})"] {
      expect (text, found_in(text)) == (text, expected)
    }

    expect found_in("{skill} for {range}, C 30 years required") == expected + ["360 C"]
    expect found_in("{range} of experience") == ["{months} Any experience"]
  }
}

test "a whole range can be restated in digits, or end at 'a year'" {
  amount = each("three to five (3-5)", "Three Or More (3+)")
  expect found_in("{amount} years of experience") == ["36 Any experience"]
  expect found_in("SQL: 6 months to a year") == ["6 SQL"]
}

test "a number before a length in brackets is part of a skill's name, unless it stands alone" {
  expect found_in("Business One (1 year)") == ["12 Business One"]
  expect found_in(each("At least three (3 years) of SQL", "SQL: three (3 years)")) == ["36 SQL"]
}

test "a dash or 'and' makes a range of two lengths only if they rise, and neither is one already" {
  expect found_in("R: 5 years - 3 years of SQL") == ["60 R", "36 SQL"]
  expect found_in("R: 3 years - 3 years of SQL") == ["36 R", "36 SQL"]
  expect found_in("R: 1 year - 3-5 years of SQL") == ["12 R", "36 SQL"]
  expect found_in("R (1 year) - 3 years of SQL") == ["12 R", "36 SQL"]
  for first in ["1-2 years -", "1 year to 2 years -", "between 1 and 2 years and"] {
    expect found_in("R: {first} 3 years of SQL") == ["12 R", "36 SQL"]
  }

  // This could be read either way, and README.md gives it as a limit.
  expect found_in("R: 3 years - 5 years of SQL") == ["36 SQL"]
}

test "a long dash reads as a hyphen does" (items: List<Item>) {
  others: List<Text> = ["Rust - 3 years", "Java 8 - 3 years", "Go (2 -4 years)", "Go (2- 4 years)"]
  text = (items.map(item => item.text()) + others).join("\n")
  for dash in ["–", "—"] { expect found_in(text.replace("-", dash)) == found_in(text) }
}

test "a bullet is no part of its item, with or without a space" (items: List<Item>) {
  for bullet in ["-", "–", "—", "*", "•", "·", "●", "▪", "◦"] {
    for space in ["", " "] {
      text = items.map(item => "{bullet}{space}{item.text()}").join("\n")
      expect found_in(text) == asked_by(items)
    }
  }
}

test "a line is quoted exactly as it was written" {
  lines: List<Text> = ["\t• 3  yrs.\u{a0}of SQL (e.g. joins); R ", "\u{feff}4 years of SQL"]
  quotes = find_requirements(lines.join(each("\n", "\r\n")), known).quotes
  expect quotes.map(quote => quote.line) == lines
  expect quotes[1].requirements.is_empty()
}

test "each quote has what its own line asks for, however the forms are mixed" (items: List<Item>) {
  lines = items.chunks(2).map(pair => (pair.map(item => item.text()).join(", "), asked_by(pair)))
  quotes = find_requirements(lines.map(line => line.0).join("\nPaid monthly\n"), known).quotes
  expect quotes.map(it => (it.line, it.requirements.map(one => "{one.months} {one.subject()}")))
    == lines
}
