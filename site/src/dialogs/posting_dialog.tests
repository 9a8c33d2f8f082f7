import random
import test_tabs { BrowserTab, css }
import /site/src/rules/samples { analyst, job }
import /site/src/steps { fill_in, open_with, paste_and_find, start_posting, stored, temping }

with test_tabs

test "a typed posting is checked, compared and deleted" {
  tab = open_with(temping)
  start_posting(tab)
  tab.type("Skills 1", "excel")
  tab.click("Save")
  expect tab.is_visible("Write how long it asks for, such as 3 years or 18 months.")
  tab.type("Length 1", "26 months")
  tab.click("Add a requirement")
  tab.type("Length 2", "5")
  tab.click("Add a requirement")
  fill_in(tab, [("Length 3", "1"), ("Skills 3", "Rust")])
  tab.click("Save")

  // Excel comes to 25.5 months, which mustn't pass for 26.
  expect tab.texts(css(".requirement header > :not(svg)"))
    == ["Excel", "1 mo short", "Any experience", "Met", "Rust", "1 yr short"]
  expect tab.texts(css(".prospect")) == ["No entry has a skill by this name."]
  tab.click("Edit posting")
  tab.click("Delete posting")
  expect tab.is_visible("Add a posting to see which of its requirements this draft supports.")
}

test "a pasted posting fills in the form, once" {
  tab = open_with(temping)
  start_posting(tab)
  paste_and_find(tab, "We're friendly.")
  expect tab.is_visible("Found nothing like “3 years of SQL”. You can type them in below.")
  tab.type("Text of the posting", "- 3+ years of SQL or Oracle\n- Excel (30 months)")
  for _ in 0..2 { tab.click("Find its requirements") }
  tab.click("Save")
  expect tab.texts(css(".requirement header > :not(svg)"))
    == ["SQL or Oracle", "Met", "Excel", "5 mo short"]
}

// What the analyst is shown once she has pasted and saved a posting, a line for each requirement.
fn verdicts_on(text: Str) -> List<Text> {
  tab = open_with([analyst])
  start_posting(tab)
  paste_and_find(tab, text)
  tab.click("Save")
  subjects = tab.texts(css(".requirement b"))
  (verdicts, credits) = (tab.texts(css(".requirement strong")), tab.texts(css(".credit")))
  List.filled_by(subjects.size, at => "{subjects[at]}: {verdicts[at]}, {credits[at]}")
}

test "a length in brackets or after a colon goes with the skill before it" {
  expect verdicts_on("Python (3+ years), SQL (5+ years), Tableau (1 year)") == [
    "Python: 2 yr short, 1 yr of the 3 yr asked for",
    "SQL: 1 yr short, 4 yr of the 5 yr asked for",
    "Tableau: 1 yr short, 0 mo of the 1 yr asked for",
  ]

  expect verdicts_on("Python: 3 years, SQL: 5 years") == [
    "Python: 2 yr short, 1 yr of the 3 yr asked for",
    "SQL: 1 yr short, 4 yr of the 5 yr asked for",
  ]
}

test "a word, a comma or a bullet in a list leaves each skill its own length" {
  text = each(
    "Python 3 years, SQL 5 years required",
    "Python 3 years, SQL 5 years preferred",
    "Python 3 years, SQL 5 years minimum",
    "Python 3 years, SQL 5 years of experience",
    "Python 3 years experience, SQL 5 years experience",
    "Python 3 years, SQL 5 years,",
    "* Python 3 years * SQL 5 years",
    "3 years of Python - 5 years of SQL",
  )

  expect verdicts_on(text) == [
    "Python: 2 yr short, 1 yr of the 3 yr asked for",
    "SQL: 1 yr short, 4 yr of the 5 yr asked for",
  ]
}

test "a heading's colon doesn't take a length from the skill after it" {
  expect verdicts_on("Requirements: 3 years of SQL, 2 years of Python")
    == ["SQL: Met, 4 yr of the 3 yr asked for", "Python: 1 yr short, 1 yr of the 2 yr asked for"]
}

test "the full stop in 'yrs.' doesn't end a sentence that goes on in lower case" {
  expect verdicts_on("3+ yrs. of Python") == ["Python: 2 yr short, 1 yr of the 3 yr asked for"]
  expect verdicts_on("Python: 2 yrs. SQL is a plus.")
    == ["Python: 1 yr short, 1 yr of the 2 yr asked for"]
}

test "years that are followed at once by months are one length" {
  expect verdicts_on(each("2 years and 6 months of Python", "2 years 6 months of Python"))
    == ["Python: 1 yr 6 mo short, 1 yr of the 2 yr 6 mo asked for"]
}

test "years of one skill and months of another are two lengths" {
  expect verdicts_on("2 years of SQL and 6 months of Python")
    == ["SQL: Met, 4 yr of the 2 yr asked for", "Python: Met, 1 yr of the 6 mo asked for"]
}

test "a range asks for its lower end" {
  expect verdicts_on(each("3 - 5 years of SQL", "between 3 and 5 years of SQL"))
    == ["SQL: Met, 4 yr of the 3 yr asked for"]
}

test "a range or a minimum is one requirement, with 'three (3)' or a unit at each end" {
  three_years = "SQL: Met, 4 yr of the 3 yr asked for"
  six_months = "SQL: Met, 4 yr of the 6 mo asked for"
  (text, verdict) = each(
    ("three (3) to five (5) years of SQL", three_years),
    ("between three (3) and five (5) years of SQL", three_years),
    ("three (3) - five (5) years of SQL", three_years),
    ("3 years - 5 years of SQL", three_years),
    ("SQL: 6 months to 1 year", six_months),
    ("SQL (6 months to 1 year)", six_months),
    ("three (3) or more years of experience", "Any experience: Met, 4 yr of the 3 yr asked for"),
  )

  expect verdicts_on(text) == [verdict]
}

test "'OR' in capitals offers a choice" {
  expect verdicts_on("3+ years of Python OR SQL")
    == ["Python or SQL: Met, 4 yr of the 3 yr asked for"]
}

// Someone with four years of these skills types a requirement for three, and stays in its field.
fn type_requirement(typed: Str, skills: List<Text>) -> BrowserTab {
  tab = open_with([job("Developer", "Jan 2020 to Dec 2023", skills: skills)])
  start_posting(tab)
  fill_in(tab, [("Length 1", "3"), ("Skills 1", typed)])
  tab
}

test "a posting that asks for Java isn't met by JavaScript" {
  tab = type_requirement("Java", ["JavaScript"])
  tab.press("enter")
  tab.click("Save")
  expect tab.texts(css(".requirement header > :not(svg)")) == ["Java", "3 yr short"]
}

const alike: List<Text> = ["JavaScript", "NoSQL", "SQL Server", "SQL", "Carpentry"]

test "a requirement has the skill that was typed, however the field is left" {
  typed = each("Java", "SQL", "R", "Server", "Carpentry")
  tab = type_requirement(typed, alike)
  tab.press(each("enter", "tab"))
  tab.click("Save")
  expect tab.texts(css(".requirement b")) == [typed]
}

test "a requirement's suggested skill can be picked" {
  tab = type_requirement("carp", alike)
  for key in ["down", "enter"] { tab.press(key) }
  tab.click("Save")
  expect tab.texts(css(".requirement b")) == ["Carpentry"]
}

test "a number that's spelled in two words is read whole" {
  expect verdicts_on("twenty four months of Python")
    == ["Python: 1 yr short, 1 yr of the 2 yr asked for"]
}

test "a long dash, or a bullet with no space after it, loses no requirement" {
  expect verdicts_on(each("Python – 3 years", "-3 years of Python", "3 — 5 years of Python"))
    == ["Python: 2 yr short, 1 yr of the 3 yr asked for"]
}

test "a list with dashes, or with no marks at all, gives each skill its own length" {
  text = each("Python - 3 years, SQL - 5 years", "Python for 3 years and SQL for 5 years")
  expect verdicts_on(text) == [
    "Python: 2 yr short, 1 yr of the 3 yr asked for",
    "SQL: 1 yr short, 4 yr of the 5 yr asked for",
  ]
}

// Pastes a text and finds its requirements. It gives each quoted line, and then what's under it.
fn quoted(tab: BrowserTab, text: Str) -> List<Text> {
  paste_and_find(tab, text)
  tab.texts(css(".quotes li > *"))
}

test "each line that mentions time is quoted with what was read from it, and isn't saved" {
  tab = open_with([analyst])
  start_posting(tab)
  text = "3 years of SQL Server\n5yrs of Tableau\nPaid monthly\n2 years, 6 months of Python"
  expect quoted(tab, text).chunks(2).map(pair => pair.join(" → ")) == [
    "3 years of SQL Server → Read as SQL 3 yr",
    "5yrs of Tableau → Nothing was read from this line.",
    "2 years, 6 months of Python → Read as Any experience 2 yr; Python 6 mo",
  ]

  tab.click("Save")
  expect stored(tab).postings[0].requirements.map(it => "{it.months} {it.subject()}")
    == ["36 SQL", "24 Any experience", "6 Python"]
  tab.click("Edit posting")
  expect tab.count(css(".quotes li")) == 0
}

test "finding again replaces the quotes, and a repeated requirement is quoted each time" {
  tab = open_with([analyst])
  start_posting(tab)
  expect quoted(tab, "5yrs of Tableau") == ["5yrs of Tableau", "Nothing was read from this line."]
  expect tab.count(css(".requirement-fields > div")) == 1 and tab.value("Length 1") == ""
  expect quoted(tab, "3 years of SQL\nSQL: 3 years")
    == ["3 years of SQL", "Read as SQL 3 yr", "SQL: 3 years", "Read as SQL 3 yr"]
  expect tab.count(css(".requirement-fields > div")) == 1 and tab.value("Length 1") == "3 yr"
  expect quoted(tab, "We're friendly.").is_empty()
}

// Lines of a posting, each with what should be under its quote, or none if it shouldn't be quoted.
fn sample_lines() -> List<(Text, Text?)> {
  nothing = "Nothing was read from this line."
  var lines: List<(Text, Text?)> = [
    ("", none),
    ("You know SQL.", none),
    ("Founded 20 years ago", nothing),
    ("0-2 years of SQL", nothing),
    ("- SQL: 3 years; R: 1 yr. Go (e.g. 6 months)", "Read as SQL 3 yr; R 1 yr; Go 6 mo"),
    ("3 years of SQL, and 3 years of sql", "Read as SQL 3 yr"),
    ("3 years of SQL or R; 5yrs of <b>Tableau</b>", "Read as SQL or R 3 yr"),
    ("2 yearse.g. of SQL", "Read as SQL 2 yr"),
  ]

  for unit in ["year", "Years", "YR", "yrs", "Month", "monTHS", "mo", "Mos"] {
    for line in [unit, "5{unit}", "per-{unit}.", "_{unit}2", "“{unit}”", "more {unit}"] {
      lines.push((line, nothing))
    }

    for line in ["de{unit}", "{unit}ly", "é{unit}", "{unit}ñ", "{unit}ss"] {
      lines.push((line, none))
    }
  }

  lines
}

test "just the lines that mention time are quoted, whole and in order, whatever is around them" {
  var rng = random.new(each(0..3))
  var lines = sample_lines() + sample_lines()
  rng.shuffle(edit lines)
  text = lines.map(line => line.0).join("\n")
  expected = lines.flat_map(((line, said)) => if said is some(it) { [line, it] } else { [] })
  tab = open_with([analyst])
  start_posting(tab)
  expect quoted(tab, "About you\n{text}") == expected
}

// README.md gives each of these as a limit.
test "a quote says what was read, even where that's a poor guess" {
  (line, reading) = each(
    ("3 years of SQL, Excel, R (1 year)", "SQL 3 yr; Excel 3 yr; R 1 yr"),
    ("3 years of SQL, Python 2 years", "SQL 3 yr; Python 3 yr; Any experience 2 yr"),
    ("3 years of Tableau (SQL is a plus)", "SQL 3 yr"),
    ("Python 3 years, SQL 5 years in production", "Python 3 yr; production 5 yr"),
    ("3 yrs. SQL", "Any experience 3 yr"),
  )

  tab = open_with([analyst])
  start_posting(tab)
  expect quoted(tab, line) == [line, "Read as {reading}"]
}
