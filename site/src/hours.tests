// Hours that change within one entry, and leave, from the form to the résumé. It's March 2027.
import test_tabs { BrowserTab, css }
import ./rules/posting { Requirement }
import ./rules/samples { due_back, hours_from, job, still_away, varied_analyst }
import ./steps {
  asking_for, captions, click_each, drag, entry_track, make_group, notices, open_with, skill_rows,
  stored,
}

with test_tabs

// SQL is 24 months at 100% and 36 at 60%, and Python is 12 at 60%.
const analyst_totals: List<Text> = [
  "SQL: 5 yr, 3 yr 9 mo",
  "Python: 1 yr, 7 mo",
  "Excel: 0 mo, 0 mo",
]

const analyst_lines: List<Text> = [
  "Analyst (partly part-time)",
  "Jan 2018 – Dec 2023",
  "SQL, Python",
]

const contract = job("Contract", "Jul 2020 to Jun 2021", load: 50, skills: ["SQL"], kind: :contract)

fn verdicts(tab: BrowserTab) -> List<Text> { tab.texts(css(".requirement strong, .prospect")) }

// The runs in one of the lists under Gaps, with what's said under each.
fn runs(tab: BrowserTab, list: Str) -> List<Text> {
  tab.click("Gaps")
  tab.texts(css("{list} :is(b, p)"))
}

fn resume_entries(tab: BrowserTab) -> List<Text> {
  tab.click("Résumé")
  tab.texts(css(".paper header > *, .paper p"))
}

test "each month counts at its own share, and leave isn't in a total or a trace" {
  tab = open_with([varied_analyst])
  expect skill_rows(tab) == analyst_totals
  tab.click("Trace SQL")
  expect List.filled_by(
    tab.count(css(".level")),
    at => tab.name_of(css(".level:nth-child({at + 2})")),
  ) == ["Jan 2018 – Dec 2019: 100%", "Jan 2021 – Dec 2023: 60%"]
}

test "leave meets no requirement, even in calendar months of any experience" {
  posting = asking_for([
    Requirement { skills: ["SQL"], months: 48 },
    Requirement { skills: ["SQL"], months: 60 },
    Requirement { skills: [], months: 72 },
  ])

  tab = open_with([varied_analyst], edits: [posting])
  tab.click("Posting")
  expect verdicts(tab) == ["3 mo short", "1 yr 3 mo short", "2 yr 3 mo short"]
  tab.click("Count calendar months, whatever the hours")
  expect verdicts(tab) == ["Met", "Met", "1 yr short"]
}

test "another entry still counts during leave" {
  tab = open_with([varied_analyst, contract])
  expect skill_rows(tab)[0] == "SQL: 5 yr 6 mo, 4 yr 3 mo"
  tab.click("Hide Contract")
  expect skill_rows(tab) == analyst_totals
}

test "someone on leave is promised a month only if her return is planned" {
  is_planned = each(false, true)
  two_years = asking_for([Requirement { skills: ["SQL"], months: 24 }])
  tab = open_with([if is_planned { due_back } else { still_away }], edits: [two_years])
  tab.click("Posting")
  var expected: List<Text> = ["6 mo short"]
  if is_planned {
    expected.push("If you carry on as you are, it's met from Jun 2028.")
  }

  expect verdicts(tab) == expected
}

test "leave is no gap, and only looks filled unless another shown entry was worked" {
  tab = open_with([varied_analyst, contract])
  expect runs(tab, ".masks") == ["Jan 2020 – Jun 2020", "On leave from Analyst."]
  tab.click("Hide Contract")
  expect runs(tab, ".masks") == ["Jan 2020 – Dec 2020", "On leave from Analyst."]
  expect runs(tab, ".gaps") == ["Jan 2024 – Feb 2027", "Nothing in your history ran then."]
}

test "leave that's still going on only looks filled as far as last month" {
  tab = open_with([still_away])
  expect runs(tab, ".masks") == ["Sep 2026 – Feb 2027", "On leave from Clerk."]
  expect tab.is_visible("This draft shows no gaps.")
}

test "a run names each shown entry that was on leave in it, and no other" {
  changes = [hours_from("Dec 2020", 0), hours_from("Feb 2021", 20), hours_from("Jan 2024", 0)]
  tutor = job("Tutor", "Nov 2020 to Mar 2024", load: 20, changes: changes)
  tab = open_with([varied_analyst, tutor])
  expect runs(tab, ".masks") == [
    "Jan 2024 – Mar 2024", "On leave from Tutor.",
    "Dec 2020", "On leave from Analyst.", "On leave from Tutor.",
    "Jan 2020 – Oct 2020", "On leave from Analyst.",
  ]
  tab.click("Hide Tutor")
  expect runs(tab, ".masks") == ["Jan 2020 – Dec 2020", "On leave from Analyst."]
}

test "a hidden entry is named for a gap that only its leave overlaps" {
  others = [job("Before", "Dec 2019"), job("After", "Jan 2021 to present")]
  tab = open_with([varied_analyst] + others)
  tab.click("Hide Analyst")
  expect runs(tab, ".gaps")
    == ["Jan 2020 – Dec 2020", "Analyst ran then, and is hidden. Bring back"]
}

test "the résumé has the entry once, with neither its leave nor a skill from just then" {
  tab = open_with([varied_analyst])
  expect resume_entries(tab) == analyst_lines
  expect not tab.has_text(css(".paper"), "Excel") and not tab.has_text(css(".paper"), "leave")
}

const hours_switch = "Write out hours and leave"
const analyst_hours = "Hours: 100%, on leave from Jan 2020, 60% from Jan 2021"

test "hours are written out in the draft's style, and only in a draft whose switch is on" {
  tab = open_with([varied_analyst, contract])
  click_each(tab, ["Résumé", hours_switch])
  expect tab.texts(css(".hours")) == [analyst_hours]
  tab.click("Write this draft's dates as years only")
  expect tab.texts(css(".hours")) == ["Hours: 100%, on leave from 2020, 60% from 2021"]
  tab.click("New draft")
  tab.type("Name", "Other")
  tab.click("Save")
  expect tab.count(css(".hours")) == 0 and not tab.is_checked(hours_switch)
}

test "an entry has no hours written out in a group that doesn't list its dates" {
  tab = open_with([varied_analyst, contract])
  click_each(tab, ["Résumé", hours_switch])
  make_group(tab, "Data", ["Analyst", "Contract"])
  expect tab.count(css(".hours")) == 0
  click_each(tab, ["Edit group Data", "List each entry's own dates", "Save"])
  expect tab.texts(css(".hours")) == [analyst_hours]
}

test "a planned change is written as expected, and gives no part-time note yet" {
  tab = open_with([due_back])
  click_each(tab, ["Résumé", hours_switch])
  expect resume_entries(tab) == [
    "Clerk",
    "Mar 2025 – Present",
    "Hours: 100%, on leave from Sep 2026, 50% from Jun 2027 (expected)",
    "SQL",
  ]
}

test "copying, downloading and printing tell of leave just when the switch is on" {
  set_time_limit(120s)
  tab = open_with([varied_analyst])
  tab.click("Résumé")
  is_on = each(false, true)
  if is_on { tab.click(hours_switch) }
  click_each(tab, ["Copy", "Download"])
  text = tab.downloads()[0].text()
  expect tab.copied() == text and not text.contains("Excel")
  expect text.contains("\n  {analyst_hours}\n") == is_on and text.contains("leave") == is_on
  expect tab.is_visible("Leave")
  tab.set_printing(true)
  expect tab.is_visible(analyst_hours) == is_on and not tab.is_visible("Leave")
}

test "a start can be dragged into leave, and the end then stops at the first month of work" {
  set_time_limit(120s)
  tab = open_with([varied_analyst])
  tab.resize(1440, 900)
  drag(tab, entry_track, "Jan 2018", "Jul 2020", part: 0.1)
  shortened = stored(tab).entries[0]
  expect shortened.load == 0 and shortened.changes == [hours_from("Jan 2021", 60)]
  expect captions(tab) == ["Jul 2020 – Dec 2023 · varied hours"]
  expect notices(tab) == [
    "SQL and Excel lost the months outside the new dates. A change of hours went with the old dates. Undo brings them back.",
  ]
  expect skill_rows(tab)[0] == "SQL: 3 yr, 1 yr 9 mo"
  click_each(tab, ["Edit Analyst", "Save"])
  expect tab.count(css("dialog")) == 0 and stored(tab).entries == [shortened]
  expect resume_entries(tab)[0] == "Analyst (part-time)"
  expect runs(tab, ".masks") == ["Jul 2020 – Dec 2020", "On leave from Analyst."]

  drag(tab, entry_track, "Dec 2023", "Aug 2020", part: 0.9)
  expect captions(tab) == ["Jul 2020 – Jan 2021 · varied hours"]
  click_each(tab, ["Undo", "Undo", "Skills"])
  expect skill_rows(tab) == analyst_totals and stored(tab).entries == [varied_analyst]
}
