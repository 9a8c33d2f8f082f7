import test_tabs { css, open_tab, wait }
import /site/src/rules/entry { with_stretch }
import /site/src/rules/samples { job, side_contract, span, varied_analyst }
import /site/src/steps {
  click_each, make_group, open_with, paste_and_find, skill_rows, start_posting, temping,
}

with test_tabs

// In the example, SQL is 12 months at 60%, 10 at 100%, 11 at 60%, 6 at 140% and 42 at 80%. That's
// 81 months, and 63.4 at full time. The others were worked out in the same way.
test "the example's totals are those worked out by hand" {
  tab = open_tab("/")
  expect skill_rows(tab) == [
    "SQL: 6 yr 9 mo, 5 yr 3 mo", "Python: 4 yr 2 mo, 3 yr 10 mo", "Mapping: 4 yr 4 mo, 2 yr 8 mo",
    "Tableau: 2 yr 4 mo, 1 yr 9 mo", "Excel: 1 yr 6 mo, 10 mo",
  ]
  expect tab.texts(css(".skill small")) == ["8 mo more is hidden"]
}

// Paid work is 18 months at 60%, 10 at 100%, 11 at 60%, 6 capped at 100% and 42 at 80%. The degree
// adds 34 months, and the side project tops up 18 months by 20%.
test "the overall figures keep paid work apart" {
  tab = open_tab("/")
  expect tab.texts(css(".overall dd"))
    == ["5 yr 7 mo", "full-time, within 7 yr 3 mo", "8 yr 8 mo", "full-time, within 10 yr 1 mo"]
}

test "a skill's meter shows what's kept and what's hidden, against the largest total" {
  tab = open_with(temping)
  tab.click("Hide Archive")
  wait(1s)
  meter = ".skill[aria-label='Trace Excel'] .meter"
  widths = tab.bounding_boxes(css("{meter}, {meter} > span")).map(box => box.width)

  // Excel has 25.5 months, of which 1.5 are shown, and SQL has 41.
  expect (widths[1] / widths[0] - 25.5 / 41.0).abs() < 0.01
  expect (widths[2] / widths[0] - 1.5 / 41.0).abs() < 0.01
}

test "hiding takes an entry's months away, and grouping adds none" {
  tab = open_with(temping)
  before: List<Text> = ["SQL: 6 yr 6 mo, 3 yr 5 mo", "Excel: 2 yr 3 mo, 2 yr 1 mo"]
  expect skill_rows(tab) == before
  make_group(tab, "Temping", ["Archive", "Clinic"])
  expect skill_rows(tab) == before
  tab.click("Hide Depot")
  expect skill_rows(tab) == ["Excel: 2 yr 3 mo, 2 yr 1 mo", "SQL: 4 mo, 4 mo"]
}

test "tracing a skill shows where it's capped" {
  tab = open_tab("/")
  tab.click("Trace Tableau")
  expect List.filled_by(3, at => tab.name_of(css(".level:nth-child({at + 2})"))) == [
    "Apr 2022 – Feb 2023: 60%",
    "Mar 2023 – Aug 2023: 140%, counted as 100%",
    "Sep 2023 – Jul 2024: 80%",
  ]
  expect tab.count(css(".level")) == 3 and tab.count(css(".excess")) == 1
  tab.click("Stop tracing")
  expect tab.count(css(".level")) == 0
}

test "merged skills count their shared months once" {
  tab = open_with([job("Depot", "Jan 2020 to Dec 2020", load: 50, skills: ["Postgres", "SQL"])])
  tab.click("Trace Postgres")
  tab.click("Rename Postgres")
  tab.type("Name", "SQL")
  tab.click("Save")
  expect skill_rows(tab) == ["SQL: 1 yr, 6 mo"] and tab.is_visible("Rename SQL")
}

test "a trace is never drawn above full time, and leaves out what's hidden" {
  tab = open_tab("/")
  tab.click("Trace Tableau")
  full = tab.bounding_boxes(css(".level"))[0].height
  expect tab.bounding_boxes(css(".counted")).map(box => (box.height / full).round_to(1))
    == [0.6, 1.0, 0.8]
  tab.click("Hide Data analyst")
  expect tab.name_of(css(".level")) == "Apr 2022 – Aug 2023: 60%"
}

test "the keyboard can read a trace's months and loads" {
  tab = open_tab("/")
  tab.click("Trace Tableau")
  tab.focus("Stop tracing")
  for _ in 0..2 { tab.press("tab") }
  wait(1s)
  expect tab.texts(css("[role=tooltip]")) == ["Mar 2023 – Aug 2023: 140%, counted as 100%"]
}

test "renaming Java leaves JavaScript alone, in the entry and in the posting" {
  developer = job("Developer", "Jan 2020 to Dec 2023", skills: ["JavaScript"])
  tab = open_with([with_stretch(developer, "Java", span("Jan 2023 to Dec 2023"))])
  start_posting(tab)
  paste_and_find(tab, "2 years of JavaScript and Java")
  click_each(tab, ["Save", "Skills", "Trace Java", "Rename Java"])
  tab.type("Name", "Kotlin")
  tab.click("Save")
  expect skill_rows(tab) == ["JavaScript: 4 yr, 4 yr", "Kotlin: 1 yr, 1 yr"]
  tab.click("Posting")
  expect tab.texts(css(".requirement header > :not(svg)"))
    == ["JavaScript", "Met", "Kotlin", "1 yr short"]
}

// SQL is 24 months at 100% and 36 at 60%, and Python is 12 at 60%.
const varied_totals: List<Text> = [
  "SQL: 5 yr, 3 yr 9 mo",
  "Python: 1 yr, 7 mo",
  "Excel: 0 mo, 0 mo",
]

test "each month counts at its own share, and leave isn't in a total or a trace" {
  tab = open_with([varied_analyst])
  expect skill_rows(tab) == varied_totals
  tab.click("Trace SQL")
  expect List.filled_by(
    tab.count(css(".level")),
    at => tab.name_of(css(".level:nth-child({at + 2})")),
  ) == ["Jan 2018 – Dec 2019: 100%", "Jan 2021 – Dec 2023: 60%"]
}

test "another entry still counts during leave" {
  tab = open_with([varied_analyst, side_contract])
  expect skill_rows(tab)[0] == "SQL: 5 yr 6 mo, 4 yr 3 mo"
  tab.click("Hide Contract")
  expect skill_rows(tab) == varied_totals
}
