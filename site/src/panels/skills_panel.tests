import test_tabs { css, open_tab }
import /site/src/rules/samples { job }
import /site/src/steps { make_group, open_with, skill_rows, temping }

with test_tabs

// In the example, SQL is 12 months at 60%, 10 at 100%, 11 at 60%, 6 at 140% and 42 at 80%. That's
// 81 months, and 63.4 at full time. The others were worked out in the same way.
test "the example's totals are those worked out by hand" {
  tab = open_tab("/")
  expect skill_rows(tab) == [
    "SQL: 6 yr 9 mo, 5 yr 3 mo", "Python: 4 yr 2 mo, 3 yr 10 mo", "Mapping: 4 yr 4 mo, 2 yr 8 mo",
    "Tableau: 2 yr 4 mo, 1 yr 9 mo", "Excel: 1 yr 6 mo, 10 mo",
  ]
  expect tab.texts(css(".skill small")) == ["1 yr 6 mo with nothing hidden"]
}

test "hiding takes an entry's months away, and grouping adds none" {
  tab = open_with(temping)
  before: List<Text> = ["SQL: 6 yr 6 mo, 3 yr 5 mo", "Excel: 2 yr 3 mo, 2 yr 1 mo"]
  expect skill_rows(tab) == before
  make_group(tab, "Temping", ["Archive", "Clinic"])
  expect skill_rows(tab) == before
  tab.click("Hide Depot")
  expect skill_rows(tab) == ["Excel: 2 yr 3 mo, 2 yr 1 mo", "SQL: 4 mo, 4 mo"]
}

test "tracing a skill shows where it's capped" {
  tab = open_tab("/")
  tab.click("Trace Tableau")
  expect List.filled_by(3, at => tab.name_of(css(".level:nth-child({at + 2})"))) == [
    "Apr 2022 – Feb 2023: 60%",
    "Mar 2023 – Aug 2023: 140%, counted as 100%",
    "Sep 2023 – Jul 2024: 80%",
  ]
  expect tab.count(css(".level")) == 3 and tab.count(css(".excess")) == 1
  tab.click("Stop tracing")
  expect tab.count(css(".level")) == 0
}

test "merged skills count their shared months once" {
  tab = open_with([job("Depot", "Jan 2020 to Dec 2020", load: 50, skills: ["Postgres", "SQL"])])
  tab.click("Trace Postgres")
  tab.click("Rename Postgres")
  tab.type("Name", "SQL")
  tab.click("Save")
  expect skill_rows(tab) == ["SQL: 1 yr, 6 mo"] and tab.is_visible("Rename SQL")
}
