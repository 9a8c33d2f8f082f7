// Hours that change within one entry, and leave, from the form to the résumé. It's March 2027.
import test_tabs { BrowserTab, css }
import ./rules/posting { Requirement }
import ./rules/samples { due_back, job, still_away, varied_analyst }
import ./steps { open_with, skill_rows }

with test_tabs

// SQL is 24 months at 100% and 36 at 60%, and Python is 12 at 60%.
const analyst_totals: List<Text> = [
  "SQL: 5 yr, 3 yr 9 mo",
  "Python: 1 yr, 7 mo",
  "Excel: 0 mo, 0 mo",
]

const contract = job("Contract", "Jul 2020 to Jun 2021", load: 50, skills: ["SQL"], kind: :contract)

fn verdicts(tab: BrowserTab) -> List<Text> { tab.texts(css(".requirement strong, .prospect")) }

test "each month counts at its own share, and leave isn't in a total or a trace" {
  tab = open_with([varied_analyst])
  expect skill_rows(tab) == analyst_totals
  tab.click("Trace SQL")
  expect List.filled_by(
    tab.count(css(".level")),
    at => tab.name_of(css(".level:nth-child({at + 2})")),
  ) == ["Jan 2018 – Dec 2019: 100%", "Jan 2021 – Dec 2023: 60%"]
}

test "leave meets no requirement, even in calendar months of any experience" {
  tab = open_with([varied_analyst], requirements: [
    Requirement { skills: ["SQL"], months: 48 },
    Requirement { skills: ["SQL"], months: 60 },
    Requirement { skills: [], months: 72 },
  ])

  tab.click("Posting")
  expect verdicts(tab) == ["3 mo short", "1 yr 3 mo short", "2 yr 3 mo short"]
  tab.click("Count calendar months, whatever the hours")
  expect verdicts(tab) == ["Met", "Met", "1 yr short"]
}

test "another entry still counts during leave" {
  tab = open_with([varied_analyst, contract])
  expect skill_rows(tab)[0] == "SQL: 5 yr 6 mo, 4 yr 3 mo"
  tab.click("Hide Contract")
  expect skill_rows(tab) == analyst_totals
}

test "someone on leave is promised a month only if her return is planned" {
  is_planned = each(false, true)
  two_years = Requirement { skills: ["SQL"], months: 24 }
  tab = open_with([if is_planned { due_back } else { still_away }], requirements: [two_years])
  tab.click("Posting")
  var expected: List<Text> = ["6 mo short"]
  if is_planned {
    expected.push("If you carry on as you are, it's met from Jun 2028.")
  }

  expect verdicts(tab) == expected
}
