import test_tabs { css, open_tab }
import /site/src/rules/samples { hours_from, job, side_contract, still_away, varied_analyst }
import /site/src/steps { open_with, runs_under }

with test_tabs

test "a gap names the hidden entry that would shorten it" {
  tab = open_tab("/")
  tab.click("Gaps")
  expect tab.texts(css(".gaps header > *"))
    == ["Apr 2020 – Jan 2021", "10 mo", "Jul 2018 – Sep 2018", "3 mo"]
  expect tab.texts(css(".filled-runs header > *")) == ["Dec 2021 – Mar 2022", "4 mo"]
  expect tab.texts(css(".gaps p span"))
    == ["Cycle courier ran then, and is hidden.", "Bookseller ran then, and is hidden."]
  tab.click("Bring back Cycle courier")
  tab.click("Bring back Bookseller")
  expect tab.texts(css(".gaps header > *")) == ["Apr 2020 – Jun 2020", "3 mo"]
  expect tab.is_visible("Nothing in your history ran then.")
  tab.click("Write this draft's dates as years only")
  expect tab.is_visible("This draft shows no gaps.")
  expect tab.texts(css(".filled-runs strong")) == ["4 mo", "3 mo"]
}

test "leave is no gap, and only looks filled unless another shown entry was worked" {
  tab = open_with([varied_analyst, side_contract])
  expect runs_under(tab, ".filled-runs") == ["Jan 2020 – Jun 2020", "On leave from Analyst."]
  tab.click("Hide Contract")
  expect runs_under(tab, ".filled-runs") == ["Jan 2020 – Dec 2020", "On leave from Analyst."]
  expect runs_under(tab, ".gaps") == ["Jan 2024 – Feb 2027", "Nothing in your history ran then."]
}

test "leave that's still going on only looks filled as far as last month" {
  tab = open_with([still_away])
  expect runs_under(tab, ".filled-runs") == ["Sep 2026 – Feb 2027", "On leave from Clerk."]
  expect tab.is_visible("This draft shows no gaps.")
}

test "a run names each shown entry that was on leave in it, and no other" {
  changes = [hours_from("Dec 2020", 0), hours_from("Feb 2021", 20), hours_from("Jan 2024", 0)]
  tutor = job("Tutor", "Nov 2020 to Mar 2024", load: 20, changes: changes)
  tab = open_with([varied_analyst, tutor])
  expect runs_under(tab, ".filled-runs") == [
    "Jan 2024 – Mar 2024", "On leave from Tutor.",
    "Dec 2020", "On leave from Analyst.", "On leave from Tutor.",
    "Jan 2020 – Oct 2020", "On leave from Analyst.",
  ]
  tab.click("Hide Tutor")
  expect runs_under(tab, ".filled-runs") == ["Jan 2020 – Dec 2020", "On leave from Analyst."]
}

test "a hidden entry is named for a gap that only its leave overlaps" {
  others = [job("Before", "Dec 2019"), job("After", "Jan 2021 to present")]
  tab = open_with([varied_analyst] + others)
  tab.click("Hide Analyst")
  expect runs_under(tab, ".gaps")
    == ["Jan 2020 – Dec 2020", "Analyst ran then, and is hidden. Bring back"]
}
