// Follows the example in README.md, step by step. If a figure changes here, change it there too.
import test_tabs { css, open_tab }
import ./steps {
  click_each, fill_in, paste_and_find, resume_entries, runs_under, skill_rows, start_posting,
}

with test_tabs

test "the example in README.md runs as it's shown" {
  set_time_limit(120s)
  tab = open_tab("/")
  tab.click("Start your own")
  for (title, from, to, share) in [
    ("Analyst", "Jan 2020", "Dec 2022", "60"),
    ("Consultant", "Jan 2022", "Dec 2023", "20 h"),
  ] {
    tab.click("Add entry")
    fill_in(tab, [("Title", title), ("From", from), ("To", to)])
    fill_in(tab, [("% of full time", share), ("Skill 1", "SQL")])
    tab.click("Save")
  }

  expect skill_rows(tab) == ["SQL: 4 yr, 2 yr 8 mo"]

  tab.click("New draft")
  tab.type("Name", "Short")
  click_each(tab, ["Save", "Hide Consultant"])
  expect skill_rows(tab) == ["SQL: 3 yr, 1 yr 9 mo"] and tab.is_visible("11 mo more is hidden")
  expect runs_under(tab, ".gaps")
    == ["Jan 2023 – Feb 2027", "Consultant ran then, and is hidden. Bring back"]

  start_posting(tab)
  paste_and_find(tab, "2 years of SQL")
  expect tab.is_visible("Read as SQL 2 yr")
  tab.click("Save")

  verdict = css(".requirement :is(b, strong, p)")
  expect tab.texts(verdict) == [
    "SQL",
    "3 mo short",
    "1 yr 9 mo of the 2 yr asked for",
    "Your hidden entries would meet it.",
  ]
  tab.click(css("[role=tab] b", text: "General"))
  expect tab.texts(verdict) == ["SQL", "Met", "2 yr 8 mo of the 2 yr asked for"]

  expect resume_entries(tab) == [
    "Consultant (part-time)", "Jan 2022 – Dec 2023", "SQL",
    "Analyst (part-time)", "Jan 2020 – Dec 2022", "SQL",
  ]
}
