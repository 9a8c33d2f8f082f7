import test_tabs { css, open_tab }
import /site/src/rules/samples { due_back, side_contract, varied_analyst }
import /site/src/steps { click_each, make_group, open_with, resume_entries, temping }

with test_tabs

test "the résumé that's shown is the one that's copied and downloaded" {
  tab = open_with(temping)
  tab.click("Hide Archive")
  make_group(tab, "Temping", ["Bakery", "Clinic"])
  tab.click("Résumé")
  expect tab.texts(css(".paper header > *")) == [
    "Depot (part-time)",
    "Jan 2021 – Present",
    "Temping",
    "Jan 2020 – Dec 2020",
    "Clinic",
    "Bakery (part-time)",
  ]
  expect tab.texts(css(".paper .totals li")) == ["SQL: 3 yr 5 mo", "Excel: 1 mo"]
  tab.click("Copy")
  tab.click("Download")
  file = tab.downloads()[0]
  text = file.text()
  expect file.name == "General.txt" and tab.copied() == text
  expect text.contains("\nTemping | Jan 2020 – Dec 2020\n") and not text.contains("Archive")
}

test "a printout has the résumé and not the hidden entries" {
  tab = open_tab("/")
  tab.click("Résumé")
  expect tab.is_visible("Cycle courier")
  tab.set_printing(true)
  expect tab.is_visible("Freelance analyst") and not tab.is_visible("Cycle courier")
}

test "the résumé has the entry once, with neither its leave nor a skill from just then" {
  tab = open_with([varied_analyst])
  expect resume_entries(tab) == ["Analyst (partly part-time)", "Jan 2018 – Dec 2023", "SQL, Python"]
  expect not tab.has_text(css(".paper"), "Excel") and not tab.has_text(css(".paper"), "leave")
}

const hours_switch = "Write out hours and leave"
const varied_hours = "Hours: 100%, on leave from Jan 2020, 60% from Jan 2021"

test "hours are written out in the draft's style, and only in a draft whose switch is on" {
  tab = open_with([varied_analyst, side_contract])
  click_each(tab, ["Résumé", hours_switch])
  expect tab.texts(css(".hours")) == [varied_hours]
  tab.click("Write this draft's dates as years only")
  expect tab.texts(css(".hours")) == ["Hours: 100%, on leave from 2020, 60% from 2021"]
  tab.click("New draft")
  tab.type("Name", "Other")
  tab.click("Save")
  expect tab.count(css(".hours")) == 0 and not tab.is_checked(hours_switch)
}

test "an entry has no hours written out in a group that doesn't list its dates" {
  tab = open_with([varied_analyst, side_contract])
  click_each(tab, ["Résumé", hours_switch])
  make_group(tab, "Data", ["Analyst", "Contract"])
  expect tab.count(css(".hours")) == 0
  click_each(tab, ["Edit group Data", "List each entry's own dates", "Save"])
  expect tab.texts(css(".hours")) == [varied_hours]
}

test "a planned change is written as expected, and gives no part-time note yet" {
  tab = open_with([due_back])
  click_each(tab, ["Résumé", hours_switch])
  expect resume_entries(tab) == [
    "Clerk",
    "Mar 2025 – Present",
    "Hours: 100%, on leave from Sep 2026, 50% from Jun 2027 (expected)",
    "SQL",
  ]
}

test "copying, downloading and printing tell of leave just when the switch is on" {
  set_time_limit(120s)
  tab = open_with([varied_analyst])
  tab.click("Résumé")
  is_on = each(false, true)
  if is_on { tab.click(hours_switch) }
  click_each(tab, ["Copy", "Download"])
  text = tab.downloads()[0].text()
  expect tab.copied() == text and not text.contains("Excel")
  expect text.contains("\n  {varied_hours}\n") == is_on and text.contains("leave") == is_on
  expect tab.is_visible("Leave")
  tab.set_printing(true)
  expect tab.is_visible(varied_hours) == is_on and not tab.is_visible("Leave")
}
