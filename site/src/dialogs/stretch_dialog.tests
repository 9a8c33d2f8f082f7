import test_tabs { BrowserTab, css, open_tab }
import /site/src/rules/samples { analyst }
import /site/src/steps { click_each, fill_in, open_with, skill_rows, stored }

with test_tabs

// She types "R" for the whole job, and then another tab gives it these dates, with SQL alone.
fn mark_before_a_move(from: Str, to: Str) -> BrowserTab {
  tab = open_with([analyst])
  click_each(tab, ["Skills of Analyst", "Mark a skill"])
  tab.type("Skill", "R")
  other = open_tab("/")
  click_each(other, ["Edit Analyst", "Remove skill 2"])
  fill_in(other, [("From", from), ("To", to)])
  other.click("Save")
  tab
}

test "a skill whose months have all left the entry stays in its form, which says why" {
  tab = mark_before_a_move("Jan 2010", "Dec 2013")
  theirs = stored(tab)
  tab.click("Save")
  expect tab.texts(css("dialog .alert")) == [
    "This can't be saved, since those months are no longer in the entry. Its dates were changed in another tab.",
  ]
  expect tab.value("Skill") == "R" and stored(tab) == theirs
}

test "a skill is marked in those of its months that the entry still has" {
  tab = mark_before_a_move("Jan 2020", "Dec 2021")
  tab.click("Save")
  expect tab.count(css("dialog")) == 0
  expect skill_rows(tab).sorted() == ["R: 2 yr, 2 yr", "SQL: 2 yr, 2 yr"]
}

test "a skill whose entry another tab deleted can't be saved, and its form says so once" {
  tab = open_with([analyst])
  click_each(tab, ["Skills of Analyst", "Mark a skill"])
  tab.type("Skill", "R")
  expect tab.is_enabled("Save")
  click_each(open_tab("/"), ["Edit Analyst", "Delete entry"])
  expect tab.value("Skill") == "R" and tab.is_disabled("Save")
  expect tab.texts(css("dialog p")) == ["This entry was deleted in another tab."]
}
