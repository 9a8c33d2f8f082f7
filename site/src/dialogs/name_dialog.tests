import test_tabs { css, open_tab }
import /site/src/rules/samples { analyst }
import /site/src/steps { click_each, open_with, skill_rows }

with test_tabs

test "a new name for a skill that another tab removed is refused, and isn't traced" {
  tab = open_with([analyst])
  click_each(tab, ["Trace Python", "Rename Python"])
  tab.type("Name", "SQL")
  click_each(open_tab("/"), ["Skills of Analyst", "Unmark Python"])
  tab.click("Save")
  expect tab.texts(css("dialog .alert"))
    == ["This can't be saved, since the skill was renamed or removed in another tab."]
  tab.click("Cancel")
  expect tab.count(css(".trace")) == 0 and skill_rows(tab) == ["SQL: 4 yr, 4 yr"]
}

test "a skill stays traced under its new name, or under the same one" {
  name = each("Python", "python", "R", "SQL")
  tab = open_with([analyst])
  click_each(tab, ["Trace Python", "Rename Python"])
  tab.type("Name", name)
  tab.click("Save")
  expect tab.texts(css(".trace b")) == [name]
}

// README.md has this under "Open questions".
test "a new name that's refused at first can be saved later, and isn't traced then" {
  tab = open_with([analyst])
  click_each(tab, ["Trace Python", "Rename Python"])
  tab.type("Name", "R")
  other = open_tab("/")
  click_each(other, ["Skills of Analyst", "Unmark Python"])
  tab.click("Save")
  other.click("Undo")
  tab.click("Save")
  expect skill_rows(tab) == ["SQL: 4 yr, 4 yr", "R: 1 yr, 1 yr"] and tab.count(css(".trace")) == 0
}
