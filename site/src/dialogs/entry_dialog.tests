import test_tabs { css, open_tab }
import /site/src/rules/samples { analyst, job }
import /site/src/steps { captions, click_each, fill_in, open_with, popups, skill_rows, stored }

with test_tabs

test "a typed entry is drawn, and is still there after a reload" {
  tab = open_with([])
  tab.click("Add entry")
  fill_in(tab, [("Title", "Tutor"), ("From", "9/2021"), ("To", "present"), ("Kind", "Contract")])
  fill_in(tab, [("% of full time", "25"), ("Skill 1", "French"), ("Skill 1 to", "Jun 2022")])
  tab.click("Save")
  tab.reload()
  expect tab.texts(css(".entry .name > *")) == ["Tutor", "Contract"]
  expect captions(tab) == ["Sep 2021 – Present · 25%"]
  expect tab.attribute(css(".stripe"), "data-tip") == "French, Sep 2021 – Jun 2022"
}

test "a mistake is explained, and its field gets the focus" {
  tab = open_with([job("Tutor", "Jan 2020 to Dec 2020", skills: ["French"])])
  tab.click("Edit Tutor")
  tab.type("Skill 1 from", "Dec 2019")
  tab.click("Save")
  expect tab.is_visible("French has to fall within this entry's dates, Jan 2020 – Dec 2020.")
  expect tab.is_focused("Skill 1 from")
  tab.type("From", "Dec 2019")
  tab.click("Save")
  expect captions(tab) == ["Dec 2019 – Dec 2020"]
}

test "removing a skill's row keeps the others" {
  tab = open_with([job("Tutor", "Jan 2020 to Dec 2020", skills: ["French", "Latin", "Greek"])])
  tab.click("Edit Tutor")
  tab.click("Remove skill 3")
  tab.click("Remove skill 1")
  tab.click("Add a skill")
  expect tab.is_focused("Skill 2")
  tab.type("Skill 2", "Welsh")
  tab.click("Save")
  expect stored(tab).skills() == ["Latin", "Welsh"]
}

test "a skill's field shows a box only when it has something to suggest" {
  tab = open_with([])
  tab.click("Add entry")
  fill_in(tab, [("Title", "Analyst"), ("From", "Jan 2020"), ("To", "Dec 2023"), ("Skill 1", "SQL")])
  expect popups(tab).is_empty()
  tab.click("Add a skill")
  expect tab.value("Skill 1") == "SQL" and tab.is_focused("Skill 2")
  tab.click("Save")
  tab.click("Add entry")
  tab.type("Skill 1", "sq")
  expect popups(tab) == ["SQL"]
  tab.type("Skill 1", "SQL")
  expect popups(tab).is_empty()
}

test "Escape asks before it loses a half-filled form" {
  tab = open_with([])
  tab.press("n")
  tab.type("Title", "Tutor")
  tab.press("escape")
  tab.click("Keep editing")
  expect tab.value("Title") == "Tutor"
  tab.press("escape")
  tab.click("Discard")
  expect tab.count(css("dialog")) == 0 and captions(tab).is_empty()
}

test "a hidden entry that another tab deleted is shown once it's saved anyway" {
  tab = open_with([analyst, job("Clerk", "Jan 2015 to Dec 2016")])
  click_each(tab, ["Hide Analyst", "Edit Analyst"])
  tab.type("Title", "Lead")
  click_each(open_tab("/"), ["Edit Analyst", "Delete entry"])
  click_each(tab, ["Save", "Save anyway"])
  expect tab.is_visible("Hide Lead")
  expect skill_rows(tab) == ["SQL: 4 yr, 4 yr", "Python: 1 yr, 1 yr"]
}
