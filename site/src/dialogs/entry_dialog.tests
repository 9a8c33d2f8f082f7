import test_tabs { css, open_tab }
import /site/src/rules/entry { Entry }
import /site/src/rules/samples { analyst, hours_from, job, varied_analyst }
import /site/src/steps {
  add_change, captions, click_each, fill_in, open_with, popups, skill_rows, stored,
}

with test_tabs

test "a typed entry is drawn, and is still there after a reload" {
  tab = open_with([])
  tab.click("Add entry")
  fill_in(tab, [("Title", "Tutor"), ("From", "9/2021"), ("To", "present"), ("Kind", "Contract")])
  fill_in(tab, [("% of full time", "25"), ("Skill 1", "French"), ("Skill 1 to", "Jun 2022")])
  tab.click("Save")
  tab.reload()
  expect tab.texts(css(".entry .name > *")) == ["Tutor", "Contract"]
  expect captions(tab) == ["Sep 2021 – Present · 25%"]
  expect tab.attribute(css(".stripe"), "data-tip") == "French, Sep 2021 – Jun 2022"
}

test "a mistake is explained, and its field gets the focus" {
  tab = open_with([job("Tutor", "Jan 2020 to Dec 2020", skills: ["French"])])
  tab.click("Edit Tutor")
  tab.type("Skill 1 from", "Dec 2019")
  tab.click("Save")
  expect tab.is_visible("French has to fall within this entry's dates, Jan 2020 – Dec 2020.")
  expect tab.is_focused("Skill 1 from")
  tab.type("From", "Dec 2019")
  tab.click("Save")
  expect captions(tab) == ["Dec 2019 – Dec 2020"]
}

test "removing a skill's row keeps the others" {
  tab = open_with([job("Tutor", "Jan 2020 to Dec 2020", skills: ["French", "Latin", "Greek"])])
  tab.click("Edit Tutor")
  tab.click("Remove skill 3")
  tab.click("Remove skill 1")
  tab.click("Add a skill")
  expect tab.is_focused("Skill 2")
  tab.type("Skill 2", "Welsh")
  tab.click("Save")
  expect stored(tab).skills() == ["Latin", "Welsh"]
}

test "a skill's field shows a box only when it has something to suggest" {
  tab = open_with([])
  tab.click("Add entry")
  fill_in(tab, [("Title", "Analyst"), ("From", "Jan 2020"), ("To", "Dec 2023"), ("Skill 1", "SQL")])
  expect popups(tab).is_empty()
  tab.click("Add a skill")
  expect tab.value("Skill 1") == "SQL" and tab.is_focused("Skill 2")
  tab.click("Save")
  tab.click("Add entry")
  tab.type("Skill 1", "sq")
  expect popups(tab) == ["SQL"]
  tab.type("Skill 1", "SQL")
  expect popups(tab).is_empty()
}

test "Escape asks before it loses a half-filled form" {
  tab = open_with([])
  tab.press("n")
  tab.type("Title", "Tutor")
  tab.press("escape")
  tab.click("Keep editing")
  expect tab.value("Title") == "Tutor"
  tab.press("escape")
  tab.click("Discard")
  expect tab.count(css("dialog")) == 0 and captions(tab).is_empty()
}

test "a reload asks before it loses a half-filled form" {
  tab = open_with([])
  tab.click("Add entry")
  tab.type("Title", "Tutor")
  tab.reload()
  expect tab.browser_messages() == ["Leave site?"]
}

test "changes of hours are saved in order, without blank rows or those that change nothing" {
  tab = open_with([Entry { ..varied_analyst, changes: [] }])
  tab.click("Edit Analyst")
  expect tab.has_text(css("dialog"), "0 means leave")
  for (from, load) in [("Jan 2021", "60"), ("", ""), ("Jan 2022", "60"), ("Jan 2020", "0")] {
    add_change(tab, from, load)
  }

  tab.click("Save")
  expect stored(tab).entries == [varied_analyst]
}

test "a wrong change of hours is explained at its field, and nothing is saved" {
  outside = "A change has to come after the entry's first month, within Jan 2018 – Dec 2023."
  no_share = "Write a whole percentage from 0 to 100, or hours a week up to 168, such as 20 h or 30 of 37.5 h."
  (from, load, field, message) = each(
    ("Jan 2018", "80", "from", outside),
    ("Jan 2024", "80", "from", outside),
    ("Jan 2020", "80", "from", "There's already a change in Jan 2020."),
    ("Jan 2022", "101", "% of full time", no_share),
    ("Jan 2022", "", "% of full time", no_share),
  )

  tab = open_with([varied_analyst])
  tab.click("Edit Analyst")
  add_change(tab, from, load)
  tab.click("Save")
  expect tab.is_visible(message) and tab.is_focused("Change 3 {field}")
  expect stored(tab).entries == [varied_analyst]
}

test "an entry can start on leave, but can't be all leave" {
  tab = open_with([varied_analyst])
  click_each(tab, ["Edit Analyst", "Remove change 2", "Remove change 1"])
  tab.type("% of full time", "0")
  tab.click("Save")
  expect tab.is_visible("An entry can't be all leave.") and tab.is_focused("% of full time")
  expect stored(tab).entries == [varied_analyst]
  add_change(tab, "Mar 2018", "80")
  tab.click("Save")
  expect stored(tab).entries
    == [Entry { ..varied_analyst, load: 0, changes: [hours_from("Mar 2018", 80)] }]
}

test "a warning about a change or the starting share is in sight on a phone" {
  set_time_limit(120s)
  tab = open_with([varied_analyst])
  tab.resize(360, 740)
  tab.click("Edit Analyst")
  (field, typed) = each(("Change 2 from", "Jan 2024"), ("% of full time", "20 days"))
  tab.type(field, typed)
  tab.press("enter")
  warning = tab.bounding_box(css("dialog .alert"))
  expect warning.y > 0.0 and warning.y + warning.height < 740.0
  expect tab.bounding_box(field).y > 0.0
}

test "a hidden entry that another tab deleted is shown once it's saved anyway" {
  tab = open_with([analyst, job("Clerk", "Jan 2015 to Dec 2016")])
  click_each(tab, ["Hide Analyst", "Edit Analyst"])
  tab.type("Title", "Lead")
  click_each(open_tab("/"), ["Edit Analyst", "Delete entry"])
  click_each(tab, ["Save", "Save anyway"])
  expect tab.is_visible("Hide Lead")
  expect skill_rows(tab) == ["SQL: 4 yr, 4 yr", "Python: 1 yr, 1 yr"]
}
