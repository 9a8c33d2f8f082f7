import test_tabs { BrowserTab, css }
import /site/src/rules/entry { Entry }
import /site/src/rules/posting { Requirement }
import /site/src/rules/samples { hours_from, job, varied_analyst }
import /site/src/steps {
  add_change, asking_for, captions, click_each, open_with, resume_entries, skill_rows, stored,
}

with test_tabs

const clerk = job("Clerk", "Jan 2020 to Dec 2023", skills: ["SQL"])
const start = "% of full time"
const change = "Change 1 % of full time"

fn start_clerk_at(typed: Str) -> BrowserTab {
  tab = open_with([clerk])
  tab.click("Edit Clerk")
  tab.type(start, typed)
  tab
}

// The percentages that the form shows beside its fields.
fn shown(tab: BrowserTab) -> List<Text> {
  tab.texts(css("dialog output")).filter(text => not text.is_empty())
}

test "hours are saved as a percentage, and are a share like any other from then on" {
  tab = start_clerk_at(each("20 h", "20h", "20 hr", "20 HRS", " 20 hours "))
  expect shown(tab) == ["50%"] and stored(tab).entries == [clerk]
  tab.click("Save")
  expect captions(tab) == ["Jan 2020 – Dec 2023 · 50%"]
  expect skill_rows(tab) == ["SQL: 4 yr, 2 yr"]
  expect resume_entries(tab)[0] == "Clerk (part-time)"
  tab.click("Edit Clerk")
  expect tab.value(start) == "50" and shown(tab).is_empty()
  tab.click("Save")
  expect tab.count(css("dialog")) == 0 and stored(tab).entries == [Entry { ..clerk, load: 50 }]
}

test "a number with no unit is still a percentage" {
  tab = start_clerk_at(each("20", "20%"))
  expect shown(tab).is_empty()
  tab.click("Save")
  expect stored(tab).entries[0].load == 20 and skill_rows(tab) == ["SQL: 4 yr, 9 mo"]
}

test "hours of any full week are rounded down, and stop at full time" {
  (typed, load, full_time) = each(
    ("30 of 37.5 hours", 80, "3 yr 2 mo"),
    ("25 of 35 h", 71, "2 yr 10 mo"),
    ("11.6 h", 29, "1 yr 1 mo"),
    ("40 h", 100, "4 yr"),
    ("37.5 of 37.5 h", 100, "4 yr"),
    ("39.9 h", 99, "3 yr 11 mo"),
    ("168 h", 100, "4 yr"),
  )

  tab = start_clerk_at(typed)
  expect shown(tab) == ["{load}%"]
  tab.click("Save")
  expect stored(tab).entries[0].load == load and skill_rows(tab) == ["SQL: 4 yr, {full_time}"]
  expect resume_entries(tab)[0] == if load == 100 { "Clerk" } else { "Clerk (part-time)" }
}

test "a full week is for its own field alone, and 0 h is leave" {
  tab = start_clerk_at("35 of 35 h")
  add_change(tab, "Jan 2021", "0 h")
  add_change(tab, "Jan 2022", "24 h")
  expect shown(tab) == ["100%", "0%", "60%"]
  tab.click("Save")
  expect skill_rows(tab) == ["SQL: 3 yr, 2 yr 2 mo"]
  click_each(tab, ["Résumé", "Write out hours and leave"])
  expect tab.texts(css(".hours")) == ["Hours: 100%, on leave from Jan 2021, 60% from Jan 2022"]
}

test "hours that come to the share that already holds are no change" {
  tab = start_clerk_at("50")
  add_change(tab, "Jan 2021", "20 h")
  add_change(tab, "Jan 2022", "30 h")
  tab.click("Save")
  expect stored(tab).entries == [Entry { ..clerk, load: 50, changes: [hours_from("Jan 2022", 75)] }]
  expect skill_rows(tab) == ["SQL: 4 yr, 2 yr 6 mo"]
}

test "anything else is refused at its field, with both ways of writing a share" {
  field = each(start, change)
  tab = start_clerk_at("100")
  add_change(tab, "Jan 2021", "50")
  for typed in [
    "h", "-5 h", "169 h", "20.125 h", "20 of 0 h", "20 of 169 h", "20 of 40", "20 days", "50% h",
    "101", "62.5",
  ] {
    tab.type(field, "20 h")
    expect shown(tab) == ["50%"]
    tab.type(field, typed)
    expect shown(tab).is_empty()
    tab.click("Save")
    expect tab.texts(css("dialog .alert")) == [
      "Write a whole percentage from 0 to 100, or hours a week up to 168, such as 20 h or 30 of 37.5 h.",
    ]
    expect tab.is_focused(field) and tab.attribute(field, "aria-invalid") == "true"
    expect stored(tab).entries == [clerk]
  }
}

test "hours above 0 that come to under 1% are refused at their field" {
  field = each(start, change)
  tab = start_clerk_at("100")
  add_change(tab, "Jan 2022", "50")
  for typed in ["0.25 h", "0.39 h", "1 of 168 h"] {
    tab.type(field, typed)
    tab.click("Save")
    expect stored(tab).entries == [clerk] and shown(tab).is_empty()
    expect tab.texts(css("dialog .alert")) == [
      "These hours come to under 1% of a full week, which is too little to save as work. Write at least 1%, or 0 for leave.",
    ]
    expect tab.is_focused(field) and tab.attribute(field, "aria-invalid") == "true"
  }
}

test "hours that come to 1% are work, and no hours are leave" {
  (typed, percentage, calendar) =
    each(("0.4 h", "1%", "4 yr"), ("0 h", "0%", "2 yr"), ("0.00 h", "0%", "2 yr"))
  tab = start_clerk_at("100")
  add_change(tab, "Jan 2022", typed)
  expect shown(tab) == [percentage]
  tab.click("Save")
  expect skill_rows(tab) == ["SQL: {calendar}, 2 yr"]
}

test "a start at 0 hours, with no changes, is all leave" {
  tab = start_clerk_at(each("0 h", "0.00 h"))
  expect shown(tab) == ["0%"]
  tab.click("Save")
  expect tab.is_visible("An entry can't be all leave.") and tab.is_focused(start)
  expect stored(tab).entries == [clerk]
}

test "each change keeps its own percentage, or its unit, when another is removed" {
  tab = start_clerk_at("100")
  for (from, typed) in [("1/2021", "10 h"), ("1/2022", "30 h"), ("1/2023", "60"), ("", "")] {
    add_change(tab, from, typed)
  }

  tab.click("Remove change 1")
  expect tab.texts(css(".change-fields input + span:has(output)")) == ["75%", "%", "%"]
  tab.click("Save")
  expect stored(tab).entries[0].changes == [hours_from("Jan 2022", 75), hours_from("Jan 2023", 60)]
}

test "the form says that hours can be typed, and what a full week is" {
  tab = open_with([])
  tab.click("Add entry")
  expect tab.texts(css("#share-hint")) == [
    "Or type hours a week, such as 20 h or 30 of 37.5 h. A full week is 40 unless you name another.",
  ]
}

test "on a phone, hours can be typed, and can be read whole with their percentage" {
  set_time_limit(120s)
  tab = start_clerk_at("30 of 37.5 h")
  tab.resize(390, 800)
  add_change(tab, "May 2021", "30 of 37.5 h")
  expect shown(tab) == ["80%", "80%"]
  expect not tab.overflows_horizontally(css("dialog, dialog input, dialog span:has(output)"))
  percentages = tab.bounding_boxes(css("dialog output"))
  for at, field in [start, change] {
    expect tab.attribute(field, "inputmode") is none and tab.attribute(field, "type") is none
    (box, beside) = (tab.bounding_box(field), percentages[at])
    expect box.x + box.width <= beside.x and beside.x + beside.width < 390.0
    expect box.y <= beside.y and beside.y + beside.height <= box.y + box.height
  }

  // This shows that a field whose text is cut off would be noticed.
  tab.type(change, "30.25 of 37.75 hours, or so")
  expect tab.overflows_horizontally(css("dialog input"))
}

test "each job's hours are rounded down alone, so two that make a full week can fall short" {
  jobs = ["Mornings", "Evenings"].map(title => job(title, "Jan 2020 to Dec 2024", skills: ["SQL"]))
  tab = open_with(jobs, edits: [asking_for([Requirement { skills: ["SQL"], months: 60 }])])
  for (title, typed) in [("Mornings", "25 h"), ("Evenings", "15 h")] {
    tab.click("Edit {title}")
    tab.type(start, typed)
    tab.click("Save")
  }

  expect stored(tab).entries.map(entry => entry.load) == [62, 37]
  expect skill_rows(tab) == ["SQL: 5 yr, 4 yr 11 mo"]
  tab.click("Posting")
  expect tab.texts(css(".requirement strong")) == ["1 mo short"]
}

test "changes of hours are saved in order, without blank rows or those that change nothing" {
  tab = open_with([Entry { ..varied_analyst, changes: [] }])
  tab.click("Edit Analyst")
  expect tab.has_text(css("dialog"), "0 means leave")
  for (from, load) in [("Jan 2021", "60"), ("", ""), ("Jan 2022", "60"), ("Jan 2020", "0")] {
    add_change(tab, from, load)
  }

  tab.click("Save")
  expect stored(tab).entries == [varied_analyst]
}

test "a wrong change of hours is explained at its field, and nothing is saved" {
  outside = "A change has to come after the entry's first month, within Jan 2018 – Dec 2023."
  no_share = "Write a whole percentage from 0 to 100, or hours a week up to 168, such as 20 h or 30 of 37.5 h."
  (from, load, field, message) = each(
    ("Jan 2018", "80", "from", outside),
    ("Jan 2024", "80", "from", outside),
    ("Jan 2020", "80", "from", "There's already a change in Jan 2020."),
    ("Jan 2022", "101", "% of full time", no_share),
    ("Jan 2022", "", "% of full time", no_share),
  )

  tab = open_with([varied_analyst])
  tab.click("Edit Analyst")
  add_change(tab, from, load)
  tab.click("Save")
  expect tab.is_visible(message) and tab.is_focused("Change 3 {field}")
  expect stored(tab).entries == [varied_analyst]
}

test "an entry can start on leave, but can't be all leave" {
  tab = open_with([varied_analyst])
  click_each(tab, ["Edit Analyst", "Remove change 2", "Remove change 1"])
  tab.type("% of full time", "0")
  tab.click("Save")
  expect tab.is_visible("An entry can't be all leave.") and tab.is_focused("% of full time")
  expect stored(tab).entries == [varied_analyst]
  add_change(tab, "Mar 2018", "80")
  tab.click("Save")
  expect stored(tab).entries
    == [Entry { ..varied_analyst, load: 0, changes: [hours_from("Mar 2018", 80)] }]
}

test "a warning about a change or the starting share is in sight on a phone" {
  set_time_limit(120s)
  tab = open_with([varied_analyst])
  tab.resize(360, 740)
  tab.click("Edit Analyst")
  (field, typed) = each(("Change 2 from", "Jan 2024"), ("% of full time", "20 days"))
  tab.type(field, typed)
  tab.press("enter")
  warning = tab.bounding_box(css("dialog .alert"))
  expect warning.y > 0.0 and warning.y + warning.height < 740.0
  expect tab.bounding_box(field).y > 0.0
}
