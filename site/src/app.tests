import test_tabs { css, open_tab }
import ./rules/samples { job }
import ./steps { captions, drawn_gaps, fill_in, group, open_with, pick, stored }

with test_tabs

test "a first visit shows the example, with the latest entry first" {
  tab = open_tab("/")
  expect tab.texts(css(".entry .caption"))[..3]
    == ["Mar 2023 – Present · 80%", "Sep 2024 – Feb 2026 · 20%", "Apr 2022 – Aug 2023 · 60%"]
  expect tab.count(css(".entry")) == 8
}

test "a typed entry is drawn, and is still there after a reload" {
  tab = open_with([])
  tab.click("Add entry")
  fill_in(tab, [("Title", "Tutor"), ("From", "9/2021"), ("To", "present"), ("Kind", "Contract")])
  fill_in(tab, [("% of full time", "25"), ("Skill 1", "French"), ("Skill 1 to", "Jun 2022")])
  tab.click("Save")
  tab.reload()
  expect tab.texts(css(".entry .name > *")) == ["Tutor", "Contract"]
  expect captions(tab) == ["Sep 2021 – Present · 25%"]
  expect tab.attribute(css(".stripe"), "data-tip") == "French, Sep 2021 – Jun 2022"
}

test "a mistake is explained, and its field gets the focus" {
  tab = open_with([job("Tutor", "Jan 2020 to Dec 2020", skills: ["French"])])
  tab.click("Edit Tutor")
  tab.type("Skill 1 from", "Dec 2019")
  tab.click("Save")
  expect tab.is_visible("French has to fall within this entry's dates, Jan 2020 – Dec 2020.")
  expect tab.is_focused("Skill 1 from")
  tab.type("From", "Dec 2019")
  tab.click("Save")
  expect captions(tab) == ["Dec 2019 – Dec 2020"]
}

test "removing a skill's row keeps the others" {
  tab = open_with([job("Tutor", "Jan 2020 to Dec 2020", skills: ["French", "Latin", "Greek"])])
  tab.click("Edit Tutor")
  tab.click("Remove skill 3")
  tab.click("Remove skill 1")
  tab.click("Add a skill")
  expect tab.is_focused("Skill 2")
  tab.type("Skill 2", "Welsh")
  tab.click("Save")
  expect stored(tab).skills() == ["Latin", "Welsh"]
}

test "Escape asks before it loses a half-filled form" {
  tab = open_with([])
  tab.press("n")
  tab.type("Title", "Tutor")
  tab.press("escape")
  tab.click("Keep editing")
  expect tab.value("Title") == "Tutor"
  tab.press("escape")
  tab.click("Discard")
  expect tab.count(css("dialog")) == 0 and captions(tab).is_empty()
}

test "a deletion can be undone and redone, and saving no change isn't a step" {
  tab = open_with([job("Tutor", "Jan 2020 to Dec 2020")])
  tab.click("Edit Tutor")
  tab.click("Save")
  expect tab.is_disabled("Undo")
  tab.click("Edit Tutor")
  tab.click("Delete entry")
  expect captions(tab).is_empty()
  tab.press("ctrl+z")
  expect captions(tab) == ["Jan 2020 – Dec 2020"]
  tab.click("Redo")
  expect stored(tab).entries.is_empty()
}

test "two tabs with forms open keep each other's work, and Undo can't erase it" {
  first = open_with([job("Tutor", "Jan 2020 to Dec 2020")])
  second = open_tab("/")
  first.click("Edit Tutor")
  second.click("Add entry")
  first.type("To", "Mar 2021")
  fill_in(second, [("Title", "Cook"), ("From", "May 2022"), ("To", "May 2022")])
  first.click("Save")
  second.click("Save")
  for tab in [first, second] { expect captions(tab) == ["May 2022", "Jan 2020 – Mar 2021"] }
  expect first.is_disabled("Undo")
}

const temping = [
  job("Archive", "Jan 2018 to Dec 2019", skills: ["Excel"]),
  job("Bakery", "Jan 2020 to Mar 2020", load: 50, skills: ["Excel"]),
  job("Clinic", "Sep 2020 to Dec 2020", skills: ["SQL"]),
  job("Depot", "Jan 2021 to present", load: 50, skills: ["SQL"]),
]

test "hiding an entry opens a gap in that draft alone" {
  tab = open_with(temping)
  tab.click("New draft")
  tab.type("Name", "Short")
  tab.press("enter")
  tab.click("Hide Clinic")
  tab.reload()
  expect drawn_gaps(tab) == ["Gap: Apr 2020 – Dec 2020, 9 mo"]
  tab.click(css("[role=tab] b", text: "Everything"))
  expect drawn_gaps(tab) == ["Gap: Apr 2020 – Aug 2020, 5 mo"]
  expect stored(tab).entries == temping
}

test "a group masks a gap, takes no dates from a hidden member, and can be taken apart" {
  tab = open_with(temping)
  group(tab, "Temping", ["Bakery", "Clinic"])
  expect tab.texts(css(".group > .lane .caption")) == ["Jan 2020 – Dec 2020"]
  expect drawn_gaps(tab) == ["Looks filled: Apr 2020 – Aug 2020, 5 mo"]
  tab.click("Hide Bakery")
  expect tab.texts(css(".group > .lane .caption")) == ["Sep 2020 – Dec 2020"]
  tab.click("Show Bakery")
  tab.click("Edit group Temping")
  tab.click("Ungroup")
  expect drawn_gaps(tab) == ["Gap: Apr 2020 – Aug 2020, 5 mo"]
  expect stored(tab).entries == temping
}

test "a group needs a heading and two entries" {
  tab = open_with(temping)
  tab.click("Group")
  for title in ["Bakery", "Clinic"] { tab.click("Include {title}") }
  expect tab.is_disabled("Save")
  tab.type("Heading", "Temping")
  expect tab.is_enabled("Save")
  tab.click("Include Clinic")
  expect tab.is_disabled("Save")
}

test "a draft can be copied, renamed and deleted, but not the last" {
  tab = open_with(temping)
  tab.click("Hide Depot")
  pick(tab, "This draft", "Duplicate…")
  tab.click("Save")
  pick(tab, "This draft", "Rename…")
  tab.type("Name", " Second ")
  tab.click("Save")
  expect tab.texts(css(".draft-bar [role=tab] > *")) == ["Everything", "2 gaps", "Second", "2 gaps"]
  pick(tab, "This draft", "Delete draft")
  expect stored(tab).drafts.map(draft => draft.name) == ["Everything"]
  tab.click("This draft")
  expect tab.is_disabled("Delete draft")
}
