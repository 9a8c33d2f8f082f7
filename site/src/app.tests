import test_tabs { css, open_tab }
import ./rules/samples { job }
import ./steps { captions, drawn_gaps, fill_in, group, open_with, pick, skill_rows, stored }

with test_tabs

test "a first visit shows the example, with the latest entry first" {
  tab = open_tab("/")
  expect tab.texts(css(".entry .caption"))[..3]
    == ["Mar 2023 – Present · 80%", "Sep 2024 – Feb 2026 · 20%", "Apr 2022 – Aug 2023 · 60%"]
  expect tab.count(css(".entry")) == 8
}

test "a typed entry is drawn, and is still there after a reload" {
  tab = open_with([])
  tab.click("Add entry")
  fill_in(tab, [("Title", "Tutor"), ("From", "9/2021"), ("To", "present"), ("Kind", "Contract")])
  fill_in(tab, [("% of full time", "25"), ("Skill 1", "French"), ("Skill 1 to", "Jun 2022")])
  tab.click("Save")
  tab.reload()
  expect tab.texts(css(".entry .name > *")) == ["Tutor", "Contract"]
  expect captions(tab) == ["Sep 2021 – Present · 25%"]
  expect tab.attribute(css(".stripe"), "data-tip") == "French, Sep 2021 – Jun 2022"
}

test "a mistake is explained, and its field gets the focus" {
  tab = open_with([job("Tutor", "Jan 2020 to Dec 2020", skills: ["French"])])
  tab.click("Edit Tutor")
  tab.type("Skill 1 from", "Dec 2019")
  tab.click("Save")
  expect tab.is_visible("French has to fall within this entry's dates, Jan 2020 – Dec 2020.")
  expect tab.is_focused("Skill 1 from")
  tab.type("From", "Dec 2019")
  tab.click("Save")
  expect captions(tab) == ["Dec 2019 – Dec 2020"]
}

test "removing a skill's row keeps the others" {
  tab = open_with([job("Tutor", "Jan 2020 to Dec 2020", skills: ["French", "Latin", "Greek"])])
  tab.click("Edit Tutor")
  tab.click("Remove skill 3")
  tab.click("Remove skill 1")
  tab.click("Add a skill")
  expect tab.is_focused("Skill 2")
  tab.type("Skill 2", "Welsh")
  tab.click("Save")
  expect stored(tab).skills() == ["Latin", "Welsh"]
}

test "Escape asks before it loses a half-filled form" {
  tab = open_with([])
  tab.press("n")
  tab.type("Title", "Tutor")
  tab.press("escape")
  tab.click("Keep editing")
  expect tab.value("Title") == "Tutor"
  tab.press("escape")
  tab.click("Discard")
  expect tab.count(css("dialog")) == 0 and captions(tab).is_empty()
}

test "a deletion can be undone and redone, and saving no change isn't a step" {
  tab = open_with([job("Tutor", "Jan 2020 to Dec 2020")])
  tab.click("Edit Tutor")
  tab.click("Save")
  expect tab.is_disabled("Undo")
  tab.click("Edit Tutor")
  tab.click("Delete entry")
  expect captions(tab).is_empty()
  tab.press("ctrl+z")
  expect captions(tab) == ["Jan 2020 – Dec 2020"]
  tab.click("Redo")
  expect stored(tab).entries.is_empty()
}

test "two tabs with forms open keep each other's work, and Undo can't erase it" {
  first = open_with([job("Tutor", "Jan 2020 to Dec 2020")])
  second = open_tab("/")
  first.click("Edit Tutor")
  second.click("Add entry")
  first.type("To", "Mar 2021")
  fill_in(second, [("Title", "Cook"), ("From", "May 2022"), ("To", "May 2022")])
  first.click("Save")
  second.click("Save")
  for tab in [first, second] { expect captions(tab) == ["May 2022", "Jan 2020 – Mar 2021"] }
  expect first.is_disabled("Undo")
}

const temping = [
  job("Archive", "Jan 2018 to Dec 2019", skills: ["Excel"]),
  job("Bakery", "Jan 2020 to Mar 2020", load: 50, skills: ["Excel"]),
  job("Clinic", "Sep 2020 to Dec 2020", skills: ["SQL"]),
  job("Depot", "Jan 2021 to present", load: 50, skills: ["SQL"]),
]

test "hiding an entry opens a gap in that draft alone" {
  tab = open_with(temping)
  tab.click("New draft")
  tab.type("Name", "Short")
  tab.press("enter")
  tab.click("Hide Clinic")
  tab.reload()
  expect drawn_gaps(tab) == ["Gap: Apr 2020 – Dec 2020, 9 mo"]
  tab.click(css("[role=tab] b", text: "Everything"))
  expect drawn_gaps(tab) == ["Gap: Apr 2020 – Aug 2020, 5 mo"]
  expect stored(tab).entries == temping
}

test "a group masks a gap, takes no dates from a hidden member, and can be taken apart" {
  tab = open_with(temping)
  group(tab, "Temping", ["Bakery", "Clinic"])
  expect tab.texts(css(".group > .lane .caption")) == ["Jan 2020 – Dec 2020"]
  expect drawn_gaps(tab) == ["Looks filled: Apr 2020 – Aug 2020, 5 mo"]
  tab.click("Hide Bakery")
  expect tab.texts(css(".group > .lane .caption")) == ["Sep 2020 – Dec 2020"]
  tab.click("Show Bakery")
  tab.click("Edit group Temping")
  tab.click("Ungroup")
  expect drawn_gaps(tab) == ["Gap: Apr 2020 – Aug 2020, 5 mo"]
  expect stored(tab).entries == temping
}

test "a group needs a heading and two entries" {
  tab = open_with(temping)
  tab.click("Group")
  for title in ["Bakery", "Clinic"] { tab.click("Include {title}") }
  expect tab.is_disabled("Save")
  tab.type("Heading", "Temping")
  expect tab.is_enabled("Save")
  tab.click("Include Clinic")
  expect tab.is_disabled("Save")
}

test "a draft can be copied, renamed and deleted, but not the last" {
  tab = open_with(temping)
  tab.click("Hide Depot")
  pick(tab, "This draft", "Duplicate…")
  tab.click("Save")
  pick(tab, "This draft", "Rename…")
  tab.type("Name", " Second ")
  tab.click("Save")
  expect tab.texts(css(".draft-bar [role=tab] > *")) == ["Everything", "2 gaps", "Second", "2 gaps"]
  pick(tab, "This draft", "Delete draft")
  expect stored(tab).drafts.map(draft => draft.name) == ["Everything"]
  tab.click("This draft")
  expect tab.is_disabled("Delete draft")
}

// In the example, SQL is 12 months at 60%, 10 at 100%, 11 at 60%, 6 at 140% and 42 at 80%. That's
// 81 months, and 63.4 at full time. The others were worked out in the same way.
test "the example's totals are those worked out by hand" {
  tab = open_tab("/")
  expect skill_rows(tab) == [
    "SQL: 6 yr 9 mo, 5 yr 3 mo", "Python: 4 yr 2 mo, 3 yr 10 mo", "Mapping: 4 yr 4 mo, 2 yr 8 mo",
    "Tableau: 2 yr 4 mo, 1 yr 9 mo", "Excel: 1 yr 6 mo, 10 mo",
  ]
  expect tab.texts(css(".skill small")) == ["1 yr 6 mo with nothing hidden"]
}

test "hiding takes an entry's months away, and grouping adds none" {
  tab = open_with(temping)
  before: List<Text> = ["SQL: 6 yr 6 mo, 3 yr 5 mo", "Excel: 2 yr 3 mo, 2 yr 1 mo"]
  expect skill_rows(tab) == before
  group(tab, "Temping", ["Archive", "Clinic"])
  expect skill_rows(tab) == before
  tab.click("Hide Depot")
  expect skill_rows(tab) == ["Excel: 2 yr 3 mo, 2 yr 1 mo", "SQL: 4 mo, 4 mo"]
}

test "tracing a skill shows where it's capped" {
  tab = open_tab("/")
  tab.click("Trace Tableau")
  expect List.filled_by(3, at => tab.name_of(css(".level:nth-child({at + 2})"))) == [
    "Apr 2022 – Feb 2023: 60%",
    "Mar 2023 – Aug 2023: 140%, counted as 100%",
    "Sep 2023 – Jul 2024: 80%",
  ]
  expect tab.count(css(".level")) == 3 and tab.count(css(".excess")) == 1
  tab.click("Stop tracing")
  expect tab.count(css(".level")) == 0
}

test "merged skills count their shared months once" {
  tab = open_with([job("Depot", "Jan 2020 to Dec 2020", load: 50, skills: ["Postgres", "SQL"])])
  tab.click("Trace Postgres")
  tab.click("Rename Postgres")
  tab.type("Name", "SQL")
  tab.click("Save")
  expect skill_rows(tab) == ["SQL: 1 yr, 6 mo"] and tab.is_visible("Rename SQL")
}

test "a gap names the hidden entry that would shorten it" {
  tab = open_tab("/")
  tab.click("Gaps")
  expect tab.texts(css(".gaps header > *"))
    == ["Apr 2020 – Jan 2021", "10 mo", "Jul 2018 – Sep 2018", "3 mo"]
  expect tab.texts(css(".masks header > *")) == ["Dec 2021 – Mar 2022", "4 mo"]
  expect tab.texts(css(".gaps p span"))
    == ["Cycle courier ran then, and is hidden.", "Bookseller ran then, and is hidden."]
  tab.click("Bring back Cycle courier")
  tab.click("Bring back Bookseller")
  expect tab.texts(css(".gaps header > *")) == ["Apr 2020 – Jun 2020", "3 mo"]
  expect tab.is_visible("Nothing in your history ran then.")
  tab.click("Write this draft's dates as years only")
  expect tab.is_visible("This draft shows no gaps.")
  expect tab.texts(css(".masks strong")) == ["4 mo", "3 mo"]
}

test "the example's posting is judged on paid, full-time months" {
  tab = open_tab("/")
  tab.click("Posting")
  expect tab.texts(css(".requirement strong")) == ["Met", "1 yr short", "3 mo short", "2 mo short"]
  expect tab.texts(css(".credit")) == [
    "5 yr 3 mo of the 5 yr asked for", "3 yr of the 4 yr asked for",
    "1 yr 9 mo of the 2 yr asked for", "10 mo of the 1 yr asked for",
  ]

  // Python has 36.4 months, so it needs another 15 at 80%.
  expect tab.texts(css(".prospect"))
    == ["If you carry on as you are, it's met from Jun 2028.", "Your hidden entries would meet it."]
  expect tab.texts(css(".draft-bar small")) == ["2 gaps · meets 2 of 4", "2 gaps · meets 1 of 4"]
}

test "a posting's terms change what counts" {
  tab = open_tab("/")
  tab.click("Posting")
  tab.click("Count part-time months in full")
  expect tab.texts(css(".requirement strong")) == ["Met", "4 mo short", "Met", "Met"]
  expect tab.is_visible("It's met if study and unpaid work count.")
  tab.click("Count study and unpaid work")
  expect tab.texts(css(".requirement strong")) == ["Met", "Met", "Met", "Met"]
}

test "a typed posting is checked, compared and deleted" {
  tab = open_with(temping)
  tab.click("Posting")
  tab.click("Add a posting")
  fill_in(tab, [("Title", "Clerk"), ("Skills 1", "excel")])
  tab.click("Save")
  expect tab.is_visible("Write how long it asks for, such as 3 years or 18 months.")
  tab.type("Length 1", "26 months")
  tab.click("Add a requirement")
  tab.type("Length 2", "5")
  tab.click("Add a requirement")
  fill_in(tab, [("Length 3", "1"), ("Skills 3", "Rust")])
  tab.click("Save")

  // Excel comes to 25.5 months, which mustn't pass for 26.
  expect tab.texts(css(".requirement header > :not(svg)"))
    == ["Excel", "1 mo short", "Any experience", "Met", "Rust", "1 yr short"]
  expect tab.texts(css(".prospect")) == ["No entry has a skill by this name."]
  tab.click("Edit posting")
  tab.click("Delete posting")
  expect tab.is_visible("Add a posting to see which of its requirements this draft supports.")
}

test "a pasted posting fills in the form, once" {
  tab = open_with(temping)
  tab.click("Posting")
  tab.click("Add a posting")
  fill_in(tab, [("Title", "Clerk"), ("Text of the posting", "We're friendly.")])
  tab.click("Find its requirements")
  expect tab.is_visible("Found nothing like “3 years of SQL”. You can type them in below.")
  tab.type("Text of the posting", "- 3+ years of SQL or Oracle\n- Excel (30 months)")
  for _ in 0..2 { tab.click("Find its requirements") }
  tab.click("Save")
  expect tab.texts(css(".requirement header > :not(svg)"))
    == ["SQL or Oracle", "Met", "Excel", "5 mo short"]
}

test "the résumé that's shown is the one that's copied and downloaded" {
  tab = open_with(temping)
  tab.click("Hide Archive")
  group(tab, "Temping", ["Bakery", "Clinic"])
  tab.click("Résumé")
  expect tab.texts(css(".paper header > *")) == [
    "Depot (part-time)",
    "Jan 2021 – Present",
    "Temping",
    "Jan 2020 – Dec 2020",
    "Clinic",
    "Bakery (part-time)",
  ]
  expect tab.texts(css(".paper .totals li")) == ["SQL: 3 yr 5 mo", "Excel: 1 mo"]
  tab.click("Copy")
  tab.click("Download")
  file = tab.downloads()[0]
  text = file.text()
  expect file.name == "Everything.txt" and tab.copied() == text
  expect text.contains("\nTemping | Jan 2020 – Dec 2020\n") and not text.contains("Archive")
}

test "a printout has the résumé and not the hidden entries" {
  tab = open_tab("/")
  tab.click("Résumé")
  expect tab.is_visible("Cycle courier")
  tab.set_printing(true)
  expect tab.is_visible("Freelance analyst") and not tab.is_visible("Cycle courier")
}
