import test_tabs { css, open_tab }
import ./steps { click_each, drawn_gaps, open_with, stored, temping }

with test_tabs

test "hiding an entry opens a gap in that draft alone" {
  tab = open_with(temping)
  tab.click("New draft")
  tab.type("Name", "Short")
  tab.press("enter")
  tab.click("Hide Clinic")
  tab.reload()
  expect drawn_gaps(tab) == ["Gap: Apr 2020 – Dec 2020, 9 mo"]
  tab.click(css("[role=tab] b", text: "General"))
  expect drawn_gaps(tab) == ["Gap: Apr 2020 – Aug 2020, 5 mo"]
  expect stored(tab).entries == temping
}

test "a draft can be copied, renamed and deleted, but not the last" {
  tab = open_with(temping)
  tab.click("Hide Depot")
  click_each(tab, ["This draft", "Duplicate…"])
  tab.click("Save")
  click_each(tab, ["This draft", "Rename…"])
  tab.type("Name", " Second ")
  tab.click("Save")
  expect tab.texts(css(".draft-bar [role=tab] > *")) == ["General", "2 gaps", "Second", "2 gaps"]
  click_each(tab, ["This draft", "Delete draft"])
  expect stored(tab).drafts.map(draft => draft.name) == ["General"]
  tab.click("This draft")
  expect tab.is_disabled("Delete draft")
}

test "a draft that's added in another tab doesn't take over this one's résumé" {
  tab = open_with(temping)
  click_each(tab, ["Hide Clinic", "Résumé"])
  other = open_tab("/")
  other.click("New draft")
  other.type("Name", "Everything")
  other.click("Save")
  tab.click("Copy")
  copied = tab.copied() else panic("nothing was copied")
  expect copied.contains("Depot") and not copied.contains("Clinic")
}
