import test_tabs { css, open_tab }
import /site/src/steps { click_each, drawn_gaps, make_group, open_with, stored, temping }

with test_tabs

test "a group covers a gap, takes no dates from a hidden member, and can be taken apart" {
  tab = open_with(temping)
  make_group(tab, "Temping", ["Bakery", "Clinic"])
  expect tab.texts(css(".group > .lane .caption")) == ["Jan 2020 – Dec 2020"]
  expect drawn_gaps(tab) == ["Looks filled: Apr 2020 – Aug 2020, 5 mo"]
  tab.click("Hide Bakery")
  expect tab.texts(css(".group > .lane .caption")) == ["Sep 2020 – Dec 2020"]
  tab.click("Show Bakery")
  tab.click("Edit group Temping")
  tab.click("Ungroup")
  expect drawn_gaps(tab) == ["Gap: Apr 2020 – Aug 2020, 5 mo"]
  expect stored(tab).entries == temping
}

test "a group needs a heading and two entries" {
  tab = open_with(temping)
  tab.click("Group")
  for title in ["Bakery", "Clinic"] { tab.click("Include {title}") }
  expect tab.is_disabled("Save")
  tab.type("Heading", "Temping")
  expect tab.is_enabled("Save")
  tab.click("Include Clinic")
  expect tab.is_disabled("Save")
}

test "a group that lists its entries' dates shows the gap between them" {
  tab = open_with(temping)
  make_group(tab, "Temping", ["Bakery", "Clinic"])
  tab.click("Edit group Temping")
  tab.click("List each entry's own dates")
  tab.click("Save")
  expect drawn_gaps(tab) == ["Gap: Apr 2020 – Aug 2020, 5 mo"]
}

test "Escape doesn't lose a group that's half made" {
  tab = open_with(temping)
  tab.click("Group")
  tab.type("Heading", "Temping")
  for title in ["Bakery", "Clinic"] { tab.click("Include {title}") }
  tab.press("escape")
  tab.click("Keep editing")
  expect tab.value("Heading") == "Temping" and tab.is_checked("Include Clinic")
}

test "a group whose draft another tab deleted stays in its form, which says why" {
  tab = open_with(temping[..2])
  tab.click("New draft")
  tab.type("Name", "Second")
  tab.click("Save")
  tab.click("Group")
  tab.type("Heading", "Freelance")
  for title in ["Archive", "Bakery"] { tab.click("Include {title}") }
  other = open_tab("/")
  click_each(other, ["This draft", "Delete draft"])
  theirs = stored(other)
  tab.click("Save")
  expect not tab.is_visible("Save anyway")
  expect tab.texts(css("dialog .alert"))
    == ["This can't be saved, since its draft was deleted in another tab."]
  expect tab.value("Heading") == "Freelance" and stored(tab) == theirs

  other.click("Undo")
  expect tab.count(css("dialog .alert")) == 0
  tab.click("Save")
  expect stored(tab).drafts[1].groups.map(group => group.title) == ["Freelance"]
}

test "a group whose entries another tab deleted stays in its form, which says why" {
  tab = open_with(temping[..2])
  tab.click("Group")
  tab.type("Heading", "Freelance")
  for title in ["Archive", "Bakery"] { tab.click("Include {title}") }
  other = open_tab("/")
  for title in ["Archive", "Bakery"] { click_each(other, ["Edit {title}", "Delete entry"]) }
  tab.click("Save")
  expect tab.value("Heading") == "Freelance"
  expect tab.texts(css("dialog .alert"))
    == ["This can't be saved, since the entries that you chose were deleted in another tab."]
}
