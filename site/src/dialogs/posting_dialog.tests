import test_tabs { css }
import /site/src/steps { fill_in, open_with, temping }

with test_tabs

test "a typed posting is checked, compared and deleted" {
  tab = open_with(temping)
  tab.click("Posting")
  tab.click("Add a posting")
  fill_in(tab, [("Title", "Clerk"), ("Skills 1", "excel")])
  tab.click("Save")
  expect tab.is_visible("Write how long it asks for, such as 3 years or 18 months.")
  tab.type("Length 1", "26 months")
  tab.click("Add a requirement")
  tab.type("Length 2", "5")
  tab.click("Add a requirement")
  fill_in(tab, [("Length 3", "1"), ("Skills 3", "Rust")])
  tab.click("Save")

  // Excel comes to 25.5 months, which mustn't pass for 26.
  expect tab.texts(css(".requirement header > :not(svg)"))
    == ["Excel", "1 mo short", "Any experience", "Met", "Rust", "1 yr short"]
  expect tab.texts(css(".prospect")) == ["No entry has a skill by this name."]
  tab.click("Edit posting")
  tab.click("Delete posting")
  expect tab.is_visible("Add a posting to see which of its requirements this draft supports.")
}

test "a pasted posting fills in the form, once" {
  tab = open_with(temping)
  tab.click("Posting")
  tab.click("Add a posting")
  fill_in(tab, [("Title", "Clerk"), ("Text of the posting", "We're friendly.")])
  tab.click("Find its requirements")
  expect tab.is_visible("Found nothing like “3 years of SQL”. You can type them in below.")
  tab.type("Text of the posting", "- 3+ years of SQL or Oracle\n- Excel (30 months)")
  for _ in 0..2 { tab.click("Find its requirements") }
  tab.click("Save")
  expect tab.texts(css(".requirement header > :not(svg)"))
    == ["SQL or Oracle", "Met", "Excel", "5 mo short"]
}
