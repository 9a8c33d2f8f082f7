import test_tabs { becomes_true, css, open_tab }
import ./steps { captions, open_with, stored, temping }

with test_tabs

test "the untouched example makes way without a question, and every panel says what to do" {
  tab = open_tab("/")
  tab.click("Start your own")
  expect captions(tab).is_empty() and tab.is_visible("See an example")
  for topic in ["Skills", "Posting", "Résumé"] {
    tab.click(topic)
    expect tab.count(css(".topic .empty")) == 1
  }

  tab.click("See an example")
  expect captions(tab).size == 8
}

test "starting over asks first, and can be undone" {
  tab = open_with(temping)
  expect not tab.is_visible("Start your own")
  tab.click("Start over")
  tab.click("Cancel")
  expect stored(tab).entries == temping
  tab.click("Start over")
  tab.click("Replace them")
  expect stored(tab).entries.is_empty()
  tab.click("Undo")
  expect stored(tab).entries == temping
}

test "a backup carries everything to another browser" {
  tab = open_with(temping)
  tab.click("Hide Bakery")
  tab.click("Save a backup")
  other = open_tab("/", browser: "laptop")
  other.add_file("backup.json", "application/json", tab.downloads()[0].body)
  other.type(css("input[type=file]"), "backup.json")
  expect becomes_true(5s, () => other.is_visible("Show Bakery"))
  expect stored(other) == stored(tab)
}

test "a file that isn't a backup changes nothing" {
  tab = open_with(temping)
  tab.add_file("other.json", "application/json", `{"entries": 3}`.bytes)
  tab.type(css("input[type=file]"), "other.json")
  expect becomes_true(5s, () => tab.has_text(css(".toast"), "That file isn't a backup"))
  expect stored(tab).entries == temping
}
