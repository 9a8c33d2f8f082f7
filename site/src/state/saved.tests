import test_tabs { css }
import /site/src/rules/samples { analyst }
import /site/src/steps { captions, open_with, skill_rows }

with test_tabs

test "when the browser's storage is full, a form saves into the page and closes, with a notice" {
  tab = open_with([analyst])
  tab.set_storage_full(true)
  tab.click("Edit Analyst")
  tab.type("% of full time", "50")
  tab.click("Save")
  expect tab.count(css("dialog")) == 0 and skill_rows(tab)[0] == "SQL: 4 yr, 2 yr"
  expect tab.is_visible("Your changes couldn't be saved on this device.")
  tab.reload()
  expect skill_rows(tab)[0] == "SQL: 4 yr, 4 yr"
}

test "Undo keeps the last 200 steps" {
  set_time_limit(120s)
  tab = open_with([analyst])
  for _ in 0..201 { tab.press_in(css(".bar"), "right") }
  expect captions(tab) == ["Oct 2036 – Sep 2040"]
  for _ in 0..200 { tab.click("Undo") }
  expect captions(tab) == ["Feb 2020 – Jan 2024"] and tab.is_disabled("Undo")
}
