import test_tabs { BrowserTab, css }
import /site/src/rules/reshape { with_stretch }
import /site/src/rules/samples { job, span }
import /site/src/steps { analyst, captions, notices, open_with, skill_rows }

with test_tabs

const ongoing = with_stretch(
  job("Analyst", "Mar 2024 to present", skills: ["SQL"]),
  "Python",
  span("Jan 2026 to present"),
)

fn press_on_bar(tab: BrowserTab, keys: [Str]) {
  for key in keys { tab.press_in(css(".bar"), key) }
}

test "a later start names the skill that it trims, in one notice, and Undo brings it back" {
  tab = open_with([ongoing])
  press_on_bar(tab, ["right"])
  expect captions(tab) == ["Apr 2024 – Present"]
  expect skill_rows(tab) == ["SQL: 2 yr 11 mo, 2 yr 11 mo", "Python: 1 yr 2 mo, 1 yr 2 mo"]
  expect notices(tab) == ["That took time off SQL. Undo brings it back."]
  press_on_bar(tab, ["right", "right"])
  expect notices(tab) == ["That took time off SQL. Undo brings it back."]
  for _ in 0..3 { tab.click("Undo") }
  expect skill_rows(tab) == ["SQL: 3 yr, 3 yr", "Python: 1 yr 2 mo, 1 yr 2 mo"]
}

test "moving the start back again leaves the notice, since the month is still lost" {
  tab = open_with([ongoing])
  press_on_bar(tab, ["right", "left"])
  expect captions(tab) == ["Mar 2024 – Present"]
  expect notices(tab) == ["That took time off SQL. Undo brings it back."]
}

test "an earlier end names each skill that it trims" {
  tab = open_with([analyst])
  press_on_bar(tab, ["shift+left"])
  expect skill_rows(tab) == ["SQL: 3 yr 11 mo, 3 yr 11 mo", "Python: 11 mo, 11 mo"]
  expect notices(tab) == ["That took time off SQL and Python. Undo brings it back."]
}

test "a later end gives no notice" {
  tab = open_with([analyst])
  press_on_bar(tab, ["shift+right"])
  expect captions(tab) == ["Jan 2020 – Jan 2024"] and notices(tab).is_empty()
}
