import test_tabs { css, open_tab }

with test_tabs

test "a first visit shows the example, with the latest entry first" {
  tab = open_tab("/")
  expect tab.texts(css(".entry .caption"))[..3]
    == ["Mar 2023 – Present · 80%", "Sep 2024 – Feb 2026 · 20%", "Apr 2022 – Aug 2023 · 60%"]
  expect tab.count(css(".entry")) == 8
}
