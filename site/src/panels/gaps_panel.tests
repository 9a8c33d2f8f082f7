import test_tabs { css, open_tab }

with test_tabs

test "a gap names the hidden entry that would shorten it" {
  tab = open_tab("/")
  tab.click("Gaps")
  expect tab.texts(css(".gaps header > *"))
    == ["Apr 2020 – Jan 2021", "10 mo", "Jul 2018 – Sep 2018", "3 mo"]
  expect tab.texts(css(".masks header > *")) == ["Dec 2021 – Mar 2022", "4 mo"]
  expect tab.texts(css(".gaps p span"))
    == ["Cycle courier ran then, and is hidden.", "Bookseller ran then, and is hidden."]
  tab.click("Bring back Cycle courier")
  tab.click("Bring back Bookseller")
  expect tab.texts(css(".gaps header > *")) == ["Apr 2020 – Jun 2020", "3 mo"]
  expect tab.is_visible("Nothing in your history ran then.")
  tab.click("Write this draft's dates as years only")
  expect tab.is_visible("This draft shows no gaps.")
  expect tab.texts(css(".masks strong")) == ["4 mo", "3 mo"]
}
