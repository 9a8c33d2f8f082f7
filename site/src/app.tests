import clock { FakeClock }
import test_tabs { css, open_tab, wait }
import ./rules/samples { job }
import ./steps { captions, click_each, fill_in, open_with, skill_rows, stored }

with test_tabs

test "a first visit shows the example, with the latest entry first" {
  tab = open_tab("/")
  expect tab.texts(css(".entry .caption"))[..3]
    == ["Mar 2023 – Present · 80%", "Sep 2024 – Feb 2026 · 20%", "Apr 2022 – Aug 2023 · 60%"]
  expect tab.count(css(".entry")) == 8
}

test "a deletion can be undone and redone, and saving no change isn't a step" {
  tab = open_with([job("Tutor", "Jan 2020 to Dec 2020")])
  tab.click("Edit Tutor")
  tab.click("Save")
  expect tab.is_disabled("Undo")
  tab.click("Edit Tutor")
  tab.click("Delete entry")
  expect captions(tab).is_empty()
  tab.press("ctrl+z")
  expect captions(tab) == ["Jan 2020 – Dec 2020"]
  tab.click("Redo")
  expect stored(tab).entries.is_empty()
}

test "two tabs with forms open keep each other's work, and Undo can't erase it" {
  first = open_with([job("Tutor", "Jan 2020 to Dec 2020")])
  second = open_tab("/")
  first.click("Edit Tutor")
  second.click("Add entry")
  first.type("To", "Mar 2021")
  fill_in(second, [("Title", "Cook"), ("From", "May 2022"), ("To", "May 2022")])
  first.click("Save")
  second.click("Save")
  for tab in [first, second] { expect captions(tab) == ["May 2022", "Jan 2020 – Mar 2021"] }
  expect first.is_disabled("Undo")
}

test "the page and its table fit a phone" {
  tab = open_tab("/")
  tab.resize(360, 740)
  expect not tab.overflows_horizontally(css(".skills"))
  for topic in ["Skills", "Gaps", "Posting", "Résumé"] {
    tab.click(topic)
    expect not tab.overflows_horizontally(css("html"))
  }
}

const half_an_hour_before_april = 1_806_535_800_000

test "a month counts once it ends, even in an open tab"
    with Clock = FakeClock { ms: half_an_hour_before_april } {
  tab = open_with([job("Tutor", "Jan 2027 to present", skills: ["French"])])
  expect skill_rows(tab) == ["French: 2 mo, 2 mo"]
  wait(1h)
  expect skill_rows(tab) == ["French: 3 mo, 3 mo"]
}

test "no run of clicks and keys breaks the page" {
  set_time_limit(300s)
  open_tab("/").run_random_steps(150)
}

test "a form that was left open doesn't erase a skill that another tab has marked since" {
  first = open_with([job("Tutor", "Jan 2020 to Dec 2020")])
  second = open_tab("/")
  first.click("Edit Tutor")
  click_each(second, ["Skills of Tutor", "Mark a skill"])
  second.type("Skill", "French")
  second.click("Save")
  first.click("Save")
  expect stored(first).skills() == ["French"]
}

test "whatever has a tooltip can take the focus, unless it's written out elsewhere" {
  tab = open_tab("/")
  click_each(tab, ["Trace SQL", "Skills of Data analyst"])
  for topic in ["Skills", "Gaps", "Posting", "Résumé"] {
    tab.click(topic)

    // A stripe's dates are in its opened entry, and the reader's gaps are under Gaps.
    expect tab.count(css("[data-tip]"))
      == tab.count(css("[data-tip]:is(button, [tabindex='0'], .stripe, .reader *)"))
  }
}
