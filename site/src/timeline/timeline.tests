import test_tabs { BrowserTab, css, open_tab }
import /site/src/rules/entry { with_stretch }
import /site/src/rules/samples { due_back, hours_from, job, span, varied_analyst }
import /site/src/steps {
  captions, click_each, drag, drawn_gaps, entry_track, hold, notices, open_with, point_at, popups,
  resume_entries, runs_under, skill_rows, stored,
}

with test_tabs

// With this entry, the axis runs from January 2020 to December 2027.
const planner = job("Planner", "Jan 2021 to Dec 2022", skills: ["SQL"])

fn open_wide() -> BrowserTab {
  tab = open_with([planner])
  tab.resize(1440, 900)
  tab
}

test "a bar and a gap are drawn under their own years" {
  tab = open_wide()
  year = tab.bounding_box(css(".year", text: "2021"))
  (bar, gap) = (tab.bounding_box(css(".bar")), tab.bounding_box(css(".reader .gap")))
  expect (bar.x - year.x).abs() < 1.0 and (bar.width - year.width * 2.0).abs() < 1.0
  expect (gap.x - bar.x - bar.width).abs() < 1.0
  expect (gap.width - year.width * 50.0 / 12.0).abs() < 1.0
}

test "drawing in the empty lane starts an entry with those dates" {
  tab = open_wide()
  hold(tab, ".new-entry .track", "Aug 2024", "Mar 2023")
  expect tab.texts(css(".new-entry .caption")) == ["Mar 2023 – Aug 2024"]
  tab.pointer_up()
  tab.type("Title", "Tutor")
  tab.press("enter")
  expect captions(tab) == ["Mar 2023 – Aug 2024", "Jan 2021 – Dec 2022"]
}

test "the figures follow a drag, which is saved as one step" {
  tab = open_wide()
  hold(tab, entry_track, "Dec 2022", "Mar 2022", part: 0.9)
  point_at(tab, entry_track, "Jun 2022", part: 0.9)
  expect skill_rows(tab) == ["SQL: 1 yr 6 mo, 1 yr 6 mo"]
  expect drawn_gaps(tab) == ["Gap: Jul 2022 – Feb 2027, 4 yr 8 mo"]
  expect stored(tab).entries == [planner]
  tab.pointer_up()
  expect stored(tab).entries == [job("Planner", "Jan 2021 to Jun 2022", skills: ["SQL"])]
  tab.click("Undo")
  expect stored(tab).entries == [planner] and tab.is_disabled("Undo")
}

test "a bar moves by its middle, and a longer entry doesn't lengthen its skills" {
  tab = open_wide()
  drag(tab, entry_track, "Jan 2022", "Apr 2022")
  expect stored(tab).entries == [job("Planner", "Apr 2021 to Mar 2023", skills: ["SQL"])]
  drag(tab, entry_track, "Apr 2021", "Oct 2020", part: 0.1)
  drag(tab, entry_track, "Mar 2023", "Jun 2027", part: 0.9)
  expect captions(tab) == ["Oct 2020 – Present"] and skill_rows(tab) == ["SQL: 2 yr, 2 yr"]
}

test "Escape gives up a drag" {
  tab = open_wide()
  hold(tab, entry_track, "Jan 2022", "Jan 2024")
  expect captions(tab) == ["Jan 2023 – Dec 2024"]
  tab.press("escape")
  tab.pointer_up()
  expect captions(tab) == ["Jan 2021 – Dec 2022"] and tab.is_disabled("Undo")
}

test "an interrupted touch changes nothing" {
  tab = open_wide()
  tab.click("Skills of Planner")
  tab.finger_down(css(".bar"), 60.0, 8.0)
  tab.finger_move(css(entry_track), 400.0, 28.0)
  expect captions(tab)[0] != "Jan 2021 – Dec 2022"
  tab.cancel_touch()
  expect captions(tab)[0] == "Jan 2021 – Dec 2022" and stored(tab).entries == [planner]
}

test "a drag doesn't bring back an entry that another tab deleted" {
  tab = open_wide()
  other = open_tab("/")
  hold(tab, entry_track, "Jan 2022", "Jan 2024")
  other.click("Edit Planner")
  other.click("Delete entry")
  tab.pointer_up()
  expect captions(tab).is_empty() and stored(tab).entries.is_empty()
}

test "a skill is marked by drawing within an opened entry, and stays within it" {
  tab = open_wide()
  tab.click(css(".bar"))
  tab.click("Unmark SQL")
  drag(tab, ".marking .track", "Sep 2022", "Jun 2023")
  expect tab.is_visible("Planner, Sep 2022 – Dec 2022")
  tab.type("Skill", "Python")
  tab.click("Save")
  drag(tab, ".track:has(.stretch)", "Sep 2022", "Feb 2020", part: 0.1)
  expect stored(tab).entries == [job("Planner", "Jan 2021 to Dec 2022", skills: ["Python"])]
}

test "naming a drawn skill shows a box only when it has something to suggest" {
  tab = open_wide()
  tab.click(css(".bar"))
  drag(tab, ".marking .track", "Mar 2022", "Jun 2022")
  tab.type("Skill", "sq")
  expect popups(tab) == ["SQL"]
  for name in ["SQL", "Python"] {
    tab.type("Skill", name)
    expect popups(tab).is_empty()
  }
}

test "the arrow keys move a bar or its ends, and the focus follows it past another row" {
  tab = open_with([planner, job("Tutor", "Jan 2022 to Nov 2022")])
  tab.focus(css("#bar-Tutor"))
  for key in ["right", "shift+right", "shift+right", "alt+left"] { tab.press(key) }
  expect captions(tab) == ["Jan 2022 – Feb 2023", "Jan 2021 – Dec 2022"]
}

test "the axis can reach further back, and be drawn wider" {
  tab = open_wide()
  tab.click("Earlier years")
  expect tab.texts(css(".year"))[0] == "2015"
  narrow = tab.bounding_box(css(".bar")).width
  tab.click("Zoom in")
  expect (tab.bounding_box(css(".bar")).width - narrow * 2.0).abs() < 1.0
}

test "a bar is filled to its load, and a stripe covers just its stretch" {
  tutor = job("Tutor", "Jan 2021 to Dec 2022", load: 40)
  tab = open_with([with_stretch(tutor, "French", span("Jul 2021 to Jun 2022"))])
  (bar, stripe) = (tab.bounding_box(css(".bar")), tab.bounding_box(css(".stripe")))
  expect (tab.bounding_box(css(".load")).height / bar.height).round_to(1) == 0.4
  expect ((stripe.x - bar.x) / bar.width).round_to(2) == 0.25
  expect (stripe.width / bar.width).round_to(2) == 0.5
}

test "the reader's lane begins with the first entry that's shown" {
  tab = open_with([planner, job("Tutor", "Jan 2020 to Jun 2020")])
  tab.click("Hide Tutor")
  expect (tab.bounding_box(css(".filled")).x - tab.bounding_box(css("#bar-Planner")).x).abs() < 1.0
}

test "a skill that a drag cuts off is reported" {
  tutor = job("Tutor", "Jan 2021 to Dec 2022")
  tab = open_with([with_stretch(tutor, "French", span("Dec 2022"))])
  tab.press_in(css(".bar"), "shift+left")
  expect notices(tab) == ["French lost the months outside the new dates. Undo brings them back."]
  expect stored(tab).skills().is_empty()
}

test "a dragged end reports the skills that it trims, once it's let go" {
  tab = open_wide()
  drag(tab, entry_track, "Jan 2022", "Apr 2022")
  (from, to, part) = each(("Apr 2021", "Jun 2021", 0.1), ("Mar 2023", "Jan 2023", 0.9))
  hold(tab, entry_track, from, to, part: part)
  expect notices(tab).is_empty()
  tab.pointer_up()
  expect skill_rows(tab) == ["SQL: 1 yr 10 mo, 1 yr 10 mo"]
  expect notices(tab) == ["SQL lost the months outside the new dates. Undo brings them back."]
}

test "a skill that's shortened by its own bar gives no notice" {
  tab = open_with([planner])
  tab.click("Skills of Planner")
  tab.press_in(css(".stretch"), "shift+left")
  expect skill_rows(tab) == ["SQL: 1 yr 11 mo, 1 yr 11 mo"] and notices(tab).is_empty()
}

// Where each piece of the bar starts and how long it is, in months, and then its height in percent.
fn drawn_loads(tab: BrowserTab, months: F64) -> List<(F64, F64, F64)> {
  bar = tab.bounding_box(css(".bar"))
  tab.bounding_boxes(css(".load")).map(
    box => (
      ((box.x - bar.x) / bar.width * months).round(),
      (box.width / bar.width * months).round(),
      (box.height / bar.height * 100.0).round(),
    )
  )
}

test "a bar shows each share along its length, and leave is in the legend" {
  tab = open_with([varied_analyst])
  expect captions(tab) == ["Jan 2018 – Dec 2023 · varied hours"]
  expect drawn_loads(tab, 72.0) == [(0.0, 24.0, 100.0), (24.0, 12.0, 100.0), (36.0, 36.0, 60.0)]
  expect tab.bounding_box(css(".load.leave")) == tab.bounding_boxes(css(".load"))[1]
  expect tab.texts(css(".legend li:has(.leave)")) == ["Leave"]
}

test "an ongoing bar shows its shares as far as this month" {
  tab = open_with([due_back])
  expect captions(tab) == ["Mar 2025 – Present · varied hours"]
  expect drawn_loads(tab, 25.0) == [(0.0, 18.0, 100.0), (18.0, 7.0, 100.0)]
}

test "a start can be dragged into leave, and the end then stops at the first month of work" {
  set_time_limit(120s)
  tab = open_with([varied_analyst])
  tab.resize(1440, 900)
  before = skill_rows(tab)
  drag(tab, entry_track, "Jan 2018", "Jul 2020", part: 0.1)
  shortened = stored(tab).entries[0]
  expect shortened.load == 0 and shortened.changes == [hours_from("Jan 2021", 60)]
  expect captions(tab) == ["Jul 2020 – Dec 2023 · varied hours"]
  expect notices(tab) == [
    "SQL and Excel lost the months outside the new dates. A change of hours went with the old dates. Undo brings them back.",
  ]
  expect skill_rows(tab)[0] == "SQL: 3 yr, 1 yr 9 mo"
  click_each(tab, ["Edit Analyst", "Save"])
  expect tab.count(css("dialog")) == 0 and stored(tab).entries == [shortened]
  expect resume_entries(tab)[0] == "Analyst (part-time)"
  expect runs_under(tab, ".filled-runs") == ["Jul 2020 – Dec 2020", "On leave from Analyst."]

  drag(tab, entry_track, "Dec 2023", "Aug 2020", part: 0.9)
  expect captions(tab) == ["Jul 2020 – Jan 2021 · varied hours"]
  click_each(tab, ["Undo", "Undo", "Skills"])
  expect skill_rows(tab) == before and stored(tab).entries == [varied_analyst]
}
