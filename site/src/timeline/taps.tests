// What tells a tap or a click from a drag.
import test_tabs { BrowserTab, css, open_tab }
import /site/src/steps { analyst, captions, open_with, skill_rows }

with test_tabs

table Pointer | screen_width: Int {
  finger      | 390
  mouse       | 1440
}

fn sized_for(pointer: Pointer, take tab: BrowserTab) -> BrowserTab {
  tab.resize(pointer.screen_width, 900)
  tab
}

// Presses the middle of a piece, goes to each of these offsets from there in turn, and lets go.
fn stroke(tab: BrowserTab, pointer: Pointer, piece: Str, path: [(F64, F64)]) {
  // The piece may move, so the path is measured on the chart.
  (box, chart) = (tab.bounding_box(css(piece)), tab.bounding_box(css(".chart")))
  (x, y) = (box.x + box.width / 2.0 - chart.x, box.y + box.height / 2.0 - chart.y)
  match pointer {
    :finger => {
      tab.finger_down(css(piece), box.width / 2.0, box.height / 2.0)
      for (right, down) in path { tab.finger_move(css(".chart"), x + right, y + down) }
      tab.finger_up()
    }
    :mouse => {
      tab.point_at(css(piece), box.width / 2.0, box.height / 2.0)
      tab.pointer_down()
      for (right, down) in path { tab.point_at(css(".chart"), x + right, y + down) }
      tab.pointer_up()
    }
  }
}

test "a tap or a click that slips opens the entry, and leaves its dates" {
  (pointer, slip) = each((Pointer.finger, 3.0), (:finger, 6.0), (:finger, 14.0), (:mouse, 3.0))
  tab = sized_for(pointer, open_tab("/"))
  stroke(tab, pointer, "#bar-survey", [(slip, 0.0)])
  expect tab.name_of(css("#bar-survey")) == "Survey analyst, Feb 2021 – Nov 2021"
  expect tab.is_visible(css(".opened #bar-survey")) and tab.is_disabled("Undo")
}

test "a swipe along a closed bar changes nothing" {
  tab = sized_for(:finger, open_tab("/"))
  for length in [16.0, 20.0, 40.0] {
    stroke(tab, :finger, "#bar-survey", [(length, 0.0)])
    expect tab.name_of(css("#bar-survey")) == "Survey analyst, Feb 2021 – Nov 2021"
    expect tab.count(css(".opened")) == 0 and tab.is_disabled("Undo")
  }
}

test "a tap that slips on the end of a bar adds no experience" {
  tab = sized_for(:finger, open_with([analyst]))
  stroke(tab, :finger, ".bar .at-end", [(6.0, 0.0)])
  expect captions(tab)[0] == "Jan 2020 – Dec 2023" and tab.is_visible(css(".opened"))
  for slip in [-6.0, -14.0] {
    stroke(tab, :finger, "#stretch-Analyst-1 .at-start", [(slip, 0.0)])
    expect skill_rows(tab) == ["SQL: 4 yr, 4 yr", "Python: 1 yr, 1 yr"]
  }
}

test "a drag that comes back is measured from where it began" {
  tab = sized_for(:finger, open_with([analyst]))
  tab.click("Skills of Analyst")
  stroke(tab, :finger, ".bar", [(40.0, 0.0), (4.0, 0.0)])
  expect captions(tab)[0] == "Feb 2020 – Jan 2024"
}
