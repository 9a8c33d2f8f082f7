// What tells a tap or a click from a drag.
import test_tabs { BrowserTab, css, open_tab }
import /site/src/rules/entry { with_stretch }
import /site/src/rules/samples { analyst, job, span }
import /site/src/rules/workbook { Workbook }
import /site/src/steps { captions, open_with, skill_rows, stored }

with test_tabs

table Pointer | screen_width: Int {
  finger      | 390
  mouse       | 1440
}

fn sized_for(pointer: Pointer, take tab: BrowserTab) -> BrowserTab {
  tab.resize(pointer.screen_width, 900)
  tab
}

// Presses the middle of a piece, goes to each of these offsets from there in turn, and lets go.
fn stroke(tab: BrowserTab, pointer: Pointer, piece: Str, path: [(F64, F64)]) {
  // The piece may move, so the path is measured on the chart.
  (box, chart) = (tab.bounding_box(css(piece)), tab.bounding_box(css(".chart")))
  (x, y) = (box.x + box.width / 2.0 - chart.x, box.y + box.height / 2.0 - chart.y)
  match pointer {
    :finger => {
      tab.finger_down(css(piece), box.width / 2.0, box.height / 2.0)
      for (right, down) in path { tab.finger_move(css(".chart"), x + right, y + down) }
      tab.finger_up()
    }
    :mouse => {
      tab.point_at(css(piece), box.width / 2.0, box.height / 2.0)
      tab.pointer_down()
      for (right, down) in path { tab.point_at(css(".chart"), x + right, y + down) }
      tab.pointer_up()
    }
  }
}

test "a tap or a click that slips opens the entry, and leaves its dates" {
  (pointer, slip) = each((Pointer.finger, 3.0), (:finger, 6.0), (:finger, 14.0), (:mouse, 3.0))
  tab = sized_for(pointer, open_tab("/"))
  stroke(tab, pointer, "#bar-survey", [(slip, 0.0)])
  expect tab.name_of(css("#bar-survey")) == "Survey analyst, Feb 2021 – Nov 2021"
  expect tab.is_visible(css(".opened #bar-survey")) and tab.is_disabled("Undo")
}

test "a swipe along a closed bar changes nothing" {
  tab = sized_for(:finger, open_tab("/"))
  for length in [16.0, 20.0, 40.0] {
    stroke(tab, :finger, "#bar-survey", [(length, 0.0)])
    expect tab.name_of(css("#bar-survey")) == "Survey analyst, Feb 2021 – Nov 2021"
    expect tab.count(css(".opened")) == 0 and tab.is_disabled("Undo")
  }
}

test "a tap that slips on the end of a bar adds no experience" {
  tab = sized_for(:finger, open_with([analyst]))
  stroke(tab, :finger, ".bar .at-end", [(6.0, 0.0)])
  expect captions(tab)[0] == "Jan 2020 – Dec 2023" and tab.is_visible(css(".opened"))
  for slip in [-6.0, -14.0] {
    stroke(tab, :finger, "#stretch-Analyst-1 .at-start", [(slip, 0.0)])
    expect skill_rows(tab) == ["SQL: 4 yr, 4 yr", "Python: 1 yr, 1 yr"]
  }
}

test "a drag that comes back is measured from where it began" {
  tab = sized_for(:finger, open_with([analyst]))
  tab.click("Skills of Analyst")
  stroke(tab, :finger, ".bar", [(40.0, 0.0), (4.0, 0.0)])
  expect captions(tab)[0] == "Feb 2020 – Jan 2024"
}

// Everything on the timeline that can be dragged, and whether its entry is open.
table Piece    | selector: Str        | is_open: Bool {
  closed_bar   | ".bar"               | false
  closed_start | ".bar .at-start"     | false
  closed_end   | ".bar .at-end"       | false
  open_bar     | ".bar"               | true
  open_start   | ".bar .at-start"     | true
  open_end     | ".bar .at-end"       | true
  skill_bar    | ".stretch"           | true
  skill_start  | ".stretch .at-start" | true
  skill_end    | ".stretch .at-end"   | true
  new_entry    | ".new-entry .track"  | false
  new_skill    | ".room"              | true
}

// Its axis is so long that a month is under 3 pixels wide on either screen.
const clerk =
  with_stretch(job("Clerk", "Dec 1992 to Dec 2020"), "SQL", span("Jan 2000 to Dec 2010"))

// What the page shows after this stroke, what a form has in its fields, and what's saved.
fn outcome(
  tab: BrowserTab,
  pointer: Pointer,
  piece: Piece,
  path: [(F64, F64)],
) -> (Text, List<Text>, Workbook) {
  tab.reload()
  if piece.is_open { tab.click("Skills of Clerk") }
  stroke(tab, pointer, piece.selector, path)
  dates = ["From", "To"].filter(label => tab.is_visible(label)).map(label => tab.value(label))
  (tab.screen(), dates, stored(tab))
}

test "anywhere, a pointer does what a still one does until it has gone too far in any direction" {
  set_time_limit(120s)
  (pointer, most) = each((Pointer.finger, 15.0), (:mouse, 4.0))
  piece = Piece.all[each(0..Piece.all.size)]
  tab = sized_for(pointer, open_with([clerk]))
  still = outcome(tab, pointer, piece, [])
  wander = [(0.0, most), (-most, 0.0), (0.0, -most), (most * -0.7, most * 0.7)]
  expect outcome(tab, pointer, piece, [(most, 0.0)]) == still
  expect outcome(tab, pointer, piece, wander) == still
  expect stored(tab).entries == [clerk] and tab.is_disabled("Undo")

  // This goes too far, though in neither direction alone, and then comes most of the way back.
  expect outcome(tab, pointer, piece, [(most * 0.8, most * 0.8), (3.0, 0.0)]) != still
}

test "a tap presses nothing in the form that it opens, wherever that lies under the finger" {
  set_time_limit(120s)
  (piece, heading) = each((".room", "Mark a skill"), (".new-entry .track", "Add an entry"))
  tab = open_with([clerk])
  tab.click("Skills of Clerk")
  for height in 700..=1300 by 50 {
    tab.resize(390, height)
    stroke(tab, :finger, piece, [])
    expect tab.texts(css("dialog h2")) == [heading]
    tab.click("Cancel")
  }
}
