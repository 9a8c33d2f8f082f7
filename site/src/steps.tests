// Steps and questions that the page tests share.
import json
import test_tabs { BrowserTab, css, open_blank_tab }
import ./rules/entry { Entry }
import ./rules/posting { Posting, Requirement }
import ./rules/samples { job, month }
import ./rules/workbook { Edit, Workbook, read_workbook }

// A history with one gap, from April to August 2020.
pub const temping = [
  job("Archive", "Jan 2018 to Dec 2019", skills: ["Excel"]),
  job("Bakery", "Jan 2020 to Mar 2020", load: 50, skills: ["Excel"]),
  job("Clinic", "Sep 2020 to Dec 2020", skills: ["SQL"]),
  job("Depot", "Jan 2021 to present", load: 50, skills: ["SQL"]),
]

pub fn edited(take workbook: Workbook, edits: [Edit]) -> Workbook {
  for wanted in edits { workbook.apply(wanted) }
  workbook
}

// An open page hears this as another tab's save.
pub fn store(tab: BrowserTab, workbook: Workbook) {
  tab.store(:local, "workbook", json.encode(workbook))
}

// Opens the page as someone who has already entered this history, and then made these edits.
pub fn open_with(entries: [Entry], edits: List<Edit> = []) -> BrowserTab {
  tab = open_blank_tab()
  store(tab, edited(Workbook(), entries.map(entry => Edit.put_entry(entry)) + edits))
  tab.visit("/")
  tab
}

// The edit that adds a posting with these requirements.
pub fn asking_for(requirements: List<Requirement>) -> Edit {
  :put_posting(Posting { id: "posting", title: "Posting", requirements })
}

pub fn stored(tab: BrowserTab) -> Workbook {
  text = tab.stored(:local, "workbook") else panic("nothing is saved")
  read_workbook(text) else panic("what's saved can't be read")
}

pub fn captions(tab: BrowserTab) -> List<Text> { tab.texts(css(".entry .caption")) }

// What each toast says, without its buttons.
pub fn notices(tab: BrowserTab) -> List<Text> { tab.texts(css(".toast > :not(button, kbd, svg)")) }

pub fn click_each(tab: BrowserTab, targets: [Str]) {
  for target in targets { tab.click(target) }
}

pub fn fill_in(tab: BrowserTab, fields: [(Str, Str)]) {
  for (label, text) in fields { tab.type(label, text) }
}

pub fn add_change(tab: BrowserTab, from: Str, load: Str) {
  tab.click("Add a change")
  number = tab.count(css(".change-fields > div"))
  expect tab.is_focused("Change {number} from")
  fill_in(tab, [("Change {number} from", from), ("Change {number} % of full time", load)])
}

pub fn make_group(tab: BrowserTab, heading: Str, titles: [Str]) {
  tab.click("Group")
  tab.type("Heading", heading)
  for title in titles { tab.click("Include {title}") }
  tab.click("Save")
}

// Opens the form for a new posting, and gives it a title.
pub fn start_posting(tab: BrowserTab) {
  click_each(tab, ["Posting", "Add a posting"])
  tab.type("Title", "Vacancy")
}

// Pastes a text into a posting's form, in place of any other, and finds its requirements.
pub fn paste_and_find(tab: BrowserTab, text: Str) {
  tab.type("Text of the posting", "")
  tab.paste("Text of the posting", text)
  tab.click("Find its requirements")
}

pub const entry_track = ".entry > .lane:first-child .track"

// Points at a month in a track. `part` is how far through that month, from 0 to 1.
pub fn point_at(tab: BrowserTab, track: Str, at: Str, part: F64 = 0.5) {
  (box, years) = (tab.bounding_box(css(track)), tab.texts(css(".year")))
  x = box.width * (F64(month(at) - month("Jan {years[0]}")) + part) / F64(years.size * 12)
  tab.point_at(css(track), x, if track == entry_track { 28.0 } else { box.height - 9.0 })
}

// Drags from one month to another, and doesn't let go.
pub fn hold(tab: BrowserTab, track: Str, from: Str, to: Str, part: F64 = 0.5) {
  point_at(tab, track, from, part: part)
  tab.pointer_down()
  point_at(tab, track, to, part: part)
}

pub fn drag(tab: BrowserTab, track: Str, from: Str, to: Str, part: F64 = 0.5) {
  hold(tab, track, from, to, part: part)
  tab.pointer_up()
}

// What the "A reader sees" lane marks: the months that only look filled, and then the gaps.
pub fn drawn_gaps(tab: BrowserTab) -> List<Text> {
  count = tab.count(css(".reader [role=img]"))
  List.filled_by(count, index => tab.name_of(css(".reader .track > :nth-child({index + 2})")))
}

// Each row of the table of skills, as in "SQL: 2 yr, 1 yr 6 mo" for calendar and full-time totals.
pub fn skill_rows(tab: BrowserTab) -> List<Text> {
  names = tab.texts(css(".skill b"))
  (calendar, full_time) = (tab.texts(css(".calendar")), tab.texts(css(".full-time")))
  List.filled_by(names.size, at => "{names[at]}: {calendar[at]}, {full_time[at]}")
}

// What each box that floats over the open dialog says.
pub fn popups(tab: BrowserTab) -> List<Text> {
  tab.texts(css("dialog [popover]")).filter(text => not text.is_empty())
}

// The runs in one of the lists under Gaps, with what's said under each.
pub fn runs_under(tab: BrowserTab, list: Str) -> List<Text> {
  tab.click("Gaps")
  tab.texts(css("{list} :is(b, p)"))
}

// What the résumé says of its entries, piece by piece.
pub fn resume_entries(tab: BrowserTab) -> List<Text> {
  tab.click("Résumé")
  tab.texts(css(".paper header > *, .paper p"))
}
