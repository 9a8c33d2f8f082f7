// Steps and questions that the page tests share. The page's clock starts in March 2027.
import json
import test_tabs { BrowserTab, css, open_blank_tab }
import ./rules/entry { Entry, Stretch }
import ./rules/posting { Posting, Requirement }
import ./rules/samples { job, span }
import ./rules/workbook { Workbook, read_workbook }

// A history with one gap, from April to August 2020.
pub const temping = [
  job("Archive", "Jan 2018 to Dec 2019", skills: ["Excel"]),
  job("Bakery", "Jan 2020 to Mar 2020", load: 50, skills: ["Excel"]),
  job("Clinic", "Sep 2020 to Dec 2020", skills: ["SQL"]),
  job("Depot", "Jan 2021 to present", load: 50, skills: ["SQL"]),
]

// Four years of SQL, and one of Python.
pub const analyst = Entry {
  ..job("Analyst", "Jan 2020 to Dec 2023"),
  stretches: [
    Stretch { skill: "SQL", span: span("Jan 2020 to Dec 2023") },
    Stretch { skill: "Python", span: span("Jan 2023 to Dec 2023") },
  ],
}

// Opens the page as someone who has already entered this history.
pub fn open_with(entries: [Entry], requirements: List<Requirement> = []) -> BrowserTab {
  var workbook = Workbook()
  for entry in entries { workbook.apply(:put_entry(entry)) }
  if not requirements.is_empty() {
    workbook.apply(:put_posting(Posting { id: "posting", title: "Posting", requirements }))
  }

  tab = open_blank_tab()
  tab.store(:local, "workbook", json.encode(workbook))
  tab.visit("/")
  tab
}

pub fn stored(tab: BrowserTab) -> Workbook {
  text = tab.stored(:local, "workbook") else panic("nothing is saved")
  read_workbook(text) else panic("what's saved can't be read")
}

pub fn captions(tab: BrowserTab) -> List<Text> { tab.texts(css(".entry .caption")) }

// What each toast says, without its buttons.
pub fn notices(tab: BrowserTab) -> List<Text> { tab.texts(css(".toast > :not(button, kbd, svg)")) }

pub fn fill_in(tab: BrowserTab, fields: [(Str, Str)]) {
  for (label, text) in fields { tab.type(label, text) }
}

pub fn add_change(tab: BrowserTab, from: Str, load: Str) {
  tab.click("Add a change")
  number = tab.count(css(".change-fields > div"))
  expect tab.is_focused("Change {number} from")
  fill_in(tab, [("Change {number} from", from), ("Change {number} % of full time", load)])
}

pub fn pick(tab: BrowserTab, menu: Str, item: Str) {
  tab.click(menu)
  tab.click(item)
}

pub fn make_group(tab: BrowserTab, heading: Str, titles: [Str]) {
  tab.click("Group")
  tab.type("Heading", heading)
  for title in titles { tab.click("Include {title}") }
  tab.click("Save")
}

// What the "A reader sees" lane marks, which is the masked months and then the gaps.
pub fn drawn_gaps(tab: BrowserTab) -> List<Text> {
  count = tab.count(css(".reader [role=img]"))
  List.filled_by(count, index => tab.name_of(css(".reader .track > :nth-child({index + 2})")))
}

// Each row of the table of skills, as in "SQL: 2 yr, 1 yr 6 mo" for calendar and full-time totals.
pub fn skill_rows(tab: BrowserTab) -> List<Text> {
  names = tab.texts(css(".skill b"))
  (calendar, full_time) = (tab.texts(css(".calendar")), tab.texts(css(".full-time")))
  List.filled_by(names.size, at => "{names[at]}: {calendar[at]}, {full_time[at]}")
}

// What each box that floats over the open dialog says.
pub fn popups(tab: BrowserTab) -> List<Text> {
  tab.texts(css("dialog [popover]")).filter(text => not text.is_empty())
}
