import test_tabs { BrowserTab, becomes_true, css, open_tab }
import /site/src/rules/samples { varied_analyst }
import /site/src/steps { captions, click_each, open_with, skill_rows, stored }

with test_tabs

// The example, as the page saved it before entries had changes of hours.
const older_backup: [u8] = embed "golden/backup-before-hours.json"

fn open_backup(tab: BrowserTab, body: [u8]) {
  tab.add_file("backup.json", "application/json", body)
  tab.type(css("input[type=file]"), "backup.json")
}

// The expected figures are those that the older page showed.
test "older saved work and backups open with the same figures, and every switch off" {
  tab = open_with([])
  if each(true, false) {
    open_backup(tab, older_backup)
  } else {
    tab.store(:local, "workbook", older_backup.utf8_lossy())
    tab.reload()
  }

  expect becomes_true(5s, () => captions(tab).size == 8)
  expect stored(tab).drafts.map(draft => draft.writes_hours) == [false, false]
  expect tab.texts(css(".draft-bar small")) == ["2 gaps · meets 2 of 4", "2 gaps · meets 1 of 4"]
  tab.click(css("[role=tab] b", text: "Analyst roles"))
  expect skill_rows(tab) == [
    "SQL: 6 yr 9 mo, 5 yr 3 mo", "Python: 4 yr 2 mo, 3 yr 10 mo", "Mapping: 4 yr 4 mo, 2 yr 8 mo",
    "Tableau: 2 yr 4 mo, 1 yr 9 mo", "Excel: 1 yr 6 mo, 10 mo",
  ]
  tab.click("Gaps")
  expect tab.texts(css(".findings b"))
    == ["Apr 2020 – Jan 2021", "Jul 2018 – Sep 2018", "Dec 2021 – Mar 2022"]
  tab.click("Posting")
  expect tab.texts(css(".requirement strong")) == ["Met", "1 yr short", "3 mo short", "2 mo short"]
  click_each(tab, ["Résumé", "Copy"])
  expect tab.copied() == """
    EXPERIENCE

    Data analyst, Brightwater Energy (part-time) | Mar 2023 – Present
      Skills: SQL, Python, Tableau

    Freelance analyst | Feb 2021 – Aug 2023
      Dashboard developer, Fenwick Health (contract, part-time)
        Skills: SQL, Tableau
      Survey analyst, Harbor Trust (contract)
        Skills: SQL, Python

    Research assistant, City Transport Office (part-time) | Oct 2018 – Mar 2020
      Skills: Excel, Mapping, SQL

    EDUCATION

    BSc Geography, Northfield University (study) | Sep 2015 – Jun 2018
      Skills: Mapping, Python

    PROJECTS AND VOLUNTEERING

    Open cycling map (side project, part-time) | Sep 2024 – Feb 2026
      Skills: Python, Mapping

    SKILLS, IN FULL-TIME EQUIVALENTS

    SQL: 5 yr 3 mo
    Python: 3 yr 10 mo
    Mapping: 2 yr 8 mo
    Tableau: 1 yr 9 mo
    Excel: 10 mo

    """
}

test "changes of hours, and a switch that's on, last through a reload and a backup" {
  tab = open_with([varied_analyst])
  click_each(tab, ["Résumé", "Write out hours and leave"])
  tab.reload()
  tab.click("Save a backup")
  other = open_tab("/", browser: "laptop")
  open_backup(other, tab.downloads()[0].body)
  expect becomes_true(5s, () => captions(other).size == 1)
  for opened in [tab, other] {
    opened.click("Résumé")
    expect opened.is_checked("Write out hours and leave")
      and stored(opened).entries == [varied_analyst]
  }
}

test "a backup with a change outside its entry's dates is refused" {
  tab = open_with([varied_analyst])
  tab.click("Save a backup")
  (inside, outside) = (varied_analyst.changes[1].month, varied_analyst.span.last + 1)
  open_backup(tab, tab.downloads()[0].text().replace("\"month\":{inside}", "\"month\":{outside}"))
  expect becomes_true(5s, () => tab.has_text(css(".toast"), "That file isn't a backup"))
  expect stored(tab).entries == [varied_analyst]
}
