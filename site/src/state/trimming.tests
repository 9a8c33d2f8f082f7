import test_tabs { BrowserTab, css }
import /site/src/rules/calendar { Span }
import /site/src/rules/entry { Entry, with_stretch }
import /site/src/rules/samples { analyst, hours_from, job, now, span, varied_analyst }
import /site/src/steps { captions, notices, open_with, skill_rows, stored }

with test_tabs

const ongoing = with_stretch(
  job("Analyst", "Mar 2024 to present", skills: ["SQL"]),
  "Python",
  span("Jan 2026 to present"),
)

fn press_on_bar(tab: BrowserTab, keys: [Str]) {
  for key in keys { tab.press_in(css(".bar"), key) }
}

test "a later start names the skill that it trims, in one notice, and Undo brings it back" {
  tab = open_with([ongoing])
  press_on_bar(tab, ["right"])
  expect captions(tab) == ["Apr 2024 – Present"]
  expect skill_rows(tab) == ["SQL: 2 yr 11 mo, 2 yr 11 mo", "Python: 1 yr 2 mo, 1 yr 2 mo"]
  expect notices(tab) == ["SQL lost the months outside the new dates. Undo brings them back."]
  press_on_bar(tab, ["right", "right"])
  expect notices(tab) == ["SQL lost the months outside the new dates. Undo brings them back."]
  for _ in 0..3 { tab.click("Undo") }
  expect skill_rows(tab) == ["SQL: 3 yr, 3 yr", "Python: 1 yr 2 mo, 1 yr 2 mo"]
}

test "moving the start back again leaves the notice, since the month is still lost" {
  tab = open_with([ongoing])
  press_on_bar(tab, ["right", "left"])
  expect captions(tab) == ["Mar 2024 – Present"]
  expect notices(tab) == ["SQL lost the months outside the new dates. Undo brings them back."]
}

test "an earlier end names each skill that it trims" {
  tab = open_with([analyst])
  press_on_bar(tab, ["shift+left"])
  expect skill_rows(tab) == ["SQL: 3 yr 11 mo, 3 yr 11 mo", "Python: 11 mo, 11 mo"]
  expect notices(tab)
    == ["SQL and Python lost the months outside the new dates. Undo brings them back."]
}

test "a later end gives no notice" {
  tab = open_with([analyst])
  press_on_bar(tab, ["shift+right"])
  expect captions(tab) == ["Jan 2020 – Jan 2024"] and notices(tab).is_empty()
}

test "a moved entry takes each skill along at its own length, with no notice" {
  tab = open_with([analyst])
  press_on_bar(tab, ["right"])
  tab.click("Skills of Analyst")
  expect captions(tab)[..3] == ["Feb 2020 – Jan 2024", "Feb 2020 – Jan 2024", "Feb 2023 – Jan 2024"]
  expect skill_rows(tab) == ["SQL: 4 yr, 4 yr", "Python: 1 yr, 1 yr"] and notices(tab).is_empty()
}

// Skills at each end of an entry, one in its middle, and one that's marked twice.
fn marked(dates: Str) -> Entry {
  var entry = job("Analyst", dates, skills: ["Always"])
  (first, last) = (entry.span.first, min(entry.span.last, max(entry.span.first + 5, now)))
  marks = [
    ("First", first, first), ("Early", first, first + 2), ("Middle", first + 2, first + 3),
    ("Last", last, last), ("Twice", first, first + 1), ("Twice", first, last),
  ]

  for (skill, from, to) in marks {
    entry = with_stretch(entry, skill, Span { first: from, last: to })
  }

  entry
}

fn months_of(entry: Entry, skill: Text) -> Int {
  entry.stretches.filter(it => it.skill == skill).sum(it => it.span.last - it.span.first + 1)
}

test "after any key on any kind of entry, one notice names just the skills that are shorter" {
  dates = each(
    "Jan 2020 to Dec 2020",
    "Jan 2020",
    "Jan 2026 to Feb 2027",
    "Jan 2026 to Dec 2028",
    "Jan 2026 to present",
    "Jun 2028 to present",
  )

  tab = open_with([marked(dates)])
  var expected = List<Text>()
  for key in ["left", "right", "shift+right", "alt+right", "shift+left", "alt+left"] {
    before = stored(tab).entries[0]
    press_on_bar(tab, [key])
    after = stored(tab).entries[0]
    shorter = before.skills().filter(skill => months_of(after, skill) < months_of(before, skill))
    if not shorter.is_empty() {
      expected = [
        "{shorter.join(" and ")} lost the months outside the new dates. Undo brings them back.",
      ]
    }

    expect notices(tab).map(notice => notice.replace(", ", " and ")) == expected
  }
}

test "a moved entry takes its changes of hours along, with no notice" {
  tab = open_with([varied_analyst])
  before = skill_rows(tab)
  press_on_bar(tab, ["right"])
  expect captions(tab) == ["Feb 2018 – Jan 2024 · varied hours"]
  expect stored(tab).entries[0].changes == [hours_from("Feb 2020", 0), hours_from("Feb 2021", 60)]
  expect skill_rows(tab) == before and notices(tab).is_empty()
}

test "an added month gets the share of the nearest old one" {
  tab = open_with([varied_analyst])
  press_on_bar(tab, ["shift+right"])
  expect stored(tab).entries == [Entry { ..varied_analyst, span: span("Jan 2018 to Jan 2024") }]
  expect tab.texts(css(".overall dd"))[..2] == ["3 yr 10 mo", "full-time, within 5 yr 1 mo"]
  expect skill_rows(tab)[0] == "SQL: 5 yr, 3 yr 9 mo" and notices(tab).is_empty()
}

test "changes of hours that go are reported, even if no skill is trimmed" {
  changes = [hours_from("Apr 2025", 80), hours_from("Jun 2027", 0), hours_from("Jan 2028", 50)]
  tab = open_with([job("Clerk", "Mar 2025 to present", changes: changes)])
  press_on_bar(tab, ["alt+right"])
  expect notices(tab) == ["A change of hours went with the old dates. Undo brings it back."]
  press_on_bar(tab, ["shift+left"])
  expect notices(tab) == ["2 changes of hours went with the old dates. Undo brings them back."]
  expect captions(tab) == ["Apr 2025 – Feb 2027 · 80%"]
}

test "a skill is named for losing a month of leave, though no total falls" {
  leave = hours_from("Jul 2020", 0)
  tab = open_with([job("Clerk", "Jan 2020 to Dec 2020", skills: ["SQL"], changes: [leave])])
  press_on_bar(tab, ["shift+left"])
  expect skill_rows(tab) == ["SQL: 6 mo, 6 mo"]
  expect notices(tab) == ["SQL lost the months outside the new dates. Undo brings them back."]
}
