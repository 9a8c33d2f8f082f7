import /site/src/model { share }
import ./entry { Stretch }
import ./samples { Early, Sketch, entries_from, job, now, span }

test "a month that two jobs share counts once" {
  entries = [
    job("Analyst", "Jan 2020 to Dec 2020", skills: ["SQL"]),
    job("Consultant", "Jul 2020 to Jun 2021", skills: ["SQL"]),
  ]

  expect total(entries, ["SQL"], now) == Total { months: 18, worked: 1800 }
}

test "part-time posts add up, as far as full time" {
  entries = [
    job("Mornings", "Jan 2020 to Dec 2020", load: 60, skills: ["SQL"]),
    job("Evenings", "Jan 2020 to Jun 2020", load: 30, skills: ["SQL"]),
    job("Weekends", "Jan 2020 to Mar 2020", load: 40, skills: ["SQL"]),
  ]

  expect total(entries, ["SQL"], now) == Total { months: 12, worked: 3 * 100 + 3 * 90 + 6 * 60 }
  expect total(entries, ["SQL"], now).full_time_text() == "9 mo"
}

test "marking a skill twice in one entry doesn't double its load" {
  entries = [job("Mornings", "Jan 2020 to Dec 2020", load: 40, skills: ["SQL", "SQL", "R"])]
  expect total(entries, ["SQL"], now).worked == 12 * 40
  expect total(entries, ["SQL", "R"], now).worked == 12 * 40
}

test "only the marked stretch counts toward a skill" {
  stretches = [Stretch { skill: "SQL", span: span("Oct 2020 to Dec 2020") }]
  entries = [Entry { ..job("Analyst", "Jan 2020 to Dec 2020"), stretches }]
  expect total(entries, ["SQL"], now).months == 3
  expect total(entries, ["R"], now).months == 0
  expect total(entries, [], now).months == 12
}

test "this month and planned months don't count" {
  expect total([job("Analyst", "Jan 2027 to present")], [], now).months == 2
  expect total([job("Course", "Mar 2027 to Dec 2099")], [], now) == Total {}
}

expect total([], [], now).full_time_text() == "0 mo"
expect Total { months: 1, worked: 99 }.full_time_text() == "under 1 mo"
expect Total { months: 12, worked: 1199 }.full_time_text() == "11 mo"

test "totals match a tally that goes entry by entry" (sketches: List<Sketch>, today: Early) {
  entries = entries_from(sketches)
  var loads = Map<Int, Int>()
  for entry in entries {
    var used = Set<Int>()
    for stretch in entry.stretches.filter(it => it.skill == "sql") {
      for at in stretch.span.first..=stretch.span.last { _ = used.add(at) }
    }

    for at in used {
      if at < today and share(entry, at) > 0 { loads.get_or_insert(at, 0) += share(entry, at) }
    }
  }

  found = total(entries, ["sql"], today)
  expect found.months == loads.size
  expect found.worked == loads.values().sum(load => min(load, 100))
}
