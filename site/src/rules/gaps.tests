import /site/src/model { share }
import ./draft { Change, Group }
import ./samples { Early, Sketch, entries_from, job, now, span }

const history = [
  job("Clinic", "Sep 2020 to Dec 2020"),
  job("Archive", "Mar 2018 to Dec 2019"),
  job("Depot", "Jun 2021 to Oct 2026"),
  job("Bakery", "Jan 2020 to Mar 2020"),
  job("Saturdays", "Jun 2018 to Jul 2018"),
]

fn reading_after(changes: [Change]) -> (List<Text>, List<Text>) {
  var draft = Draft { id: "d", name: "Draft" }
  for change in changes { draft.apply(change) }
  reading = read(history, draft, now)
  (reading.gaps.map(gap => gap.text()), reading.only_look_filled.map(gap => gap.text()))
}

const summer = "Apr 2020 – Aug 2020"
const spring = "Jan 2021 – May 2021"
const lately = "Nov 2026 – Feb 2027"

test "entries that meet leave no gap, and the time since the last is one" {
  expect reading_after([]) == ([summer, spring, lately], [])
}

test "hiding an entry widens a gap, unless it was the first" {
  expect reading_after([:hide("Clinic")]).0 == ["Apr 2020 – May 2021", lately]
  expect reading_after([:hide("Archive"), :hide("Saturdays")]).0 == [summer, spring, lately]
}

test "a group makes the gap inside it look filled, unless it lists its dates" {
  group = Group { id: "g", title: "Temping", members: ["Bakery", "Clinic"] }
  expect reading_after([:put_group(group)]) == ([spring, lately], [summer])
  expect reading_after([:put_group(Group { ..group, lists_dates: true })]) == reading_after([])
}

test "without months, only the years that no entry touches show as gaps" {
  (last_year, this_year) = ("Nov 2026 – Dec 2026", "Jan 2027 – Feb 2027")
  expect reading_after([:write_dates_in(:years)]) == ([this_year], [summer, spring, last_year])
  expect reading_after([:write_dates_in(:years), :hide("Bakery"), :hide("Clinic")])
    == (["Jan 2020 – Dec 2020", this_year], [spring, last_year])
}

test "a gap stops at the present, whatever is planned" {
  expect gaps_in([span("Jan 2026 to Oct 2026"), span("Sep 2030")], now)
    == [span("Nov 2026 to Feb 2027")]
  expect gaps_in([span("Sep 2030")], now).is_empty() and gaps_in([], now).is_empty()
}

test "each idle month is a gap or only looks filled, and no working month is either" (
  sketches: List<Sketch>,
  grouped: List<u8>,
  date_style: DateStyle,
  today: Early,
) {
  entries = entries_from(sketches)
  group = Group { id: "g", title: "Group", members: grouped.map(index => "{index % 4}") }
  reading = read(entries, Draft { id: "d", name: "", groups: [group], date_style }, today)
  for at in 0..48 {
    is_idle = at < today
      and entries.any(entry => entry.span.first <= at)
      and entries.all(
        entry => entry.span.last < at or entry.span.first > at or share(entry, at) == 0
      )
    expect (reading.gaps + reading.only_look_filled).count(gap => gap.has(at)) == Int(is_idle)
  }
}
