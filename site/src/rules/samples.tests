// Short ways to write a history in a test.
import ./calendar { Month, Span, read_month }
import ./entry { Entry, HoursChange, Kind, Load, Stretch }

// It's March 2027 in every test, since that's where a page test's clock starts.
pub const now = (2027 - 1950) * 12 + 2

pub fn month(text: Str) -> Month { read_month(text) else panic("not a month") }

// Reads a span such as "Jan 2020 to Jun 2020".
pub fn span(text: Str) -> Span {
  (first, last) = text.cut_text(" to ")
  Span { first: month(first), last: month(last else first) }
}

// An entry whose id is its title, and whose skills were used throughout.
pub fn job(
  title: Str,
  dates: Str,
  load: Load = 100,
  skills: List<Text> = [],
  kind: Kind = :job,
  changes: List<HoursChange> = [],
) -> Entry {
  stretches = skills.map(skill => Stretch { skill, span: span(dates) })
  Entry { id: title, title, place: "", kind, load, span: span(dates), stretches, changes }
}

pub fn hours_from(text: Str, load: Load) -> HoursChange { HoursChange { month: month(text), load } }

// Gives an entry one of these loads in each month from its first. The last holds from then on.
pub fn with_loads(entry: Entry, loads: [Load]) -> Entry {
  var changes = List<HoursChange>()
  for at in 1..loads.size {
    if loads[at] != loads[at - 1] {
      changes.push(HoursChange { month: entry.span.first + at, load: loads[at] })
    }
  }

  Entry { ..entry, load: loads[0], changes }
}

// Four years of SQL, and one of Python.
pub const analyst = Entry {
  ..job("Analyst", "Jan 2020 to Dec 2023"),
  stretches: [
    Stretch { skill: "SQL", span: span("Jan 2020 to Dec 2023") },
    Stretch { skill: "Python", span: span("Jan 2023 to Dec 2023") },
  ],
}

// Two years at full time, one on leave, and three at 60%.
pub const varied_analyst = Entry {
  ..job("Analyst", "Jan 2018 to Dec 2023"),
  changes: [hours_from("Jan 2020", 0), hours_from("Jan 2021", 60)],
  stretches: [
    Stretch { skill: "SQL", span: span("Jan 2018 to Dec 2023") },
    Stretch { skill: "Python", span: span("Jul 2020 to Dec 2021") },
    Stretch { skill: "Excel", span: span("Mar 2020 to Jun 2020") },
  ],
}

// It runs through the second half of her leave.
pub const side_contract =
  job("Contract", "Jul 2020 to Jun 2021", load: 50, skills: ["SQL"], kind: :contract)

// A job that's on leave in March 2027, and the same with a return that's planned.
pub const still_away =
  job("Clerk", "Mar 2025 to present", skills: ["SQL"], changes: [hours_from("Sep 2026", 0)])

pub const due_back = Entry {
  ..still_away,
  changes: [hours_from("Sep 2026", 0), hours_from("Jun 2027", 50)],
}

// Generated entries all fall in the calendar's first four years, so that they often overlap.
pub type Early = Int where 0 <= it < 48
pub type WorkingLoad = Int where 1 <= it <= 100
pub type Skill = sql | python | excel

pub data Sketch {
  kind: Kind,
  load: WorkingLoad,
  from: Early,
  to: Early,
  uses: List<(Skill, Early, Early)>,
  other_hours: List<(Load, Early, Early)>,
}

fn between(a: Early, b: Early) -> Span { Span { first: min(a, b), last: max(a, b) } }

pub fn entries_from(sketches: [Sketch]) -> List<Entry> {
  List.filled_by(sketches.size, index => {
    sketch = sketches[index]
    dates = between(sketch.from, sketch.to)
    stretches = sketch.uses.filter_map(((skill, from, to)) => {
      Stretch { skill: skill.name, span: try between(from, to).overlap(dates) }
    })

    steady = Entry {
      id: "{index}",
      title: "Entry {index}",
      place: "",
      kind: sketch.kind,
      load: sketch.load,
      span: dates,
      stretches,
    }

    loads: List<Load> = List.filled_by(dates.months(), at => {
      other = sketch.other_hours.first_where(it => between(it.1, it.2).has(dates.first + at))
      other.map(it => it.0) else sketch.load
    })

    // The page refuses an entry that's all leave.
    if loads.all(load => load == 0) { steady } else { with_loads(steady, loads) }
  })
}
