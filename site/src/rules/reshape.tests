import ./entry { Load, with_stretch }
import ./samples {
  Early, Sketch, entries_from, hours_from, job, month, now, span, still_away, with_loads,
}

const intern =
  with_stretch(job("Intern", "Jan 2020 to Dec 2020"), "SQL", span("Mar 2020 to Jun 2020"))

fn dates(entry: Entry) -> List<Text> {
  [entry.span.text()] + entry.stretches.map(stretch => stretch.span.text())
}

test "a moved entry takes its skills along" {
  expect dates(reshape_entry(intern, :whole, 13, now))
    == ["Feb 2021 – Jan 2022", "Apr 2021 – Jul 2021"]
  expect dates(reshape_entry(intern, :whole, -9999, now))[0] == "Jan 1950 – Dec 1950"
}

test "a shortened entry trims its skills, and its ends can't cross" {
  expect dates(reshape_entry(intern, :start, 4, now))
    == ["May 2020 – Dec 2020", "May 2020 – Jun 2020"]
  expect dates(reshape_entry(intern, :end, -50, now)) == ["Jan 2020"]
  expect dates(reshape_entry(intern, :start, 50, now)) == ["Dec 2020"]
}

test "an end that reaches this month is 'present', and one that's pulled back isn't" {
  expect dates(reshape_entry(intern, :end, 74, now))[0] == "Jan 2020 – Feb 2027"
  ongoing = reshape_entry(intern, :end, 75, now)
  expect dates(ongoing) == ["Jan 2020 – Present", "Mar 2020 – Jun 2020"]
  expect dates(reshape_entry(ongoing, :end, -1, now))[0] == "Jan 2020 – Feb 2027"
  expect dates(reshape_entry(ongoing, :whole, 999, now)) == ["Mar 2027 – Present"]
  expect dates(reshape_entry(job("MSc", "Sep 2026 to Jun 2027"), :end, 2, now))
    == ["Sep 2026 – Aug 2027"]
}

test "a stretch stops at its entry's edges" {
  expect dates(reshape_stretch(intern, 0, :whole, 99, now))[1] == "Sep 2020 – Dec 2020"
  expect dates(reshape_stretch(intern, 0, :start, -99, now))[1] == "Jan 2020 – Jun 2020"
  expect dates(reshape_stretch(intern, 0, :end, 99, now))[1] == "Mar 2020 – Dec 2020"
}

test "a span can be drawn backward, and is cut to its room" {
  expect drawn(month("Mar 2021"), month("Oct 2020"), now, room: intern.span)
    == span("Oct 2020 to Dec 2020")
  expect drawn(month("Mar 2021"), month("Oct 2021"), now, room: intern.span) is none
  expect drawn(month("Mar 2021"), now + 3, now) == span("Mar 2021 to present")
}

// Entry's `where` is checked as each one is built, so this fails if a drag breaks it.
test "no run of drags puts a skill outside its entry" (
  sketch: Sketch,
  drags: List<(u8, Grip, i16)>,
  today: Early,
) {
  var entry = entries_from([sketch])[0]
  for (target, grip, by) in drags {
    index = Int(target % 4)
    if index < entry.stretches.size {
      entry = reshape_stretch(entry, index, grip, by, today)
    } else {
      entry = reshape_entry(entry, grip, by, today)
    }

    expect entry.stretches.all(stretch => entry.span.contains(stretch.span))
  }
}

test "a skill in a fixed-term contract can be lengthened to this month, and no further" {
  contract =
    with_stretch(job("Contract", "Jan 2026 to Dec 2028"), "SQL", span("Jan 2026 to Feb 2027"))
  expect dates(reshape_stretch(contract, 0, :end, 1, now))[1] == "Jan 2026 – Mar 2027"
}

test "a moved entry's skills keep their places in it" (sketch: Sketch, by: Early, today: Early) {
  entry = entries_from([sketch])[0]
  moved = reshape_entry(entry, :whole, by, today)
  expect moved.stretches.map(it => (it.skill, it.span.first - by, it.span.last - by))
    == entry.stretches.map(it => (it.skill, Int(it.span.first), Int(it.span.last)))
  expect reshape_entry(moved, :whole, -by, today) == entry
}

// Drags a plain list of each month's load, a month at a time.
fn dragged_loads(take loads: List<Load>, grip: Grip, by: Int) -> List<Load> {
  for _ in 0..by.abs() {
    next: List<Load> = match (grip, by > 0) {
      (:whole, _) => loads
      (:start, true) => loads[1..]
      (:start, false) => loads[..1] + loads
      (:end, true) => loads + loads[loads.size - 1..]
      (:end, false) => loads[..loads.size - 1]
    }

    if next.any(load => load > 0) { loads = next }
  }

  loads
}

test "any drag of any five months' hours agrees with a plain list of them" {
  choices: List<Load> = [0, 60, 100]
  for pattern in 1..243 {
    loads = List.filled_by(5, at => choices[pattern / 3.pow(at) % 3])
    entry = with_loads(job("Clerk", "Jan 2020 to May 2020"), loads)
    for grip in Grip.all {
      for by in -6..=6 {
        after = reshape_entry(entry, grip, by, now)
        expect List.filled_by(after.span.months(), at => after.load_in(after.span.first + at))
          == dragged_loads(loads, grip, by)
      }
    }
  }
}

test "an ongoing entry's start stops at its last month of work" {
  stopped = reshape_entry(still_away, each(Grip.start, Grip.whole), 99, now)
  expect stopped.span == span("Aug 2026 to present") and stopped.changes == still_away.changes
}

test "an ongoing entry can't be ended by a drag until a month of its work is over" {
  for (back, expected) in [
    ("Feb 2027", "Feb 2027"), ("Mar 2027", "present"), ("Jun 2027", "present"),
  ] {
    entry = job("Clerk", "Nov 2026 to present", load: 0, changes: [hours_from(back, 50)])
    expect reshape_entry(entry, :end, -3, now)
      == Entry { ..entry, span: span("Nov 2026 to {expected}") }
  }
}
