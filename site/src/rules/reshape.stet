// What dragging does to dates, whether it's by the pointer or by the arrow keys.
import ./axis { last_drawn }
import ./calendar { Month, Span, open_end }
import ./entry { Entry, HoursChange, Stretch, changes_are_in_order, without_repeats }

// The part of a bar that's held.
pub type Grip = start | end | whole

const whole_calendar = Span { first: 0, last: open_end }

// Moves one end of a span, which stops at the other end and at the edge of `room`.
fn resized(span: Span, grip: Grip, by: Int, room: Span, now: Month) -> Span {
  // Pulling an end back never adds a month, to an entry or to a skill.
  claim if grip == :end and by < 0 { result.last <= span.last }

  shown_last = min(last_drawn(span, now), open_end - 1)
  if grip != :end {
    return Span { ..span, first: (span.first + by).clamp(room.first, shown_last) }
  }

  last = (shown_last + by).clamp(span.first, open_end - 1)

  // An end that's pulled up to this month means "present". One that was planned stays a date, as
  // does that of a skill whose entry has an end.
  is_ongoing = room.is_ongoing() and shown_last <= now <= last and (by > 0 or span.is_ongoing())
  Span { ..span, last: min(if is_ongoing { open_end } else { last }, room.last) }
}

// An ongoing span has no end to move, so holding all of it moves just its start.
fn slides(span: Span, grip: Grip) -> Bool { grip == :whole and not span.is_ongoing() }

fn shifted(span: Span, by: Int) -> Span { Span { first: span.first + by, last: span.last + by } }

pub fn reshape_entry(entry: Entry, grip: Grip, by: Int, now: Month) -> Entry {
  spec is_moved = grip == :whole and not entry.span.is_ongoing()
  spec distance = result.span.first - entry.span.first

  // Nothing changes but dates.
  claim (result.id, result.title, result.place, result.kind)
    == (entry.id, entry.title, entry.place, entry.kind)

  // Each month of a moved entry takes its load along. Otherwise a month that stays keeps its load,
  // and an added one gets that of the nearest old month.
  claim every month in result.span.first..=result.span.last {
    result.load_in(month)
      == if is_moved {
        entry.load_in(month - distance)
      } else {
        entry.load_in(month.clamp(entry.span.first, entry.span.last))
      }
  }

  // In an entry with an end, a start or an end that's pulled in goes just where it's dragged, as
  // far as the last month of work that's left.
  claim if grip == :start and by > 0 and not entry.span.is_ongoing() {
    result.span.first == min(entry.span.first + by, entry.worked_span().last)
  }

  claim if grip == :end and by < 0 and not entry.span.is_ongoing() {
    result.span.last == max(entry.span.last + by, entry.worked_span().first)
  }

  // A whole entry goes as far as it's moved, if the calendar has room, and keeps its length.
  claim if is_moved {
    result.span.months() == entry.span.months()
      and if 0 <= entry.span.first + by and entry.span.last + by < open_end { distance == by }
  }

  // Each of its skills moves by the same months, and keeps its own length.
  claim if is_moved {
    result.stretches.size == entry.stretches.size and every at, before in entry.stretches {
      result.stretches[at].skill == before.skill
        and result.stretches[at].span.first == before.span.first + distance
        and result.stretches[at].span.months() == before.span.months()
    }
  }

  // However it's dragged, each month of a skill is one that she had marked, moved with its entry.
  claim every skill: Text {
    every month in result.span.first..=result.span.last {
      result.marks([skill], month)
        == entry.marks([skill], month - if is_moved { distance } else { 0 })
    }
  }

  if by == 0 { return entry }
  if not slides(entry.span, grip) {
    wanted = resized(entry.span, grip, by, whole_calendar, now)
    return with_dates(entry, with_some_work(wanted, entry, now))
  }

  months = by.clamp(-entry.span.first, open_end - 1 - entry.span.last)
  Entry {
    ..entry,
    span: shifted(entry.span, months),
    stretches: entry.stretches.map(it => Stretch { ..it, span: shifted(it.span, months) }),
    changes: entry.changes.map(it => HoursChange { ..it, month: it.month + months }),
  }
}

// Stops a dragged start or end before the entry would be all leave.
fn with_some_work(wanted: Span, entry: Entry, now: Month) -> Span {
  worked = entry.worked_span()

  // With no finished month of work to end on, it stays "present" and doesn't get a planned end.
  if entry.span.is_ongoing() and wanted.last < worked.first and now <= worked.first {
    return entry.span
  }

  Span { first: min(wanted.first, worked.last), last: max(wanted.last, worked.first) }
}

fn with_dates(entry: Entry, span: Span) -> Entry {
  // A longer entry doesn't make its skills longer, and a shorter one keeps all of them that fit.
  claim every skill: Text {
    every month: Month {
      result.marks([skill], month) == (entry.marks([skill], month) and span.has(month))
    }
  }

  claim every month in span.first..=span.last { result.load_in(month) == entry.load_in(month) }

  changes = entry.changes.filter(it => span.first < it.month <= span.last)
  stretches = entry.stretches.filter_map(it => Stretch { ..it, span: try it.span.overlap(span) })
  after = Entry { ..entry, span, stretches, load: entry.load_in(span.first), changes }
  prove every month in span.first..=span.last { after.load_in(month) == entry.load_in(month) } by {
    keeps_its_load(entry, after, month)
  }

  after
}

// The change that held in a month is either kept, or has become the load at the start.
proof fn keeps_its_load(before: Entry, after: Entry, month: Month) {
  require after.span.has(month) and after.load == before.load_in(after.span.first)
  require every change: HoursChange {
    after.changes.has(change)
      == (before.changes.has(change) and after.span.first < change.month <= after.span.last)
  }

  claim after.load_in(month) == before.load_in(month)

  changes_are_in_order(before)
  changes_are_in_order(after)
  if before.changes.last_where(it => it.month <= month) is some(held) {
    prove after.changes.has(held) == (after.span.first < held.month)
  }

  if after.changes.last_where(it => it.month <= month) is some(holding) {
    prove before.changes.has(holding)
  }
}

// The skills that `reshape_entry` takes any marked month off, even a planned one or one of leave.
pub fn trimmed_skills(entry: Entry, grip: Grip, by: Int, now: Month) -> List<Text> {
  spec after = reshape_entry(entry, grip, by, now)

  // Skills that move along with their entry lose nothing. Otherwise, just those that do are named.
  spec is_moved = grip == :whole and not entry.span.is_ongoing()
  claim every skill: Text {
    result.has(skill)
      == (not is_moved and any month: Month {
        entry.marks([skill], month) and not after.marks([skill], month)
      })
  }

  claim result.all_distinct(skill => skill)

  if slides(entry.span, grip) { return [] }
  kept = reshape_entry(entry, grip, by, now).span

  // A stretch that doesn't fit loses its first month or its last.
  prove every it in entry.stretches {
    kept.contains(it.span)
      or entry.marks([it.skill], it.span.first) and not after.marks([it.skill], it.span.first)
      or entry.marks([it.skill], it.span.last) and not after.marks([it.skill], it.span.last)
  }

  without_repeats(entry.stretches.filter(it => not kept.contains(it.span)).map(it => it.skill))
}

pub fn reshape_stretch(entry: Entry, index: Size, grip: Grip, by: Int, now: Month) -> Entry {
  require index < entry.stretches.size
  spec before = entry.stretches[index].span

  // Nothing changes but that stretch's dates.
  claim result.span == entry.span and result.stretches.size == entry.stretches.size
  claim result.load == entry.load and result.changes == entry.changes
  claim every at, stretch in result.stretches {
    stretch.skill == entry.stretches[at].skill and (at == index or stretch == entry.stretches[at])
  }

  // No end goes further than it was dragged, except to or from "present".
  claim (result.stretches[index].span.first - before.first).abs() <= by.abs()
  claim (result.stretches[index].span.last - before.last).abs() <= by.abs()
    or before.is_ongoing()
    or result.stretches[index].span.is_ongoing()

  // In an entry with an end, a held end goes just where it's dragged, if there's room.
  claim if grip == :end and not entry.span.is_ongoing() {
    result.stretches[index].span.last == (before.last + by).clamp(before.first, entry.span.last)
  }

  if by == 0 { return entry }
  var stretches = entry.stretches
  span = stretches[index].span
  stretches[index].span = if slides(span, grip) {
    latest = max(last_drawn(entry.span, now), span.last)
    shifted(span, by.clamp(entry.span.first - span.first, latest - span.last))
  } else {
    resized(span, grip, by, entry.span, now)
  }

  Entry { ..entry, stretches }
}

// The span that's drawn between two months, in either order, as far as it lies in `room`.
pub fn drawn(from: Int, to: Int, now: Month, room: Span = whole_calendar) -> Span? {
  first = min(from, to).clamp(0, open_end - 1)
  last = max(from, to).clamp(first, open_end - 1)
  is_ongoing = room.is_ongoing() and first <= now <= last
  Span { first, last: if is_ongoing { open_end } else { last } }.overlap(room)
}
