// What a résumé has to say, in the words that resume.stet's claims use. None of this is built, and
// it's kept apart from that code so that one slip can't change both.
import ./calendar { Month, Span, open_end }
import ./draft { DateStyle, Draft }
import ./entry { Entry, skills_in }
import ./outline { Item }
import ./resume { Line, Section }
import ./totals { total }

// What a line says about who did what, and when, and whether it writes out hours and leave.
pub spec data Said { title: List<u8>, dates: List<u8>, has_hours: Bool }

spec fn said(line: Line) -> Said {
  Said { title: line.title, dates: line.dates, has_hours: line.hours is not none }
}

// A line stands for one entry, unless it's the heading over some.
spec fn entries_said(line: Line) -> List<Said> {
  if line.members.is_empty() { [said(line)] } else { line.members.map(member => said(member)) }
}

pub spec fn all_lines(sections: [Section]) -> List<Line> {
  sections.flat_map(section => section.lines)
}

// What's to be said of an entry. It has its own dates, unless its group doesn't list any. Even
// then, it has to say if its end is only planned.
pub spec fn owed_to(entry: Entry, draft: Draft, now: Month) -> Said {
  is_dated = draft.heading_of(entry.id)?.lists_dates else true
  Said {
    title: if entry.place == "" { entry.title } else { "{entry.title}, {entry.place}" },
    dates: if is_dated {
      dates_owed(entry.span, draft.date_style, now)
    } else if now < entry.span.last < open_end {
      "Expected"
    } else {
      ""
    },
    has_hours: draft.writes_hours and is_dated and not entry.changes.is_empty(),
  }
}

// However a draft is arranged, a reader can tell what hasn't been finished from what has.
pub proof fn a_planned_end_is_always_said(entry: Entry, draft: Draft, now: Month) {
  require now < entry.span.last < open_end
  claim owed_to(entry, draft, now).dates == "Expected"
    or owed_to(entry, draft, now).dates.ends_with(" (expected)")
}

// Whether a line is an item's entry, or its group's heading with its entries below.
pub spec fn writes(line: Line, item: Item, draft: Draft, now: Month) -> Bool {
  is_headed = match item.group {
    some(group) => not line.members.is_empty()
      and line.title == group.title
      and line.hours is none
      and line.dates == dates_owed(item.span, draft.date_style, now)
    none => line.members.is_empty()
  }

  is_headed and entries_said(line) == item.entries.map(entry => owed_to(entry, draft, now))
}

pub spec fn dates_owed(span: Span, style: DateStyle, now: Month) -> List<u8> {
  dates = match style {
    :months => span.text()
    :years => span.years_text()
  }

  if now < span.last < open_end { "{dates} (expected)" } else { dates }
}

// What the note says of an entry's hours. It ignores leave, and goes by the months through this
// one, or by the planned ones if none is worked yet.
pub spec fn note_owed(entry: Entry, now: Month) -> Text? {
  until = if has_month_at(entry, 1, 100, now) { now } else { open_end }
  if not has_month_at(entry, 1, 99, until) { return none }
  if has_month_at(entry, 100, 100, until) { "partly part-time" } else { "part-time" }
}

// Whether any of the entry's months through `until` has a load from `least` to `most`.
pub spec fn has_month_at(entry: Entry, least: Int, most: Int, until: Int) -> Bool {
  any month in entry.span.first..=entry.span.last {
    month <= until and least <= entry.load_in(month) <= most
  }
}

// Whether these lines give the total of each skill that the entries have used, and nothing else.
pub spec fn are_totals_of(lines: [Text], entries: [Entry], now: Month) -> Bool {
  used = skills_in(entries).filter(skill => total(entries, [skill], now).months > 0)
  is_permutation(lines.map(line => line.bytes), used.map(skill => total_owed(entries, skill, now)))
}

pub spec fn total_owed(entries: [Entry], skill: Text, now: Month) -> [u8] {
  "{skill}: {total(entries, [skill], now).full_time_text()}"
}

pub spec fn said_in(lines: [Line]) -> List<Said> { lines.flat_map(line => entries_said(line)) }

pub spec fn owed_under(items: [Item], draft: Draft, now: Month) -> List<Said> {
  items.flat_map(item => item.entries).map(entry => owed_to(entry, draft, now))
}

pub spec fn is_headed_by(item: Item, draft: Draft) -> Bool {
  every entry in item.entries { item.group == draft.heading_of(entry.id) }
}
