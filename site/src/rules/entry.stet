// An entry is one job, course or piece of side work, with the skills that were used in it.
import json { Json }
import ./calendar { Month, Span, open_end }

pub type Id = Text

pub const full_time = 100
pub const on_leave = 0

// How much of a working week an entry took, in percent.
pub type Load = Int where on_leave <= it <= full_time

// A load that holds from this month until the next change.
pub data HoursChange { month: Month, load: Load }

pub table Kind | label: Str     | is_paid: Bool {
  job          | "Job"          | true
  contract     | "Contract"     | true
  study        | "Study"        | false
  side_project | "Side project" | false
  volunteering | "Volunteering" | false
}

// The part of an entry in which one skill was used.
pub data Stretch { skill: Text, span: Span }

// A skill is never marked outside the dates of its entry. `load` is the one that it starts at.
pub data Entry {
  key id: Id,
  title: Text,
  place: Text,
  kind: Kind,
  load: Load,
  span: Span,
  stretches: List<Stretch>,
  changes: List<HoursChange> = [],
}
  where stretches.all(stretch => span.contains(stretch.span)), "has a skill outside its dates",
    changes.all(change => can_change_in(span, change.month)), "has a change outside its dates",
    are_in_order(load, changes), "has a change that's out of order, or changes nothing",
    load != on_leave or not changes.is_empty(), "is all leave"

pub Entry is Json

// The first month has the entry's own load, and "present" is no month.
pub fn can_change_in(span: Span, month: Month) -> Bool {
  span.first < month <= span.last and month != open_end
}

// Whether each change is later than the one before it, and is to another load.
fn are_in_order(first_load: Load, changes: [HoursChange]) -> Bool {
  for at, change in changes {
    if at == 0 {
      if change.load == first_load { return false }
    } else if change.month <= changes[at - 1].month or change.load == changes[at - 1].load {
      return false
    }
  }

  true
}

pub proof fn changes_are_in_order(entry: Entry) {
  claim every later in 0..entry.changes.size {
    every earlier in 0..later { entry.changes[earlier].month < entry.changes[later].month }
  }
}

// Outside the entry's dates, this is the load of its nearest month.
pub fn Entry.load_in(self, month: Int) -> Load {
  // It starts at its own load, and each change holds from its month until the next.
  claim if every change in @changes { month < change.month } { result == @load }
  claim every at, change in @changes {
    if change.month <= month and (at + 1 == @changes.size or month < @changes[at + 1].month) {
      result == change.load
    }
  }

  @changes.last_where(change => change.month <= month)?.load else @load
}

// A run of months in which an entry has one load.
pub data Period { span: Span, load: Load }

// The entry's dates, cut at each change of hours.
pub fn Entry.periods(self) -> List<Period> {
  claim every period in result {
    @span.contains(period.span)
      and every month in period.span.first..=period.span.last { @load_in(month) == period.load }
  }

  claim every month in @span.first..=@span.last {
    any period in result { period.span.has(month) }
  }

  List.filled_by(@changes.size + 1, at => {
    start = if at == 0 { HoursChange { month: @span.first, load: @load } } else { @changes[at - 1] }
    last = if at == @changes.size { @span.last } else { @changes[at].month - 1 }
    Period { span: Span { first: start.month, last }, load: start.load }
  })
}

// The entry's dates, without any leave that it starts or ends on.
pub fn Entry.worked_span(self) -> Span {
  claim @span.contains(result) and @load_in(result.first) > 0 and @load_in(result.last) > 0
  claim every month in @span.first..=@span.last { result.has(month) or @load_in(month) == 0 }

  var worked = @span
  if @load == on_leave { worked.first = @changes[0].month }
  if @changes.last() is some(latest) and latest.load == on_leave { worked.last = latest.month - 1 }
  worked
}

// Whether any of these skills was used in this month, which it never is on leave. With no skills,
// any work counts.
pub fn Entry.uses(self, skills: [Text], month: Int) -> Bool {
  claim result == (@marks(skills, month) and @load_in(month) > 0)

  @marks(skills, month) and @load_in(month) != on_leave
}

// Whether any of these skills is marked in this month, even across leave. With no skills, any month
// of the entry counts.
pub fn Entry.marks(self, skills: [Text], month: Int) -> Bool {
  claim if skills.is_empty() { result == @span.has(month) }
  claim if not skills.is_empty() {
    result == any stretch in @stretches { skills.has(stretch.skill) and stretch.span.has(month) }
  }

  if not @span.has(month) { return false }
  skills.is_empty() or @stretches.any(it => it.span.has(month) and skills.has(it.skill))
}

// Whether `uses` could be true of these skills in any month.
pub fn Entry.mentions(self, skills: [Text]) -> Bool {
  skills.is_empty() or @stretches.any(stretch => skills.has(stretch.skill))
}

// Marks a skill in as much of a span as falls within the entry.
pub fn with_stretch(entry: Entry, skill: Text, span: Span) -> Entry {
  within = span.overlap(entry.span) else return entry
  Entry { ..entry, stretches: entry.stretches + [Stretch { skill, span: within }] }
}

pub fn without_stretch(entry: Entry, index: Size) -> Entry {
  Entry { ..entry, stretches: entry.stretches[..index] + entry.stretches[index + 1..] }
}

// The title, with the place if there is one.
pub fn Entry.name(self) -> Text {
  if @place.is_empty() { @title } else { "{@title}, {@place}" }
}

pub fn Entry.subtitle(self) -> Text {
  if @place.is_empty() { @kind.label } else { "{@kind.label} · {@place}" }
}

pub fn Entry.dates_and_load(self) -> Text {
  if not @changes.is_empty() { return "{@span.text()} · varied hours" }
  if @load == full_time { @span.text() } else { "{@span.text()} · {@load}%" }
}

pub spec fn Entry.has_skill(self, skill: Text) -> Bool {
  any stretch in @stretches { stretch.skill == skill }
}

// Each skill once, in the order that they were marked.
pub fn Entry.skills(self) -> List<Text> {
  claim every skill: Text { result.has(skill) == @has_skill(skill) }

  without_repeats(@stretches.map(stretch => stretch.skill))
}

pub fn skills_in(entries: [Entry]) -> List<Text> {
  claim every skill: Text {
    result.has(skill) == any entry in entries { entry.has_skill(skill) }
  }

  claim result.all_distinct(skill => skill)

  without_repeats(entries.flat_map(entry => entry.skills()))
}

pub fn without_repeats<T: Equal + Copy>(items: [T]) -> List<T> {
  claim every item: T { result.has(item) == items.has(item) }
  claim result.all_distinct(item => item)

  var found = List<T>()
  for item in items {
    if not found.has(item) { found.push(item) }
  }

  found
}
