// An entry as it's typed into its form, and what can be wrong with that.
import unicode
import ./calendar { Month, Span, first_year, last_year, month_text, open_end, read_month }
import ./entry { Entry, HoursChange, Id, Kind, Load, Stretch, can_change_in, on_leave }
import ./problem { FieldId, Problem }
import ./share { most_hours, read_share, says_no_work }

// A blank `from` or `to` stands for the entry's own start or end.
pub data StretchForm { skill: Text = "", from: Text = "", to: Text = "" }

pub data ChangeForm { month: Text = "", load: Text = "" }

pub data EntryForm {
  id: Id,
  title: Text = "",
  place: Text = "",
  kind: Kind = :job,
  load: Text = "100",
  from: Text = "",
  to: Text = "",
  stretches: List<StretchForm> = [StretchForm {}],
  changes: List<ChangeForm> = [],
}

pub fn form_for(entry: Entry) -> EntryForm {
  EntryForm {
    id: entry.id,
    title: entry.title,
    place: entry.place,
    kind: entry.kind,
    load: "{entry.load}",
    from: month_text(entry.span.first),
    to: month_text(entry.span.last),
    stretches: entry.stretches.map(stretch => StretchForm {
      skill: stretch.skill,
      from: text_unless(stretch.span.first, entry.span.first),
      to: text_unless(stretch.span.last, entry.span.last),
    }),
    changes: entry.changes.map(it => ChangeForm { month: month_text(it.month), load: "{it.load}" }),
  }
}

fn text_unless(month: Month, usual: Month) -> Text {
  if month == usual { "" } else { month_text(month) }
}

pub fn EntryForm.read(self, now: Month) -> Entry {
  // The form shows what `read_share` makes of each field, and that's the load in the field's month.
  claim if succeeds {
    read_share(@load).load() == result.load_in(result.span.first)
  }

  claim if succeeds {
    every row in @changes {
      row.is_blank()
        or (read_month(row.month) is some(month)
          and read_share(row.load).load() == result.load_in(month))
    }
  }

  // Hours above 0 are never saved as leave.
  claim if succeeds and result.load == on_leave { says_no_work(@load) }
  claim if succeeds {
    every change in result.changes {
      change.load != on_leave or any row in @changes {
        read_month(row.month) == change.month and says_no_work(row.load)
      }
    }
  }

  title = unicode.trim(@title)
  if title.is_empty() {
    fail Problem { field: :title, message: "Give the entry a title." }
  }

  span = span_from(month_in_field(:from, @from), month_in_field(:to, @to), now, :from, :to)
  load = load_in_field(:load, @load)
  changes = real_changes(read_changes(@changes, span), load)
  if load == on_leave and changes.is_empty() {
    fail Problem { field: :load, message: "An entry can't be all leave." }
  }

  var stretches = List<Stretch>()
  for index, stretch in @stretches {
    if not stretch.is_blank() { stretches.push(stretch.read(span, now, index)) }
  }

  Entry { id: @id, title, place: unicode.trim(@place), kind: @kind, load, span, stretches, changes }
}

fn load_in_field(field: FieldId, typed: Str) -> Load {
  message = match read_share(typed) {
    :percentage(load) | :hours(load) => return load
    :too_few_hours =>
      "These hours come to under 1% of a full week, which is too little to save as work. "
        + "Write at least 1%, or 0 for leave."
    :unreadable => "Write a whole percentage from 0 to 100, or hours a week up to {most_hours}, "
      + "such as 20 h or 30 of 37.5 h."
  }

  fail Problem { field, message }
}

// A row that changes nothing is checked like the others.
fn read_changes(rows: [ChangeForm], within: Span) -> List<HoursChange> {
  claim if succeeds { result.all_distinct(change => change.month) }
  claim if succeeds {
    every row in rows {
      row.is_blank() or any change in result {
        read_month(row.month) == change.month and read_share(row.load).load() == change.load
      }
    }
  }

  claim if succeeds {
    every change in result {
      any row in rows {
        read_month(row.month) == change.month and read_share(row.load).load() == change.load
      }
    }
  }

  var typed = List<HoursChange>()
  for index, row in rows {
    if row.is_blank() { continue }
    field = FieldId.change_month(index)
    month = month_in_field(field, row.month)
    if month == open_end {
      fail Problem { field, message: "Write the month that it changed." }
    }

    if not can_change_in(within, month) {
      fail Problem {
        field,
        message: "A change has to come after the entry's first month, within {within.text()}.",
      }
    }

    if typed.any(other => other.month == month) {
      fail Problem { field, message: "There's already a change in {month_text(month)}." }
    }

    typed.push(HoursChange { month, load: load_in_field(:change_load(index), row.load) })
  }

  typed
}

// Puts the changes in order, without any that's to the load that already holds.
fn real_changes(typed: [HoursChange], first_load: Load) -> List<HoursChange> {
  proved require typed.all_distinct(change => change.month)
  claim every change in typed { holds(change, first_load, result) }
  claim every change in result { typed.has(change) }

  sorted = typed.sorted_by(it => it.month)
  var changes = List<HoursChange>()
  for at, change in sorted {
    invariant every done in sorted[..at] { holds(done, first_load, changes) }
    invariant every kept in changes { at > 0 and kept.month <= sorted[at - 1].month }

    if change.load != (changes.last()?.load else first_load) { changes.push(change) }
  }

  changes
}

// Whether these changes leave the wanted load in its month.
spec fn holds(wanted: HoursChange, first_load: Load, changes: [HoursChange]) -> Bool {
  wanted.load == (changes.last_where(change => change.month <= wanted.month)?.load else first_load)
}

fn ChangeForm.is_blank(self) -> Bool { @month.is_blank() and @load.is_blank() }

fn StretchForm.is_blank(self) -> Bool { @skill.is_blank() and @from.is_blank() and @to.is_blank() }

fn StretchForm.read(self, within: Span, now: Month, row: Size) -> Stretch {
  skill = unicode.trim(@skill)
  if skill.is_empty() {
    fail Problem { field: :skill(row), message: "Name the skill." }
  }

  (from, to) = (FieldId.skill_from(row), FieldId.skill_to(row))
  first = if @from.is_blank() { within.first } else { month_in_field(from, @from) }
  last = if @to.is_blank() { within.last } else { month_in_field(to, @to) }
  outside = "{skill} has to fall within this entry's dates, {within.text()}."
  if not within.has(first) { fail Problem { field: from, message: outside } }
  if not within.has(last) { fail Problem { field: to, message: outside } }
  Stretch { skill, span: span_from(first, last, now, from, to) }
}

fn month_in_field(field: FieldId, typed: Str) -> Month {
  read_month(typed) else fail Problem {
    field,
    message: "Write a month and a year from {first_year} to {last_year}, such as Mar 2019.",
  }
}

// `from` and `to` are the fields that these months were typed in.
fn span_from(first: Month, last: Month, now: Month, from: FieldId, to: FieldId) -> Span {
  if first == open_end {
    fail Problem { field: from, message: "Write the month that it began." }
  }

  if last < first {
    fail Problem { field: to, message: "It can't end before it begins." }
  }

  if last == open_end and first > now {
    fail Problem { field: to, message: "It hasn't begun yet, so write its planned end." }
  }

  Span { first, last }
}
