import ./samples { Sketch, due_back, entries_from, month, now, span, varied_analyst }

const form = EntryForm { id: "a", title: " Analyst ", from: "1/2020", to: "dec 2020", load: "60 %" }

fn wrong_field(typed: EntryForm) -> FieldId? {
  _ = typed.read(now) catch problem { return problem.field }
  none
}

fn with_skill(skill: Str, from: Str, to: Str) -> EntryForm {
  EntryForm { ..form, stretches: [StretchForm {}, StretchForm { skill, from, to }] }
}

test "a blank row is skipped, and a blank date is the entry's own" {
  entry = with_skill("SQL", "Jun 2020", "").read(now)
  expect (entry.title, entry.load, entry.span) == ("Analyst", 60, span("Jan 2020 to Dec 2020"))
  expect entry.stretches == [Stretch { skill: "SQL", span: span("Jun 2020 to Dec 2020") }]
}

test "each mistake names its field" {
  expect wrong_field(EntryForm { ..form, title: "\u{a0}" }) == :title
  expect wrong_field(EntryForm { ..form, from: "2020" }) == :from
  expect wrong_field(EntryForm { ..form, from: "present", to: "present" }) == :from
  expect wrong_field(EntryForm { ..form, to: "Dec 2019" }) == :to
  expect wrong_field(EntryForm { ..form, from: "Apr 2027", to: "present" }) == :to
  for load in ["", "0", "101", "37.5"] { expect wrong_field(EntryForm { ..form, load }) == :load }

  expect wrong_field(with_skill("", "Jun 2020", "")) == :skill(1)
  expect wrong_field(with_skill("SQL", "Dec 2019", "")) == :skill_from(1)
  expect wrong_field(with_skill("SQL", "", "present")) == :skill_to(1)
  expect wrong_field(with_skill("SQL", "Jun 2020", "May 2020")) == :skill_to(1)
}

test "saving an untouched form changes nothing" (sketches: List<Sketch>) {
  for entry in entries_from(sketches) { expect form_for(entry).read(now) == entry }
}

fn with_change(entry: Entry, from: Str, load: Str) -> EntryForm {
  var typed = form_for(entry)
  typed.changes.extend([ChangeForm {}, ChangeForm { month: from, load }])
  typed
}

test "each mistake in a change of hours names its field, even if it would change nothing" {
  for from in ["Dec 2017", "Jan 2018", "Jan 2024", "Jan 2020", "2022", "present", ""] {
    for load in ["0", "60", "80", "100"] {
      expect wrong_field(with_change(varied_analyst, from, load)) == :change_month(3)
    }
  }

  for load in ["", "101", "-1", "37.5"] {
    expect wrong_field(with_change(varied_analyst, "Jan 2022", load)) == :change_load(3)
  }

  expect wrong_field(with_change(due_back, "present", "80")) == :change_month(3)
}

test "a change can be in an entry's second month, in its last, or far ahead" {
  for from in ["Feb 2018", "Dec 2023"] {
    expect with_change(varied_analyst, from, "80").read(now).load_in(month(from)) == 80
  }

  expect with_change(due_back, "Dec 2099", "80").read(now).load_in(month("Dec 2099")) == 80
}

type LaterMonth = Int where 2 <= it <= 12
type Halves = Int where 0 <= it <= 2

test "each month gets the share that was typed for it, whatever the rows' order" (
  first: Halves,
  rows: Map<LaterMonth, Halves>,
) {
  typed = EntryForm {
    ..form,
    load: "{first * 50}",
    changes: rows.map((number, halves) => ChangeForm {
      month: "{number}/2020",
      load: "{halves * 50}",
    }),
  }

  if first == 0 and rows.all((_, halves) => halves == 0) {
    expect wrong_field(typed) == :load
    return
  }

  entry = typed.read(now)
  var holding = first, changes = 0
  for number in 1..=12 {
    for row, halves in rows {
      if row == number and halves != holding { (holding, changes) = (halves, changes + 1) }
    }

    expect entry.load_in(month("{number}/2020")) == holding * 50
  }

  expect entry.changes.size == changes
}
