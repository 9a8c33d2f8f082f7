import ./samples { Sketch, entries_from, month, span }

const now = month("Jan 2027")
const form = EntryForm { id: "a", title: " Analyst ", from: "1/2020", to: "dec 2020", load: "60 %" }

fn wrong_field(typed: EntryForm) -> Text {
  _ = typed.read(now) catch problem { return problem.field }
  "none"
}

fn with_skill(skill: Str, from: Str, to: Str) -> EntryForm {
  EntryForm { ..form, stretches: [StretchForm {}, StretchForm { skill, from, to }] }
}

test "a blank row is skipped, and a blank date is the entry's own" {
  entry = with_skill("SQL", "Jun 2020", "").read(now)
  expect (entry.title, entry.load, entry.span) == ("Analyst", 60, span("Jan 2020 to Dec 2020"))
  expect entry.stretches == [Stretch { skill: "SQL", span: span("Jun 2020 to Dec 2020") }]
}

test "each mistake names its field" {
  expect wrong_field(EntryForm { ..form, title: "\u{a0}" }) == "title"
  expect wrong_field(EntryForm { ..form, from: "2020" }) == "from"
  expect wrong_field(EntryForm { ..form, from: "present", to: "present" }) == "from"
  expect wrong_field(EntryForm { ..form, to: "Dec 2019" }) == "to"
  expect wrong_field(EntryForm { ..form, from: "Feb 2027", to: "present" }) == "to"
  for load in ["", "0", "101", "37.5"] { expect wrong_field(EntryForm { ..form, load }) == "load" }

  expect wrong_field(with_skill("", "Jun 2020", "")) == "skill-1"
  expect wrong_field(with_skill("SQL", "Dec 2019", "")) == "from-1"
  expect wrong_field(with_skill("SQL", "", "present")) == "to-1"
  expect wrong_field(with_skill("SQL", "Jun 2020", "May 2020")) == "to-1"
}

test "saving an untouched form changes nothing" (sketches: List<Sketch>) {
  for entry in entries_from(sketches) { expect form_for(entry).read(now) == entry }
}
