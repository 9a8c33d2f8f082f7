import ./calendar { open_end }

test "every length reads back as it's written" {
  for months in 1..=open_end { expect read_length(length_text(months)) == months }
}

test "a length can be typed in the usual ways" {
  for typed in ["2.5", " 2.5 Years", "30 months", "30+ mo", "2 years 6 months"] {
    expect read_length(typed) == 30
  }

  for typed in ["", "0", "-1", "years", "3 weeks", "1000", "90000000000000000"] {
    expect read_length(typed) is none
  }
}

expect read_length("1.1 years") == 14

test "part of a month is asked for as a whole one" {
  expect read_length("0.01") == 1
  expect read_length("12.01 months") == 13
  expect read_length("1.99 years") == 24
  expect read_length("1.1 years 0.5 months") == 15

  // A third decimal is refused, and not dropped.
  expect read_length("1.001 years") is none
}

const clerk = Posting { id: "p", title: "Clerk", basis: :calendar }

test "a form's blank rows are passed over, and a fault is shown in its own row" {
  sql = RequirementForm { skills: ["SQL"], length: "1.5" }
  form = PostingForm { title: " Analyst ", requirements: [RequirementForm {}, sql] }
  requirements = [Requirement { skills: ["SQL"], months: 18 }]
  expect form.read(clerk) == Posting { ..clerk, title: "Analyst", requirements }
  expect PostingForm { ..form, title: " " }.read(clerk) fails Problem { field: :title, .. }

  unfinished = form.requirements + [RequirementForm { skills: ["R"] }]
  expect PostingForm { ..form, requirements: unfinished }.read(clerk) fails Problem {
    field: :length(2),
    ..,
  }
}
