import /site/src/model
import ./draft { Group }
import ./entry { HoursChange, Stretch }
import ./samples { Sketch, entries_from, hours_from, job, now }

const history = [
  job("Bakery", "Jan 2020 to Mar 2020", load: 50, skills: ["Excel"]),
  job("Clinic", "Sep 2020 to Dec 2020", skills: ["SQL", "Excel"], kind: :contract),
  job("Secret", "Jan 2021 to present", skills: ["Espionage", "SQL"]),
  job("MSc", "Sep 2027 to Jun 2028", skills: ["R"], kind: :study),
  job("Food bank", "May 2019", kind: :volunteering),
]

const temping = Group { id: "g", title: "Temping", members: ["Bakery", "Clinic", "Secret"] }
const tidied = Draft { id: "d", name: "Draft", hidden: ["Secret"], groups: [temping] }

test "nothing that's hidden or only planned is claimed" {
  expect resume_for(history, tidied, now).text() == """
    EXPERIENCE

    Temping | Jan 2020 – Dec 2020
      Clinic (contract)
        Skills: SQL, Excel
      Bakery (part-time)
        Skills: Excel

    EDUCATION

    MSc (study) | Sep 2027 – Jun 2028 (expected)

    PROJECTS AND VOLUNTEERING

    Food bank (volunteering) | May 2019

    SKILLS, IN FULL-TIME EQUIVALENTS

    Excel: 5 mo
    SQL: 4 mo

    """
}

test "a group can list its entries' dates" {
  listing = Draft { ..tidied, groups: [Group { ..temping, lists_dates: true }] }
  expect resume_for(history, listing, now).sections[0].lines[0].members.map(line => line.dates)
    == ["Sep 2020 – Dec 2020", "Jan 2020 – Mar 2020"]
}

test "a group that lists no dates doesn't pass off a planned degree as one that she has" {
  career = Group { id: "g", title: "Career", members: ["Secret", "MSc"] }
  rows = resume_for(history, Draft { id: "d", name: "Draft", groups: [career] }, now).text().lines()
  expect rows.has("Career | Jan 2021 – Present") and rows.has("  MSc (study) | Expected")
}

test "writing only years changes no total" {
  resume = resume_for(history, Draft { ..tidied, date_style: :years }, now)
  expect resume.sections.map(section => section.lines[0].dates)
    == ["2020", "2027 – 2028 (expected)", "2019"]
  expect resume.totals == ["Excel: 5 mo", "SQL: 4 mo"]
}

test "an entry that a backup has in two groups is written once, under the first" {
  again = Group { id: "h", title: "Again", members: ["Clinic", "Clinic", "Deleted"] }
  twice = Draft { ..tidied, groups: [temping, again] }
  expect resume_for(history, twice, now) == resume_for(history, tidied, now)
}

test "two entries that read alike are both written, and hiding one leaves the other" {
  twins = [history[0], Entry { ..history[0], id: "Secret" }]
  everything = Draft { id: "d", name: "Draft" }
  expect resume_for(twins, everything, now).sections[0].lines.size == 2
  expect resume_for(twins, Draft { ..everything, hidden: ["Secret"] }, now).sections[0].lines.size
    == 1
}

// The note and the skills of a job since July 2026, with SQL throughout and one change of hours.
fn said_of(load: Int, from: Str, later_load: Int) -> Text {
  changes = [hours_from(from, later_load)]
  entry = job("Clerk", "Jul 2026 to present", load: load, skills: ["SQL"], changes: changes)
  resume = resume_for([entry], Draft { id: "d", name: "Draft" }, now)
  line = resume.sections[0].lines[0]
  "Clerk{line.note}: {line.skills_text()}"
}

test said_of {
  100, "Sep 2026", 0  => "Clerk: SQL"
  50, "Sep 2026", 0   => "Clerk (part-time): SQL"
  50, "Sep 2026", 99  => "Clerk (part-time): SQL"
  100, "Mar 2027", 50 => "Clerk (partly part-time): SQL"
  100, "Apr 2027", 50 => "Clerk: SQL"
  50, "Mar 2027", 100 => "Clerk (partly part-time): SQL"
  50, "Apr 2027", 100 => "Clerk (part-time): SQL"
  0, "Mar 2027", 100  => "Clerk: SQL"
  0, "Apr 2027", 100  => "Clerk: "
  0, "Apr 2027", 50   => "Clerk (part-time): "
}

type Placing = alone | dated | undated

// Moves a sketch's four years so that the last of them is still to come.
fn lately(span: Span) -> Span {
  Span { first: span.first + now - 36, last: span.last + now - 36 }
}

// The proofs end at the résumé's lines, so this goes on to the text that's made from them.
test "the plain text has the model's rows and no others" (
  plans: List<(Sketch, Placing, Bool)>,
  date_style: DateStyle,
  writes_hours: Bool,
) {
  entries = entries_from(plans.map(plan => plan.0)).map(entry => Entry {
    ..entry,
    span: lately(entry.span),
    stretches: entry.stretches.map(it => Stretch { ..it, span: lately(it.span) }),
    changes: entry.changes.map(it => HoursChange { ..it, month: it.month + now - 36 }),
  })

  var dated = Group { id: "dated", title: "Dated", members: [], lists_dates: true }
  var undated = Group { id: "undated", title: "Undated", members: [] }
  var hidden = List<Text>()
  for at, (_, placing, is_hidden) in plans {
    if placing == :dated { dated.members.push(entries[at].id) }
    if placing == :undated { undated.members.push(entries[at].id) }
    if is_hidden { hidden.push(entries[at].id) }
  }

  draft = Draft {
    id: "d",
    name: "Draft",
    hidden,
    groups: [dated, undated],
    date_style,
    writes_hours,
  }

  expected = model.ModelDraft {
    name: draft.name,
    hidden: Set.of(hidden),
    headings: draft.groups.map(it => model.Heading {
      title: it.title,
      ids: it.members,
      lists_dates: it.lists_dates,
    }),
    has_years_only: date_style == :years,
    writes_hours,
  }

  expect model.rows_in(resume_for(entries, draft, now).text()) == expected.text_rows(entries)
}
