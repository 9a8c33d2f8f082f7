// The made-up history that a first visit shows.
import ./calendar { Month, Span, read_month }
import ./draft { Draft, Group }
import ./entry { Entry, Stretch }
import ./posting { Posting, Requirement }
import ./workbook { Workbook }

pub fn example() -> Workbook {
  var workbook = Workbook()
  for entry in history() { workbook.apply(:put_entry(entry)) }
  workbook.apply(:add_draft(analyst_draft()))
  workbook.apply(:put_posting(analyst_posting()))
  workbook
}

pub fn has_example_entries(workbook: Workbook) -> Bool {
  history().any(entry => workbook.entry(entry.id)?.title == entry.title)
}

fn month(text: Str) -> Month { read_month(text) else panic("the example has a wrong month") }
fn span(first: Str, last: Str) -> Span { Span { first: month(first), last: month(last) } }
fn used(skill: Str, first: Str, last: Str) -> Stretch { Stretch { skill, span: span(first, last) } }

fn history() -> List<Entry> {
  [
    Entry {
      id: "degree",
      title: "BSc Geography",
      place: "Northfield University",
      kind: :study,
      load: 100,
      span: span("Sep 2015", "Jun 2018"),
      stretches: [used("Mapping", "Sep 2016", "Jun 2018"), used("Python", "Jan 2018", "Jun 2018")],
    },
    Entry {
      id: "bookshop",
      title: "Bookseller",
      place: "Marlowe Books",
      kind: :job,
      load: 40,
      span: span("Jun 2016", "Feb 2019"),
      stretches: [used("Excel", "Sep 2017", "Feb 2019")],
    },
    Entry {
      id: "council",
      title: "Research assistant",
      place: "City Transport Office",
      kind: :job,
      load: 60,
      span: span("Oct 2018", "Mar 2020"),
      stretches: [
        used("Excel", "Oct 2018", "Mar 2020"), used("Mapping", "Oct 2018", "Sep 2019"),
        used("SQL", "Apr 2019", "Mar 2020"),
      ],
    },
    Entry {
      id: "courier",
      title: "Cycle courier",
      place: "Swift Parcels",
      kind: :job,
      load: 80,
      span: span("Jul 2020", "Jan 2021"),
      stretches: [],
    },
    Entry {
      id: "survey",
      title: "Survey analyst",
      place: "Harbor Trust",
      kind: :contract,
      load: 100,
      span: span("Feb 2021", "Nov 2021"),
      stretches: [used("SQL", "Feb 2021", "Nov 2021"), used("Python", "Jun 2021", "Nov 2021")],
    },
    Entry {
      id: "dashboards",
      title: "Dashboard developer",
      place: "Fenwick Health",
      kind: :contract,
      load: 60,
      span: span("Apr 2022", "Aug 2023"),
      stretches: [used("SQL", "Apr 2022", "Aug 2023"), used("Tableau", "Apr 2022", "Aug 2023")],
    },
    Entry {
      id: "analyst",
      title: "Data analyst",
      place: "Brightwater Energy",
      kind: :job,
      load: 80,
      span: span("Mar 2023", "present"),
      stretches: [
        used("SQL", "Mar 2023", "present"), used("Python", "Jan 2024", "present"),
        used("Tableau", "Mar 2023", "Jul 2024"),
      ],
    },
    Entry {
      id: "bike-map",
      title: "Open cycling map",
      place: "",
      kind: :side_project,
      load: 20,
      span: span("Sep 2024", "Feb 2026"),
      stretches: [used("Python", "Sep 2024", "Feb 2026"), used("Mapping", "Sep 2024", "Feb 2026")],
    },
  ]
}

fn analyst_draft() -> Draft {
  group = Group { id: "freelance", title: "Freelance analyst", members: ["survey", "dashboards"] }
  Draft {
    id: "analyst-roles",
    name: "Analyst roles",
    hidden: ["bookshop", "courier"],
    groups: [group],
  }
}

fn analyst_posting() -> Posting {
  Posting {
    id: "tidewater",
    title: "Senior analyst, Tidewater",
    requirements: [
      Requirement { skills: ["SQL"], months: 60 },
      Requirement { skills: ["Python", "R"], months: 48 },
      Requirement { skills: ["Tableau"], months: 24 },
      Requirement { skills: ["Excel"], months: 12 },
    ],
  }
}
