import ./draft { Group }
import ./samples { job, month }

const now = month("Jan 2027")

const history = [
  job("Bakery", "Jan 2020 to Mar 2020", load: 50, skills: ["Excel"]),
  job("Clinic", "Sep 2020 to Dec 2020", skills: ["SQL", "Excel"], kind: :contract),
  job("Secret", "Jan 2021 to present", skills: ["Espionage", "SQL"]),
  job("MSc", "Sep 2027 to Jun 2028", skills: ["R"], kind: :study),
  job("Food bank", "May 2019", kind: :volunteering),
]

const temping = Group { id: "g", title: "Temping", members: ["Bakery", "Clinic", "Secret"] }
const tidied = Draft { id: "d", name: "Draft", hidden: ["Secret"], groups: [temping] }

test "nothing that's hidden or only planned is claimed" {
  expect resume_for(history, tidied, now).text() == """
    EXPERIENCE

    Temping | Jan 2020 – Dec 2020
      Clinic (contract)
        Skills: SQL, Excel
      Bakery (part-time)
        Skills: Excel

    EDUCATION

    MSc (study) | Sep 2027 – Jun 2028 (expected)

    PROJECTS AND VOLUNTEERING

    Food bank (volunteering) | May 2019

    SKILLS, IN FULL-TIME EQUIVALENTS

    Excel: 5 mo
    SQL: 4 mo

    """
}

test "a group can list its entries' dates" {
  listing = Draft { ..tidied, groups: [Group { ..temping, lists_dates: true }] }
  expect resume_for(history, listing, now).sections[0].lines[0].members.map(line => line.dates)
    == ["Sep 2020 – Dec 2020", "Jan 2020 – Mar 2020"]
}

test "writing only years changes no total" {
  resume = resume_for(history, Draft { ..tidied, date_style: :years }, now)
  expect resume.sections.map(section => section.lines[0].dates)
    == ["2020", "2027 – 2028 (expected)", "2019"]
  expect resume.totals == ["Excel: 5 mo", "SQL: 4 mo"]
}
