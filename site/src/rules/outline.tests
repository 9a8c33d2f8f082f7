import ./samples { job }

const history = [
  job("Bakery", "Jan 2020 to Mar 2020"),
  job("Clinic", "Sep 2020 to Dec 2020"),
  job("Depot", "Jun 2021 to present"),
  job("Archive", "Jan 2018 to Dec 2019"),
]

fn headings(draft: Draft) -> List<Text> {
  outline(draft.shown(history), draft).map(item => {
    "{item.entries.map(entry => entry.title).join("+")} {item.span.text()}"
  })
}

fn freelance() -> Draft {
  var draft = Draft { id: "d", name: "Draft" }
  draft.apply(:put_group(Group { id: "g", title: "Freelance", members: ["Bakery", "Clinic"] }))
  draft
}

test "a group runs from its earliest entry to its latest, and the latest heading comes first" {
  expect headings(freelance()) == [
    "Depot Jun 2021 – Present",
    "Clinic+Bakery Jan 2020 – Dec 2020",
    "Archive Jan 2018 – Dec 2019",
  ]
}

test "a hidden entry lends its group no dates, and returns to it when it's shown" {
  var draft = freelance()
  draft.apply(:hide("Bakery"))
  expect headings(draft)[1] == "Clinic Sep 2020 – Dec 2020"
  draft.apply(:hide("Clinic"))
  expect headings(draft).size == 2
  draft.apply(:show("Bakery"))
  draft.apply(:show("Clinic"))
  expect draft == freelance()
}

test "an entry that joins a group leaves its old one" {
  var draft = freelance()
  draft.apply(:put_group(Group { id: "h", title: "Early", members: ["Archive", "Bakery"] }))
  expect headings(draft)[1..]
    == ["Clinic Sep 2020 – Dec 2020", "Bakery+Archive Jan 2018 – Mar 2020"]
  draft.forget("Clinic")
  expect draft.groups.map(group => group.title) == ["Early"]
}
