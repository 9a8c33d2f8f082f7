import ./example { example }
import ./posting { Requirement }
import ./samples { job }

test "a skill keeps the spelling that it was first given" {
  var workbook = Workbook()
  workbook.apply(:put_entry(job("First", "Jan 2020")))
  workbook.apply(:put_entry(job("Second", "Feb 2020", skills: ["SQL", "sql"])))
  workbook.apply(:put_entry(job("First", "Jan 2020", skills: ["Sql", "Excel"])))
  expect workbook.entries.size == 2 and workbook.skills() == ["SQL", "Excel"]
}

test "a skill's only entry can correct its capitals" {
  var workbook = Workbook()
  for typed in ["sql", "SQL"] {
    workbook.apply(:put_entry(job("First", "Jan 2020", skills: [typed])))
  }

  expect workbook.skills() == ["SQL"]
}

test "a posting takes the history's spelling, even if it came first" {
  var workbook = Workbook()
  requirements = [Requirement { skills: ["sql"], months: 12 }]
  workbook.apply(:put_posting(Posting { id: "p", title: "Analyst", requirements }))
  workbook.apply(:put_entry(job("First", "Jan 2020", skills: ["SQL"])))
  expect workbook.postings[0].requirements[0].skills == ["SQL"]
}

test "renaming a skill to another's name merges them, in postings too" {
  var workbook = example()
  workbook.apply(:rename_skill("R", "python"))
  expect workbook.skills() == ["Mapping", "python", "Excel", "SQL", "Tableau"]
  expect workbook.postings[0].requirements[1].skills == ["python"]
}

test "a deleted entry leaves every draft" {
  var workbook = example()
  for id in ["courier", "survey"] { workbook.apply(:remove_entry(id)) }
  expect workbook.drafts[1].hidden == ["bookshop"]
  expect workbook.drafts[1].groups[0].members == ["dashboards"]
}

test "the last draft stays" {
  var workbook = example()
  for id in ["first", "analyst-roles"] { workbook.apply(:remove_draft(id)) }
  expect workbook.drafts.map(draft => draft.name) == ["Analyst roles"]
}

test "a backup reads back, unless it breaks a rule" {
  saved = json.encode(example())
  expect read_workbook(saved) == example()
  expect read_workbook(saved.replace(`"load":60`, `"load":160`)) is none
  expect read_workbook(saved.replace(`"id":"courier"`, `"id":"survey"`)) is none
  expect read_workbook(`{"entries":[],"drafts":[],"postings":[]}`) is none

  // This ends the degree a month before the skills that are marked in it.
  expect read_workbook(saved.replace(`{"first":788,"last":821}`, `{"first":788,"last":820}`))
    is none
}
