import ./draft { Group }
import ./entry { HoursChange }
import ./example { example }
import ./posting { Requirement }
import ./samples { hours_from, job, span, still_away, varied_analyst }

test "a skill keeps the spelling that it was first given" {
  var workbook = Workbook()
  workbook.apply(:put_entry(job("First", "Jan 2020")))
  workbook.apply(:put_entry(job("Second", "Feb 2020", skills: ["SQL", "sql"])))
  workbook.apply(:put_entry(job("First", "Jan 2020", skills: ["Sql", "Excel"])))
  expect workbook.entries.size == 2 and workbook.skills() == ["SQL", "Excel"]
}

test "a skill's only entry can correct its capitals" {
  var workbook = Workbook()
  for typed in ["sql", "SQL"] {
    workbook.apply(:put_entry(job("First", "Jan 2020", skills: [typed])))
  }

  expect workbook.skills() == ["SQL"]
}

test "a posting takes the history's spelling, even if it came first" {
  var workbook = Workbook()
  requirements = [Requirement { skills: ["sql"], months: 12 }]
  workbook.apply(:put_posting(Posting { id: "p", title: "Analyst", requirements }))
  workbook.apply(:put_entry(job("First", "Jan 2020", skills: ["SQL"])))
  expect workbook.postings[0].requirements[0].skills == ["SQL"]
}

test "renaming a skill to another's name merges them, in postings too" {
  var workbook = example()
  workbook.apply(:rename_skill("R", "python"))
  expect workbook.skills() == ["Mapping", "python", "Excel", "SQL", "Tableau"]
  expect workbook.postings[0].requirements[1].skills == ["python"]
}

test "a new name for a skill is refused just when it wouldn't reach that skill" {
  (from, to) = (each("Mapping", "mapping", "R", "Rust"), each("GIS", "MAPPING"))
  is_reached = from is "Mapping" | "R" or (from, to) == ("mapping", "MAPPING")
  expect (example().obstacle_to(:rename_skill(from, to)) is none) == is_reached
}

test "a deleted entry leaves every draft" {
  var workbook = example()
  for id in ["courier", "survey"] { workbook.apply(:remove_entry(id)) }
  expect workbook.drafts[1].hidden == ["bookshop"]
  expect workbook.drafts[1].groups[0].members == ["dashboards"]
}

test "the last draft stays" {
  var workbook = example()
  for id in ["first", "analyst-roles"] { workbook.apply(:remove_draft(id)) }
  expect workbook.drafts.map(draft => draft.name) == ["Analyst roles"]
}

test "a backup reads back, unless it breaks a rule" {
  saved = json.encode(example())
  expect read_workbook(saved) == example()
  expect read_workbook(saved.replace(`"load":60`, `"load":160`)) is none
  expect read_workbook(saved.replace(`"id":"courier"`, `"id":"survey"`)) is none
  expect read_workbook(`{"entries":[],"drafts":[],"postings":[]}`) is none

  // This ends the degree a month before the skills that are marked in it.
  expect read_workbook(saved.replace(`{"first":788,"last":821}`, `{"first":788,"last":820}`))
    is none
}

type Few = a | b | c
type Spelling = sql | sql_capitals | python | accented | accented_apart

table spelled(spelling: Spelling) -> Str {
  :sql            => "sql"
  :sql_capitals   => "SQL"
  :python         => "Python"
  :accented       => "Caf\u{e9}"
  :accented_apart => "CAFE\u{301}"
}

type Step =
  | save_entry(Few, List<Spelling>)
  | delete_entry(Few)
  | mark_skill(Few, Spelling)
  | rename_skill(Spelling, Spelling)
  | copy_draft
  | delete_draft
  | hide(Few)
  | group(Few, List<Few>)
  | save_posting(Few, List<Spelling>)

// Ids are as the page makes them: no two kinds of thing share one, and a new draft's is new.
fn edit_for(step: Step, number: Int, draft: Draft) -> Edit {
  match step {
    :save_entry(id, skills) =>
      :put_entry(job(id.name, "Jan 2020", skills: skills.map(it => "{spelled(it)}")))
    :delete_entry(id) => :remove_entry(id.name)
    :mark_skill(id, skill) =>
      :mark_skill(id.name, Stretch { skill: spelled(skill), span: span("Jan 2020 to Feb 2020") })
    :rename_skill(from, to) => :rename_skill(spelled(from), spelled(to))
    :copy_draft => :add_draft(Draft { ..draft, id: "draft {number}" })
    :delete_draft => :remove_draft(draft.id)
    :hide(id) => :change_draft(draft.id, :hide(id.name))
    :group(id, members) => {
      group = Group {
        id: "group {id.name}",
        title: "Group",
        members: members.map(it => "{it.name}"),
      }

      :change_draft(draft.id, :put_group(group))
    }
    :save_posting(id, skills) => {
      requirements = [Requirement { skills: skills.map(it => "{spelled(it)}"), months: 12 }]
      :put_posting(Posting { id: "posting {id.name}", title: "Posting", requirements })
    }
  }
}

// What can't be read back is replaced by the example at the next visit.
test "after any run of edits, what's saved reads back, and each skill has one spelling" (
  steps: List<Step>,
) {
  var workbook = Workbook()
  for number, step in steps {
    workbook.apply(edit_for(step, number, copy workbook.latest_draft()))
    expect read_workbook(json.encode(workbook)) == workbook

    asked = workbook.postings.flat_map(posting => posting.requirements[0].skills)
    names = Set.of(workbook.skills() + asked)
    expect names.size == Set.of((workbook.skills() + asked).map(it => unicode.name_key(it))).size
  }
}

// Names that begin with, end with or contain each other, or differ only in their capitals.
const alike: List<Text> = [
  "Java", "JavaScript", "java", "Script", "SQL", "NoSQL", "SQL Server", "R",
]

type Name = Int where 0 <= it < 8

// The skills of each entry, and then those of each requirement.
fn names_in(workbook: Workbook) -> List<List<Text>> {
  workbook.entries.map(entry => entry.stretches.map(stretch => stretch.skill))
    + workbook.postings.flat_map(posting => posting.requirements.map(wanted => wanted.skills))
}

test "saving swaps no skill for another, and renaming changes that skill alone" (
  marked: List<List<Name>>,
  asked: List<List<Name>>,
  new_name: Name,
) {
  (in_entries, in_postings) =
    (marked.map(it => it.map(at => alike[at])), asked.map(it => it.map(at => alike[at])))
  var before = Workbook()
  for at, skills in in_entries {
    before.apply(:put_entry(job("{at}", "Jan 2020", skills: skills)))
  }

  for at, skills in in_postings {
    requirements = [Requirement { skills, months: at + 1 }]
    before.apply(:put_posting(Posting { id: "posting {at}", title: "Posting", requirements }))
  }

  expect names_in(before).map(lowered)
    == in_entries.map(lowered) + in_postings.map(skills => without_repeats(lowered(skills)))

  to = alike[new_name]
  for from in alike {
    var after = copy before
    after.apply(:rename_skill(from, to))
    renamed = names_in(before).map(skills => {
      skills.map(it => if it == from or it.lower_ascii() == to.lower_ascii() { to } else { it })
    })

    expect names_in(after)
      == renamed[..marked.size] + renamed[marked.size..].map(it => without_repeats(it))
    expect after.postings.map(it => it.requirements[0].months)
      == List.filled_by(asked.size, at => at + 1)
  }
}

fn lowered(skills: List<Text>) -> List<Text> { skills.map(skill => skill.lower_ascii()) }

fn as_saved(changes: [HoursChange]) -> Text {
  changes.map(it => json.fill(`{"month":?,"load":?}`, it.month, it.load)).join(",")
}

test "a backup is refused if its changes of hours aren't ones that the form would save" {
  var workbook = Workbook()
  workbook.apply(:put_entry(varied_analyst))
  saved = json.encode(workbook)
  expect read_workbook(saved) == workbook

  (leave, back) = (varied_analyst.changes[0], varied_analyst.changes[1])
  edited = each(
    [hours_from("Dec 2017", 0), back],
    [hours_from("Jan 2018", 0), back],
    [leave, hours_from("Jan 2024", 60)],
    [leave, hours_from("Jan 2020", 60)],
    [leave, hours_from("Jan 2021", 0)],
    [hours_from("Jan 2020", 100), back],
    [back, leave],
  )

  expect read_workbook(saved.replace(as_saved([leave, back]), as_saved(edited))) is none
}

test "a backup is refused if an entry is all leave, or changes its hours in no month" {
  expect read_workbook(json.encode(example()).replace(`"load":60`, `"load":0`)) is none

  var workbook = Workbook()
  workbook.apply(:put_entry(still_away))
  (dated, undated) = (as_saved(still_away.changes), as_saved([hours_from("present", 0)]))
  expect read_workbook(json.encode(workbook).replace(dated, undated)) is none
}
