// No proof covers what the page passes to the rules, or what it does with their answers. So these
// tests work its controls, and compare each figure that it shows with a model's.
import random { Rng }
import test_tabs { BrowserTab, css }
import ./model { Heading, ModelDraft, rows_in }
import ./rules/calendar { Span, open_end }
import ./rules/draft { Draft }
import ./rules/entry { Entry, Kind, Load, Stretch }
import ./rules/posting { Posting, Requirement }
import ./rules/samples { hours_from, job, now, with_loads }
import ./steps { drawn_gaps, open_with, skill_rows, stored }

with test_tabs

type Which = Int where 0 <= it < 4

type Step =
  | hide_or_show(Which)
  | group(Which, Which, lists_dates: Bool)
  | switch_draft
  | switch_years
  | switch_hours
  | switch_unpaid
  | switch_basis

const first_posting = Posting {
  id: "p",
  title: "Analyst",
  requirements: [
    Requirement { skills: ["sql"], months: 1 },
    Requirement { skills: ["sql"], months: 9 },
    Requirement { skills: ["python", "excel"], months: 6 },
    Requirement { skills: ["python", "excel"], months: 14 },
    Requirement { skills: [], months: 18 },
  ],
}

// What the page should be showing. The chosen draft is one of two.
data Desk { history: List<Entry>, drafts: List<ModelDraft>, chosen: Int, posting: Posting }

fn open_desk(history: [Entry]) -> (BrowserTab, Desk) {
  second = Draft { id: "second", name: "Second", hidden: [history[0].id] }
  tab = open_with(history, edits: [:add_draft(second), :put_posting(first_posting)])
  drafts: List<ModelDraft> = [
    ModelDraft { name: "General" },
    ModelDraft { name: "Second", hidden: Set.of([history[0].id]) },
  ]

  (tab, Desk { history, drafts, chosen: 1, posting: first_posting })
}

// Takes a step on the page, and in the model.
fn Desk.follow(edit self, step: Step, tab: BrowserTab) {
  match step {
    :hide_or_show(which) => {
      entry = @history[which]
      edit hidden = @drafts[@chosen].hidden
      tab.click(if hidden.has(entry.id) { "Show {entry.title}" } else { "Hide {entry.title}" })
      if hidden.has(entry.id) { _ = hidden.swap_remove(entry.id) } else { _ = hidden.add(entry.id) }
    }
    :group(one, other, lists_dates) => {
      members = [@history[one], @history[if other == one { (one + 1) % 4 } else { other }]]
      edit headings = @drafts[@chosen].headings
      heading = Heading {
        title: "Group {headings.size}",
        ids: members.map(it => it.id),
        lists_dates,
      }

      tab.click("Group")
      tab.type("Heading", heading.title)
      for member in members { tab.click("Include {member.title}") }
      if lists_dates { tab.click("List each entry's own dates") }
      tab.click("Save")
      for edit earlier in headings { earlier.ids.retain(id => not heading.ids.has(id)) }
      headings.push(heading)
    }
    :switch_draft => {
      @chosen = 1 - @chosen
      tab.click(css("[role=tab] b", text: @drafts[@chosen].name))
    }
    :switch_years => {
      tab.click("Gaps")
      tab.click("Write this draft's dates as years only")
      @drafts[@chosen].has_years_only = not @drafts[@chosen].has_years_only
    }
    :switch_hours => {
      // With nothing shown there's no résumé, and so no switch.
      if @drafts[@chosen].hidden.size == @history.size { return }
      tab.click("Résumé")
      tab.click("Write out hours and leave")
      @drafts[@chosen].writes_hours = not @drafts[@chosen].writes_hours
    }
    :switch_unpaid => {
      tab.click("Posting")
      tab.click("Count study and unpaid work")
      @posting.counts_unpaid = not @posting.counts_unpaid
    }
    :switch_basis => {
      tab.click("Posting")
      tab.click("Count calendar months, whatever the hours")
      @posting.basis = if @posting.basis == :calendar { :full_time } else { :calendar }
    }
  }
}

// The panel gives the latest first, with its dates and its length apart.
fn listed_runs(tab: BrowserTab, list: Str) -> List<Text> {
  tab.texts(css("{list} header > *")).chunks(2).map(pair => pair.join(", ")).reversed()
}

fn Desk.compare_with(self, tab: BrowserTab) {
  (history, draft) = (@history, @drafts[@chosen])
  expect stored(tab).entries == history
  expect tab.texts(css(".draft-bar small")) == @drafts.map(it => it.summary(history, @posting))

  tab.click("Skills")
  expect skill_rows(tab).sorted() == draft.skill_rows(history)
  expect tab.texts(css(".overall dd")) == draft.overall(history)

  tab.click("Gaps")
  (gaps, filled_runs) = (draft.idle_runs(history, false), draft.idle_runs(history, true))
  expect listed_runs(tab, ".gaps") == gaps
  expect listed_runs(tab, ".filled-runs") == filled_runs
  expect tab.texts(css(".filled-runs :is(b, p)")) == draft.leave_notes(history)
  expect drawn_gaps(tab)
    == filled_runs.map(it => "Looks filled: {it}") + gaps.map(it => "Gap: {it}")

  tab.click("Posting")
  expect tab.texts(css(".requirement strong")) == draft.verdicts(history, @posting)
  expect tab.texts(css(".credit")) == draft.credits(history, @posting)
  expect tab.texts(css(".combined")) == draft.combined(history, @posting)
  expect tab.texts(css(".prospect")) == draft.prospects(history, @posting)

  tab.click("Résumé")
  rows = draft.resume_rows(history)
  expect tab.texts(css(".paper .totals li")).sorted() == draft.resume_totals(history)
  expect tab.texts(css(".paper header > *")).sorted()
    == rows.flat_map(row => row.trim().split_text(" | ").list().map(part => "{part}")).sorted()
  expect tab.texts(css(".paper .hours")).sorted() == draft.hours_lines(history)
  if rows.is_empty() { return }

  tab.click("Copy")
  expect rows_in(tab.copied() else panic("nothing was copied")) == draft.text_rows(history)
}

fn follow_and_compare(history: [Entry], steps: [Step]) {
  var (tab, desk) = open_desk(history)
  desk.compare_with(tab)
  for step in steps {
    desk.follow(step, tab)
    desk.compare_with(tab)
  }
}

test "hidden work and study are counted only where they should be" {
  set_time_limit(120s)

  // Each entry changes every figure that counts it, and each has a gap after it.
  history = [
    job("Archive", "Mar 2022 to Oct 2022", load: 70, skills: ["sql", "excel"]),
    job("Degree", "Feb 2023 to Sep 2023", skills: ["sql", "python"], kind: :study),
    job("Clinic", "Feb 2025 to May 2025", skills: ["sql", "excel"], kind: :contract),
    job("Depot", "Nov 2026 to present", load: 40, skills: ["sql", "python"]),
  ]

  follow_and_compare(history, [
    :switch_unpaid, :hide_or_show(1), :switch_basis, :switch_unpaid, :hide_or_show(1),
    :group(0, 2, false), :hide_or_show(0), :switch_years, :group(2, 3, true), :hide_or_show(3),
    :switch_draft, :group(1, 3, false), :hide_or_show(0), :hide_or_show(1), :hide_or_show(2),
    :hide_or_show(3),
  ])
}

test "overlapping leave and planned changes are followed through every panel" {
  set_time_limit(120s)
  history = [
    with_loads(job("Archive", "Mar 2025 to Dec 2025", skills: ["sql", "excel"]), [
      0, 0, 70, 100, 100, 0,
    ]),
    with_loads(job("Degree", "Sep 2025 to Apr 2026", skills: ["python"], kind: :study), [
      50, 0, 0, 100,
    ]),
    job("Clinic", "Jan 2027 to Dec 2027", load: 0, skills: ["excel"], changes: [
      hours_from("May 2027", 80),
    ]),
    with_loads(job("Depot", "Nov 2026 to present", skills: ["sql", "python"]), [
      100, 100, 100, 0, 0, 0, 40,
    ]),
  ]

  follow_and_compare(history, [
    :switch_hours, :hide_or_show(0), :switch_basis, :group(0, 2, false), :switch_years,
    :group(2, 3, true), :switch_unpaid, :hide_or_show(1), :switch_draft, :hide_or_show(3),
  ])
}

// Some months from three years ago to a year from now. One in five is still going on.
fn random_span(edit rng: Rng) -> Span {
  first = now - 36 + rng.below(42)
  Span {
    first,
    last: if first <= now and rng.chance(0.2) { open_end } else { first + rng.below(12) },
  }
}

fn random_load(edit rng: Rng) -> Load { min(1 + rng.below(140), 100) }

fn random_entry(edit rng: Rng, title: Str) -> Entry {
  span = random_span(edit rng)
  var stretches = List<Stretch>()
  for skill in ["sql", "python", "excel"] {
    first = min(span.first + rng.below(3), span.last)
    if rng.chance(0.6) {
      stretches.push(Stretch { skill, span: Span { ..span, first } })
    }
  }

  kind = Kind.all[rng.below(Kind.all.size)]
  steady = Entry { id: title, title, place: "", kind, load: random_load(edit rng), span, stretches }
  if rng.chance(0.4) { return steady }

  // Each month may begin leave, or other hours. At least one is worked.
  var loads = List<Load>()
  for at in 0..min(span.months(), 40) {
    next = if rng.chance(0.5) { 0 } else { random_load(edit rng) }
    loads.push(if at == 0 or rng.chance(0.3) { next } else { loads[at - 1] })
  }

  loads[rng.below(loads.size)] = steady.load
  with_loads(steady, loads)
}

fn random_step(edit rng: Rng) -> Step {
  match rng.below(10) {
    0 => :switch_draft
    1 => :switch_years
    2 => :switch_unpaid
    3 => :switch_basis
    4 | 5 => :group(rng.below(4), rng.below(4), rng.chance(0.5))
    6 | 7 => :switch_hours
    else => :hide_or_show(rng.below(4))
  }
}

// A run takes some seconds, so it has a few seeds and not the usual 200 generated inputs.
test "every figure on the page is the model's, for random histories and drafts" {
  set_time_limit(300s)
  var rng = random.new(each(0..8))
  history = List.filled_by(4, index => random_entry(edit rng, "Entry {index}"))
  follow_and_compare(history, List.filled_by(7, _ => random_step(edit rng)))
}
