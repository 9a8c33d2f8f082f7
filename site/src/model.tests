// A slow, plain account of what the page should say, written from README.md. It uses the rules'
// types but none of their functions, so that a slip in one of those isn't repeated here.
import ./rules/calendar { open_end }
import ./rules/entry { Entry }
import ./rules/posting { Posting, Requirement }
import ./rules/samples { now }

pub data Heading { title: Text, ids: List<Text>, lists_dates: Bool }

pub data ModelDraft {
  name: Text,
  hidden: Set<Text> = Set(),
  headings: List<Heading> = [],
  has_years_only: Bool = false,
  writes_hours: Bool = false,
}

fn ModelDraft.shown(self, history: [Entry]) -> List<Entry> {
  history.filter(entry => not @hidden.has(entry.id))
}

fn length(months: Int) -> Text {
  var parts = List<Text>()
  if months >= 12 { parts.push("{months / 12} yr") }
  if months < 12 or months % 12 > 0 { parts.push("{months % 12} mo") }
  parts.join(" ")
}

fn date(month: Int, is_year: Bool = false) -> Text {
  if month == open_end { return "Present" }
  names = "Jan Feb Mar Apr May Jun Jul Aug Sep Oct Nov Dec".words().list()
  if is_year { "{1950 + month / 12}" } else { "{names[month % 12]} {1950 + month / 12}" }
}

fn dates(first: Int, last: Int, is_years: Bool = false) -> Text {
  (from, to) = (date(first, is_year: is_years), date(last, is_year: is_years))
  if from == to { from } else { "{from} – {to}" }
}

// The share of full time in one of an entry's months.
pub fn share(entry: Entry, month: Int) -> Int {
  var since = entry.span.first, found = entry.load
  for change in entry.changes {
    if since < change.month <= month { (since, found) = (change.month, change.load) }
  }

  found
}

// The share in each of an entry's months from `first` to `last`.
fn shares(entry: Entry, first: Int, last: Int) -> List<Int> {
  var found = List<Int>()
  for month in max(first, entry.span.first)..=min(last, entry.span.last) {
    found.push(share(entry, month))
  }

  found
}

// The load in each month that has any, up to full time. It goes entry by entry.
fn loads(entries: [Entry], skills: [Text], until: Int) -> Map<Int, Int> {
  var found = Map<Int, Int>()
  for entry in entries {
    marked = entry.stretches.filter(it => skills.has(it.skill)).map(it => it.span)
    var used = Set<Int>()
    for span in if skills.is_empty() { [entry.span] } else { marked } {
      for month in span.first..min(span.last + 1, until) { _ = used.add(month) }
    }

    for month in used {
      if share(entry, month) == 0 { continue }
      found[month] = min((found.get(month) else 0) + share(entry, month), 100)
    }
  }

  found
}

fn worked(months: Map<Int, Int>) -> Int { months.values().sum() }

fn full_time(months: Map<Int, Int>) -> Text {
  if months.size > 0 and worked(months) < 100 { "under 1 mo" } else { length(worked(months) / 100) }
}

fn skills_of(entries: [Entry]) -> List<Text> {
  var found = Set<Text>()
  for entry in entries {
    for stretch in entry.stretches { _ = found.add(stretch.skill) }
  }

  var names = List<Text>()
  for name in found { names.push(name) }
  names.sorted()
}

fn is_paid(entry: Entry) -> Bool { entry.kind is :job | :contract }

// In the order of their names.
pub fn ModelDraft.skill_rows(self, history: [Entry]) -> List<Text> {
  skills_of(history).map(skill => {
    months = loads(@shown(history), [skill], now)
    "{skill}: {length(months.size)}, {full_time(months)}"
  })
}

pub fn ModelDraft.overall(self, history: [Entry]) -> List<Text> {
  var figures = List<Text>()
  for entries in [@shown(history).filter(is_paid), @shown(history)] {
    months = loads(entries, [], now)
    figures.extend([full_time(months), "full-time, within {length(months.size)}"])
  }

  figures
}

// The first and last month under a heading, if it has any shown entry.
fn ModelDraft.ends(self, heading: Heading, history: [Entry]) -> (Int, Int)? {
  members = @shown(history).filter(entry => heading.ids.has(entry.id))
  (try members.map(it => Int(it.span.first)).min(), try members.map(it => Int(it.span.last)).max())
}

fn ModelDraft.looks_filled(self, history: [Entry], month: Int) -> Bool {
  written = @shown(history).map(entry => (Int(entry.span.first), Int(entry.span.last)))
    + @headings.filter(it => not it.lists_dates).filter_map(it => @ends(it, history))
  unit = if @has_years_only { 12 } else { 1 }
  written.any(((first, last)) => first / unit <= month / unit <= last / unit)
}

fn ModelDraft.idle_ends(self, history: [Entry], looks_filled: Bool) -> List<(Int, Int)> {
  busy = loads(@shown(history), [], now)
  var runs = List<(Int, Int)>()
  for month in (@shown(history).map(entry => entry.span.first).min() else now)..now {
    if busy.has(month) or @looks_filled(history, month) != looks_filled { continue }
    if edit runs.last() is some(run) and run.1 == month - 1 {
      run.1 = month
    } else {
      runs.push((month, month))
    }
  }

  runs
}

// Each run of idle months that does or doesn't look filled, as in "Apr 2020 – Aug 2020, 5 mo".
pub fn ModelDraft.idle_runs(self, history: [Entry], looks_filled: Bool) -> List<Text> {
  runs = @idle_ends(history, looks_filled)
  runs.map(((first, last)) => "{dates(first, last)}, {length(last - first + 1)}")
}

// Each run that only looks filled, the latest first, followed by what's said under it.
pub fn ModelDraft.leave_notes(self, history: [Entry]) -> List<Text> {
  var found = List<Text>()
  for (first, last) in @idle_ends(history, true).reversed() {
    found.push(dates(first, last))
    for entry in @shown(history) {
      if shares(entry, first, last).has(0) { found.push("On leave from {entry.title}.") }
    }
  }

  found
}

fn credited(posting: Posting, wanted: Requirement, entries: [Entry], until: Int) -> Int {
  months = loads(entries.filter(it => posting.counts_unpaid or is_paid(it)), wanted.skills, until)
  if posting.basis == :calendar { months.size } else { worked(months) / 100 }
}

pub fn ModelDraft.verdicts(self, history: [Entry], posting: Posting) -> List<Text> {
  posting.requirements.map(wanted => {
    missing = wanted.months - credited(posting, wanted, @shown(history), now)
    if missing > 0 { "{length(missing)} short" } else { "Met" }
  })
}

pub fn ModelDraft.credits(self, history: [Entry], posting: Posting) -> List<Text> {
  posting.requirements.map(wanted => {
    months = credited(posting, wanted, @shown(history), now)
    "{length(months)} of the {length(wanted.months)} asked for"
  })
}

// What's said under each requirement that's met, though none of its skills would meet it alone.
pub fn ModelDraft.combined(self, history: [Entry], posting: Posting) -> List<Text> {
  var found = List<Text>()
  for wanted in posting.requirements {
    var longest = "", most = -1
    for skill in wanted.skills {
      months = credited(posting, Requirement { ..wanted, skills: [skill] }, @shown(history), now)
      if months > most { (longest, most) = (skill, months) }
    }

    if 0 <= most < wanted.months <= credited(posting, wanted, @shown(history), now) {
      found.push(
        "Met only by adding these together. The longest alone is {longest}, {length(most)}."
      )
    }
  }

  found
}

pub fn ModelDraft.prospects(self, history: [Entry], posting: Posting) -> List<Text> {
  shown = @shown(history)
  var found = List<Text>()
  for wanted in posting.requirements {
    if credited(posting, wanted, shown, now) >= wanted.months { continue }
    if wanted.skills.size > 0 and wanted.skills.all(it => not skills_of(history).has(it)) {
      found.push("No entry has a skill by this name.")
    }

    if credited(posting, wanted, history, now) >= wanted.months {
      found.push("Your hidden entries would meet it.")
    }

    if credited(Posting { ..posting, counts_unpaid: true }, wanted, shown, now) >= wanted.months {
      found.push("It's met if study and unpaid work count.")
    }

    if met_from(posting, wanted, shown) is some(month) {
      found.push("If you carry on as you are, it's met from {date(month)}.")
    }
  }

  found
}

fn met_from(posting: Posting, wanted: Requirement, entries: [Entry]) -> Int? {
  counted = entries.filter(entry => posting.counts_unpaid or is_paid(entry))
  months = loads(counted, wanted.skills, open_end - 1)
  var sum = 0
  for month in months.keys().sorted() {
    sum += if posting.basis == :calendar { 100 } else { months.get(month) else panic("no load") }
    if sum >= wanted.months * 100 { return month + 1 }
  }

  none
}

// What's under the draft's name in the row of drafts.
pub fn ModelDraft.summary(self, history: [Entry], posting: Posting) -> Text {
  gaps = @idle_runs(history, false).size.with_noun("gap", "gaps")
  met = @verdicts(history, posting).count(verdict => verdict == "Met")
  "{gaps} · meets {met} of {posting.requirements.size}"
}

fn ModelDraft.resume_dates(self, first: Int, last: Int) -> Text {
  written = dates(first, last, is_years: @has_years_only)
  if now < last < open_end { " | {written} (expected)" } else { " | {written}" }
}

// Each heading and entry of the résumé, as it's written in plain text, in no particular order.
pub fn ModelDraft.resume_rows(self, history: [Entry]) -> List<Text> {
  var rows = List<Text>()
  for heading in @headings {
    (first, last) = @ends(heading, history) else continue
    rows.push("{heading.title}{@resume_dates(first, last)}")
  }

  for entry in @shown(history) {
    heading = @headings.first_where(it => it.ids.has(entry.id))
    var row: Text = if heading is none { entry.title } else { "  {entry.title}" }
    var notes = List<Text>()
    if entry.kind != :job { notes.push(entry.kind.name.replace("_", " ")) }
    var judged = shares(entry, 0, now).filter(it => it > 0)
    if judged.size == 0 { judged = shares(entry, now, open_end).filter(it => it > 0) }
    under = judged.count(it => it < 100)
    if under > 0 {
      notes.push(if under == judged.size { "part-time" } else { "partly part-time" })
    }

    if notes.size > 0 { row.add(" ({notes.join(", ")})") }
    if heading?.lists_dates else true {
      row.add(@resume_dates(entry.span.first, entry.span.last))
    } else if now < entry.span.last < open_end {
      row.add(" | Expected")
    }

    rows.push(row)
  }

  rows
}

// In the order of their names.
pub fn ModelDraft.resume_totals(self, history: [Entry]) -> List<Text> {
  skills_of(history).filter_map(skill => {
    months = loads(@shown(history), [skill], now)
    if months.size == 0 { none } else { "{skill}: {full_time(months)}" }
  })
}

fn ModelDraft.hours_line(self, entry: Entry) -> Text? {
  is_undated = @headings.any(it => it.ids.has(entry.id) and not it.lists_dates)
  if not @writes_hours or is_undated or entry.changes.size == 0 { return none }
  var line = "Hours: {entry.load}%"
  for change in entry.changes {
    line.add(", {change.load}% from {date(change.month, is_year: @has_years_only)}")
    if change.month > now { line.add(" (expected)") }
  }

  line.replace(" 0%", " on leave")
}

pub fn ModelDraft.hours_lines(self, history: [Entry]) -> List<Text> {
  @shown(history).filter_map(entry => @hours_line(entry)).sorted()
}

// All that the plain text has, apart from its headings in capitals, in sorted order.
pub fn ModelDraft.text_rows(self, history: [Entry]) -> List<Text> {
  var rows = @resume_rows(history) + @resume_totals(history)
  for entry in @shown(history) {
    var begun = List<Text>()
    for stretch in entry.stretches {
      is_used = shares(entry, stretch.span.first, min(stretch.span.last, now)).sum() > 0
      if is_used and not begun.has(stretch.skill) { begun.push(stretch.skill) }
    }

    indent = if @headings.any(it => it.ids.has(entry.id)) { "    " } else { "  " }
    if begun.size > 0 { rows.push("{indent}Skills: {begun.join(", ")}") }
    if @hours_line(entry) is some(line) { rows.push("{indent}{line}") }
  }

  rows.sorted()
}

// The same rows of a text that the page wrote.
pub fn rows_in(text: Str) -> List<Text> {
  text.lines().filter(row => row != row.upper_ascii()).map(row => "{row}").sorted()
}
