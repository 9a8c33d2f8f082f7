// Writes out a draft's dated entries, and the totals that they support.
import ./calendar { Month, Span, open_end }
import ./draft { DateStyle, Draft }
import ./entry { Entry, Load, Period, full_time, on_leave, skills_in, without_repeats }
import ./list_lemmas { reordered_pieces }
import ./outline { Item, outline }
import ./resume_spec {
  all_lines, are_totals_of, dates_owed, has_month_at, is_headed_by, note_owed, owed_to, owed_under,
  said_in, total_owed, writes,
}
import ./skills { skill_totals }
import ./totals { total }

pub table Part | heading: Str {
  experience   | "Experience"
  education    | "Education"
  projects     | "Projects and volunteering"
}

// In a group that doesn't list its members' dates, `dates` is empty or "Expected".
pub data Line {
  title: Text,
  note: Text = "",
  dates: Text,
  hours: Text? = none,
  skills: List<Text> = [],
  members: List<Line> = [],
}

pub data Section { key part: Part, lines: List<Line> }
pub data Resume { sections: List<Section>, totals: List<Text> }

pub const totals_heading = "Skills, in full-time equivalents"

pub fn resume_for(history: [Entry], draft: Draft, now: Month) -> Resume {
  // Each shown entry is written exactly once, with its own dates, and no other entry is written.
  claim is_permutation(
    said_in(all_lines(result.sections)),
    history
      .filter(entry => not draft.hidden.has(entry.id))
      .map(entry => owed_to(entry, draft, now)),
  )

  // A group's heading is over its own entries, and is dated from their earliest to their latest.
  claim every line in all_lines(result.sections) {
    any item in outline(draft.shown(history), draft) { writes(line, item, draft, now) }
  }

  // Leave is private, so no line writes out hours unless this draft's switch is on.
  claim draft.writes_hours or every line in all_lines(result.sections) {
    line.hours is none and every member in line.members { member.hours is none }
  }

  // Each skill that a shown entry has used has one total, which counts the shown entries alone.
  claim are_totals_of(result.totals, draft.shown(history), now)

  shown = draft.shown(history)
  items = outline(shown, draft)
  Resume { sections: sections_for(items, draft, now), totals: totals_for(history, draft, now) }
}

fn totals_for(history: [Entry], draft: Draft, now: Month) -> List<Text> {
  claim are_totals_of(result, draft.shown(history), now)

  shown = draft.shown(history)
  all = skill_totals(history, draft, skills_in(shown), now)
  used = all.filter(skill => skill.shown.months > 0)
  lines = used.map(skill => "{skill.name}: {skill.shown.full_time_text()}")
  proof {
    names = all.map(skill => skill.name)
    permutation_filter(names, skills_in(shown), skill => total(shown, [skill], now).months > 0)
    prove used.map(skill => skill.name)
      == names.filter(skill => total(shown, [skill], now).months > 0)
    permutation_map(
      used.map(skill => skill.name),
      skills_in(shown).filter(skill => total(shown, [skill], now).months > 0),
      skill => total_owed(shown, skill, now),
    )
    prove lines.map(line => line.bytes)
      == used.map(skill => skill.name).map(skill => total_owed(shown, skill, now))
  }

  lines
}

fn sections_for(items: [Item], draft: Draft, now: Month) -> List<Section> {
  proved require every item in items { is_headed_by(item, draft) }
  claim is_permutation(said_in(all_lines(result)), owed_under(items, draft, now))
  claim every line in all_lines(result) {
    any item in items { writes(line, item, draft, now) }
  }

  var sections = List<Section>()
  spec var done: List<Item> = []
  for at, part in Part.all {
    invariant said_in(all_lines(sections)) == owed_under(done, draft, now)
    invariant every item: Item {
      done.count_of(item) == if Int(part_of(item)) < at { items.count_of(item) } else { 0 }
    }

    invariant every line in all_lines(sections) {
      any item in items { writes(line, item, draft, now) }
    }

    chosen = items.filter(item => part_of(item) == part)
    lines = lines_for(chosen, draft, now)
    if not lines.is_empty() { sections.push(Section { part, lines }) }
    spec done = done + chosen
  }

  proof reordered_pieces(done, items, item => item.entries)
  sections
}

fn lines_for(items: [Item], draft: Draft, now: Month) -> List<Line> {
  proved require every item in items { is_headed_by(item, draft) }
  claim said_in(result) == owed_under(items, draft, now)
  claim every line in result {
    any item in items { writes(line, item, draft, now) }
  }

  items.map(item => line_for(item, draft, now))
}

fn part_of(item: Item) -> Part {
  if item.entries.any(entry => entry.kind.is_paid) { return :experience }
  if item.entries.all(entry => entry.kind == :study) { :education } else { :projects }
}

fn line_for(item: Item, draft: Draft, now: Month) -> Line {
  proved require is_headed_by(item, draft)
  claim writes(result, item, draft, now)

  group = item.group else return entry_line(item.entries[0], draft, now)
  Line {
    title: group.title,
    dates: dates_text(item.span, draft.date_style, now),
    members: item.entries.map(entry => {
      if group.lists_dates {
        entry_line(entry, draft, now)
      } else {
        undated_line(entry, draft, now)
      }
    }),
  }
}

// The heading may say "Present", and then nothing else tells a reader that this isn't finished.
fn undated_line(entry: Entry, draft: Draft, now: Month) -> Line {
  dates = if ends_later(entry.span, now) { "Expected" } else { "" }
  Line { ..entry_line(entry, draft, now), dates, hours: none }
}

fn ends_later(span: Span, now: Month) -> Bool { span.last > now and not span.is_ongoing() }

fn entry_line(entry: Entry, draft: Draft, now: Month) -> Line {
  Line {
    title: entry.name(),
    note: note_on(entry, now),
    dates: dates_text(entry.span, draft.date_style, now),
    hours: hours_text(entry, draft, now),
    skills: skills_used(entry, now),
  }
}

fn hours_text(entry: Entry, draft: Draft, now: Month) -> Text? {
  claim (result is not none) == (draft.writes_hours and not entry.changes.is_empty())

  if not draft.writes_hours or entry.changes.is_empty() { return none }
  var text = "Hours: {load_text(entry.load)}"
  for change in entry.changes {
    from = dates_text(Span { first: change.month, last: change.month }, draft.date_style, now)
    text.add(", {load_text(change.load)} from {from}")
  }

  text
}

fn load_text(load: Load) -> Text {
  if load == on_leave { "on leave" } else { "{load}%" }
}

// The periods of work that have begun by this month.
fn worked_by(entry: Entry, month: Month) -> List<Period> {
  entry.periods().filter(period => period.load != on_leave and period.span.first <= month)
}

fn skills_used(entry: Entry, now: Month) -> List<Text> {
  claim every skill: Text {
    result.has(skill) == any month in 0..=now { entry.uses([skill], month) }
  }

  used = entry.stretches.filter(stretch => has_work_in(stretch.span, entry, now))
  prove every stretch in used {
    every month in 0..=now {
      if stretch.span.has(month) and entry.uses([], month) { entry.uses([stretch.skill], month) }
    }
  }

  without_repeats(used.map(stretch => stretch.skill))
}

fn has_work_in(span: Span, entry: Entry, now: Month) -> Bool {
  claim result == any month in 0..=now { span.has(month) and entry.uses([], month) }

  worked = worked_by(entry, now)

  // Where it meets a period of work, the first month that they share was worked.
  prove every period in worked {
    period.span.overlap(span) is none or entry.uses([], max(period.span.first, span.first))
  }

  span.first <= now and worked.any(period => period.span.overlap(span) is not none)
}

// Anything but a full-time job says what it was, so that no heading can pass it off as one.
fn note_on(entry: Entry, now: Month) -> Text {
  var notes = List<Text>()
  if entry.kind != :job { notes.push(entry.kind.label.lower_ascii()) }
  if part_time_note(entry, now) is some(note) { notes.push(note) }
  if notes.is_empty() { "" } else { " ({notes.join(", ")})" }
}

fn part_time_note(entry: Entry, now: Month) -> Text? {
  claim result == note_owed(entry, now)

  proof periods_have_the_months_loads(entry, now)
  proof periods_have_the_months_loads(entry, open_end)
  so_far = worked_by(entry, now)
  judged = if so_far.is_empty() { worked_by(entry, open_end) } else { so_far }
  if judged.all(period => period.load == full_time) { return none }
  if judged.all(period => period.load < full_time) { "part-time" } else { "partly part-time" }
}

proof fn periods_have_the_months_loads(entry: Entry, until: Month) {
  spec worked = worked_by(entry, until)
  claim has_month_at(entry, 1, 100, until) == not worked.is_empty()
  claim has_month_at(entry, 1, 99, until) == any period in worked { period.load < 100 }
  claim has_month_at(entry, 100, 100, until) == any period in worked { period.load == 100 }

  prove every period in worked { entry.load_in(period.span.first) == period.load }
}

fn dates_text(span: Span, style: DateStyle, now: Month) -> Text {
  claim result == dates_owed(span, style, now)

  dates = if style == :years { span.years_text() } else { span.text() }
  if ends_later(span, now) { "{dates} (expected)" } else { dates }
}

pub fn Line.skills_text(self) -> Text { @skills.join(", ") }

// The résumé as plain text, to paste into a document or an application form.
pub fn Resume.text(self) -> Text {
  var blocks = List<Text>()
  for section in @sections {
    blocks.push(section.part.heading.upper_ascii())
    for line in section.lines {
      blocks.push((line.rows("") + line.members.flat_map(member => member.rows("  "))).join("\n"))
    }
  }

  if not @totals.is_empty() {
    blocks.extend([totals_heading.upper_ascii(), @totals.join("\n")])
  }

  blocks.join("\n\n") + "\n"
}

fn Line.rows(self, indent: Str) -> List<Text> {
  var rows: List<Text> = [
    if @dates.is_empty() {
      "{indent}{@title}{@note}"
    } else {
      "{indent}{@title}{@note} | {@dates}"
    },
  ]
  if @hours is some(hours) { rows.push("{indent}  {hours}") }
  if not @skills.is_empty() { rows.push("{indent}  Skills: {@skills_text()}") }
  rows
}
