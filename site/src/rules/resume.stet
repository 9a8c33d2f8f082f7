// Writes out a draft's dated entries, and the totals that they support.
import ./calendar { Month, Span, open_end }
import ./draft { DateStyle, Draft }
import ./entry { Entry, full_time, skills_in, without_repeats }
import ./list_lemmas { reordered_pieces }
import ./outline { Item, outline }
import ./skills { skill_totals }
import ./totals { total }

pub table Part | heading: Str {
  experience   | "Experience"
  education    | "Education"
  projects     | "Projects and volunteering"
}

// `dates` is empty for a member of a group that doesn't list them.
pub data Line {
  title: Text,
  note: Text = "",
  dates: Text,
  skills: List<Text> = [],
  members: List<Line> = [],
}

pub data Section { key part: Part, lines: List<Line> }
pub data Resume { sections: List<Section>, totals: List<Text> }

pub const totals_heading = "Skills, in full-time equivalents"

// What a line says about who did what, and when.
spec data Said { title: List<u8>, dates: List<u8> }

spec fn Line.said(self) -> Said { Said { title: @title, dates: @dates } }

// A line stands for one entry, unless it's the heading over some.
spec fn Line.entries_said(self) -> List<Said> {
  if @members.is_empty() { [@said()] } else { @members.map(member => member.said()) }
}

spec fn all_lines(sections: [Section]) -> List<Line> { sections.flat_map(section => section.lines) }

// What's to be said of an entry. It has its own dates, unless its group doesn't list any.
spec fn owed_to(entry: Entry, draft: Draft, now: Month) -> Said {
  is_dated = draft.heading_of(entry.id)?.lists_dates else true
  Said {
    title: if entry.place == "" { entry.title } else { "{entry.title}, {entry.place}" },
    dates: if is_dated { dates_owed(entry.span, draft.date_style, now) } else { "" },
  }
}

spec fn Line.writes(self, item: Item, draft: Draft, now: Month) -> Bool {
  @entries_said() == item.entries.map(entry => owed_to(entry, draft, now)) and match item.group {
    some(group) => not @members.is_empty()
      and @title == group.title
      and @dates == dates_owed(item.span, draft.date_style, now)
    none => @members.is_empty()
  }
}

spec fn dates_owed(span: Span, style: DateStyle, now: Month) -> List<u8> {
  dates = match style {
    :months => span.text()
    :years => span.years_text()
  }

  if now < span.last < open_end { "{dates} (expected)" } else { dates }
}

pub fn resume_for(history: [Entry], draft: Draft, now: Month) -> Resume {
  // Each shown entry is written exactly once, with its own dates, and no other entry is written.
  claim is_permutation(
    all_lines(result.sections).flat_map(line => line.entries_said()),
    history
      .filter(entry => not draft.hidden.has(entry.id))
      .map(entry => owed_to(entry, draft, now)),
  )

  // A group's heading is over its own entries, and is dated from their earliest to their latest.
  claim every line in all_lines(result.sections) {
    any item in outline(draft.shown(history), draft) { line.writes(item, draft, now) }
  }

  claim are_totals_of(result.totals, draft.shown(history), now)

  shown = draft.shown(history)
  items = outline(shown, draft)
  Resume { sections: sections_for(items, draft, now), totals: totals_for(history, draft, now) }
}

// Whether these lines give the total of each skill that the entries have used, and nothing else.
spec fn are_totals_of(lines: [Text], entries: [Entry], now: Month) -> Bool {
  used = skills_in(entries).filter(skill => total(entries, [skill], now).months > 0)
  is_permutation(lines.map(line => line.bytes), used.map(skill => total_owed(entries, skill, now)))
}

spec fn total_owed(entries: [Entry], skill: Text, now: Month) -> [u8] {
  "{skill}: {total(entries, [skill], now).full_time_text()}"
}

fn totals_for(history: [Entry], draft: Draft, now: Month) -> List<Text> {
  claim are_totals_of(result, draft.shown(history), now)

  shown = draft.shown(history)
  all = skill_totals(history, draft, skills_in(shown), now)
  used = all.filter(skill => skill.shown.months > 0)
  lines = used.map(skill => "{skill.name}: {skill.shown.full_time_text()}")
  proof {
    names = all.map(skill => skill.name)
    permutation_filter(names, skills_in(shown), skill => total(shown, [skill], now).months > 0)
    prove used.map(skill => skill.name)
      == names.filter(skill => total(shown, [skill], now).months > 0)
    permutation_map(
      used.map(skill => skill.name),
      skills_in(shown).filter(skill => total(shown, [skill], now).months > 0),
      skill => total_owed(shown, skill, now),
    )
    prove lines.map(line => line.bytes)
      == used.map(skill => skill.name).map(skill => total_owed(shown, skill, now))
  }

  lines
}

spec fn said_in(lines: [Line]) -> List<Said> { lines.flat_map(line => line.entries_said()) }

spec fn owed_under(items: [Item], draft: Draft, now: Month) -> List<Said> {
  items.flat_map(item => item.entries).map(entry => owed_to(entry, draft, now))
}

spec fn is_headed_by(item: Item, draft: Draft) -> Bool {
  every entry in item.entries { item.group == draft.heading_of(entry.id) }
}

fn sections_for(items: [Item], draft: Draft, now: Month) -> List<Section> {
  proved require every item in items { is_headed_by(item, draft) }
  claim is_permutation(said_in(all_lines(result)), owed_under(items, draft, now))
  claim every line in all_lines(result) {
    any item in items { line.writes(item, draft, now) }
  }

  var sections = List<Section>()
  spec var done: List<Item> = []
  for at, part in Part.all {
    invariant said_in(all_lines(sections)) == owed_under(done, draft, now)
    invariant every item: Item {
      done.count_of(item) == if Int(part_of(item)) < at { items.count_of(item) } else { 0 }
    }

    invariant every line in all_lines(sections) {
      any item in items { line.writes(item, draft, now) }
    }

    chosen = items.filter(item => part_of(item) == part)
    lines = lines_for(chosen, draft, now)
    if not lines.is_empty() { sections.push(Section { part, lines }) }
    spec done = done + chosen
  }

  proof reordered_pieces(done, items, item => item.entries)
  sections
}

fn lines_for(items: [Item], draft: Draft, now: Month) -> List<Line> {
  proved require every item in items { is_headed_by(item, draft) }
  claim said_in(result) == owed_under(items, draft, now)
  claim every line in result {
    any item in items { line.writes(item, draft, now) }
  }

  items.map(item => line_for(item, draft, now))
}

fn part_of(item: Item) -> Part {
  if item.entries.any(entry => entry.kind.is_paid) { return :experience }
  if item.entries.all(entry => entry.kind == :study) { :education } else { :projects }
}

fn line_for(item: Item, draft: Draft, now: Month) -> Line {
  proved require is_headed_by(item, draft)
  claim result.writes(item, draft, now)

  style = draft.date_style
  group = item.group else return entry_line(item.entries[0], style, now)
  members = item.entries.map(entry => entry_line(entry, style, now))
  Line {
    title: group.title,
    dates: dates_text(item.span, style, now),
    members: if group.lists_dates {
      members
    } else {
      members.map(line => Line { ..line, dates: "" })
    },
  }
}

fn entry_line(entry: Entry, style: DateStyle, now: Month) -> Line {
  begun = entry.stretches.filter(stretch => stretch.span.first <= now)
  Line {
    title: entry.name(),
    note: note_on(entry),
    dates: dates_text(entry.span, style, now),
    skills: without_repeats(begun.map(stretch => stretch.skill)),
  }
}

// Anything but a full-time job says what it was, so that no heading can pass it off as one.
fn note_on(entry: Entry) -> Text {
  var notes = List<Text>()
  if entry.kind != :job { notes.push(entry.kind.label.lower_ascii()) }
  if entry.load < full_time { notes.push("part-time") }
  if notes.is_empty() { "" } else { " ({notes.join(", ")})" }
}

fn dates_text(span: Span, style: DateStyle, now: Month) -> Text {
  claim result == dates_owed(span, style, now)

  dates = if style == :years { span.years_text() } else { span.text() }
  if span.last > now and not span.is_ongoing() { "{dates} (expected)" } else { dates }
}

pub fn Line.skills_text(self) -> Text { @skills.join(", ") }

// The résumé as plain text, to paste into a document or an application form.
pub fn Resume.text(self) -> Text {
  var blocks = List<Text>()
  for section in @sections {
    blocks.push(section.part.heading.upper_ascii())
    for line in section.lines {
      blocks.push((line.rows("") + line.members.flat_map(member => member.rows("  "))).join("\n"))
    }
  }

  if not @totals.is_empty() {
    blocks.extend([totals_heading.upper_ascii(), @totals.join("\n")])
  }

  blocks.join("\n\n") + "\n"
}

fn Line.rows(self, indent: Str) -> List<Text> {
  var rows: List<Text> = [
    if @dates.is_empty() {
      "{indent}{@title}{@note}"
    } else {
      "{indent}{@title}{@note} | {@dates}"
    },
  ]
  if not @skills.is_empty() { rows.push("{indent}  Skills: {@skills_text()}") }
  rows
}
