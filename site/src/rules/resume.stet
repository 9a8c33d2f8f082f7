// Writes out a draft's dated entries, and the totals that they support.
import ./calendar { Month, Span }
import ./draft { DateStyle, Draft }
import ./entry { Entry, full_time, without_repeats }
import ./outline { Item, outline }
import ./skills { skill_totals }

pub table Part | heading: Str {
  experience   | "Experience"
  education    | "Education"
  projects     | "Projects and volunteering"
}

// `dates` is empty for a member of a group that doesn't list them.
pub data Line {
  title: Text,
  note: Text = "",
  dates: Text,
  skills: List<Text> = [],
  members: List<Line> = [],
}

pub data Section { key part: Part, lines: List<Line> }
pub data Resume { sections: List<Section>, totals: List<Text> }

pub const totals_heading = "Skills, in full-time equivalents"

pub fn resume_for(history: [Entry], draft: Draft, now: Month) -> Resume {
  shown = draft.shown(history)
  items = outline(shown, draft)
  sections = Part.all.map(part => Section {
    part,
    lines: items
      .filter(item => part_of(item) == part)
      .map(item => line_for(item, draft.date_style, now)),
  })

  names = without_repeats(shown.flat_map(entry => entry.skills()))
  totals = skill_totals(history, draft, names, now).filter(skill => skill.shown.months > 0)
  Resume {
    sections: sections.filter(section => not section.lines.is_empty()),
    totals: totals.map(skill => "{skill.name}: {skill.shown.full_time_text()}"),
  }
}

fn part_of(item: Item) -> Part {
  if item.entries.any(entry => entry.kind.is_paid) { return :experience }
  if item.entries.all(entry => entry.kind == :study) { :education } else { :projects }
}

fn line_for(item: Item, style: DateStyle, now: Month) -> Line {
  group = item.group else return entry_line(item.entries[0], style, now)
  members = item.entries.map(entry => entry_line(entry, style, now))
  Line {
    title: group.title,
    dates: dates_text(item.span, style, now),
    members: if group.lists_dates {
      members
    } else {
      members.map(line => Line { ..line, dates: "" })
    },
  }
}

fn entry_line(entry: Entry, style: DateStyle, now: Month) -> Line {
  begun = entry.stretches.filter(stretch => stretch.span.first <= now)
  Line {
    title: entry.name(),
    note: note_on(entry),
    dates: dates_text(entry.span, style, now),
    skills: without_repeats(begun.map(stretch => stretch.skill)),
  }
}

// Anything but a full-time job says what it was, so that no heading can pass it off as one.
fn note_on(entry: Entry) -> Text {
  var notes = List<Text>()
  if entry.kind != :job { notes.push(entry.kind.label.lower_ascii()) }
  if entry.load < full_time { notes.push("part-time") }
  if notes.is_empty() { "" } else { " ({notes.join(", ")})" }
}

fn dates_text(span: Span, style: DateStyle, now: Month) -> Text {
  dates = if style == :years { span.years_text() } else { span.text() }
  if span.last > now and not span.is_ongoing() { "{dates} (expected)" } else { dates }
}

pub fn Line.skills_text(self) -> Text { @skills.join(", ") }

// The résumé as plain text, to paste into a document or an application form.
pub fn Resume.text(self) -> Text {
  var blocks = List<Text>()
  for section in @sections {
    blocks.push(section.part.heading.upper_ascii())
    for line in section.lines {
      blocks.push((line.rows("") + line.members.flat_map(member => member.rows("  "))).join("\n"))
    }
  }

  if not @totals.is_empty() {
    blocks.extend([totals_heading.upper_ascii(), @totals.join("\n")])
  }

  blocks.join("\n\n") + "\n"
}

fn Line.rows(self, indent: Str) -> List<Text> {
  var rows: List<Text> = [
    if @dates.is_empty() {
      "{indent}{@title}{@note}"
    } else {
      "{indent}{@title}{@note} | {@dates}"
    },
  ]
  if not @skills.is_empty() { rows.push("{indent}  Skills: {@skills_text()}") }
  rows
}
