// Which dialog is open.
import page
import widgets/dialog
import /site/src/rules/calendar { Span, month_text }
import /site/src/rules/draft { Draft, Group }
import /site/src/rules/entry { Entry, Id }
import /site/src/rules/entry_form { EntryForm, form_for }
import /site/src/rules/posting { Posting }
import /site/src/rules/workbook { Edit, Obstacle, Workbook }
import ./current
import ./saved

pub type Modal =
  | entry(EntryForm)
  | new_stretch(Id, Span)
  | draft_name(Draft)
  | skill_name(Text)
  | group(Draft, Group)
  | posting(Posting)

pub var showing: Modal? = none

// The workbook that the open form was filled from.
var seen = Workbook()

// The edit that the open form couldn't save, and why, for as long as that's so.
var refused: Edit? = none

pub live obstacle: Obstacle? = if @refused is some(wanted) {
  saved.workbook.obstacle_to(wanted)
} else {
  none
}

pub fn open(modal: Modal) {
  @showing = modal
  @refused = none
  @seen = saved.workbook
}

pub fn close() { @showing = none }

pub fn add_entry() { open(:entry(EntryForm { id: page.uuid() })) }
pub fn edit_entry(entry: Entry) { open(:entry(form_for(entry))) }

pub fn add_drawn_entry(span: Span, has_end: Bool) {
  to: Text = if has_end { month_text(span.last) } else { "" }
  open(:entry(EntryForm { id: page.uuid(), from: month_text(span.first), to }))
}

// Every form saves through this, and has nothing to do afterward.
pub fn save(wanted: Edit) {
  save_or_refuse(wanted)

  // This doesn't wait for "Save anyway", and an earlier try's obstacle still counts. README.md
  // gives what follows from each, under "Open questions".
  if @obstacle is none { current.turn_to(wanted) }
}

// Saves a form's edit and closes it. Another tab may have changed the same thing in the meantime,
// or have left nothing to save it into, even while the question was showing.
action save_or_refuse(wanted: Edit) {
  skip if running

  would_replace = can_save(wanted) and saved.workbook.has_outdated(wanted, @seen)
  if would_replace and not await confirm_replacing() { return }
  if can_save(wanted) {
    saved.apply(wanted)
    close()
  } else {
    @refused = wanted
  }
}

fn can_save(wanted: Edit) -> Bool { saved.workbook.obstacle_to(wanted) is none }

fn confirm_replacing() -> Bool {
  await dialog.confirm(
    "This was changed or deleted in another tab",
    detail: "Saving replaces that change with what's in this form.",
    accept: "Save anyway",
    decline: "Keep editing",
    is_destructive: true,
  )
}

pub const discard_question = "Discard what you've typed?"

// Escape or a stray click outside shouldn't lose a form.
pub action leave(has_changes: Bool) {
  skip if running

  if not has_changes or await confirm_discarding() { close() }
}

fn confirm_discarding() -> Bool {
  await dialog.confirm(discard_question, accept: "Discard", decline: "Keep editing")
}
