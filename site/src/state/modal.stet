// Which dialog is open.
import page
import widgets/dialog
import /site/src/rules/calendar { Span }
import /site/src/rules/draft { Draft, Group }
import /site/src/rules/entry { Entry, Id }
import /site/src/rules/entry_form { EntryForm, form_for }
import /site/src/rules/posting { Posting }
import /site/src/rules/workbook { Edit, Workbook }
import ./saved

pub type Modal =
  | entry(EntryForm)
  | new_stretch(Id, Span)
  | draft_name(Draft)
  | skill_name(Text)
  | group(Draft, Group)
  | posting(Posting)

pub var showing: Modal? = none

// The workbook that the open form was filled from.
var seen = Workbook()

pub fn open(modal: Modal) {
  @showing = modal
  @seen = saved.workbook
}

pub fn close() { @showing = none }

pub fn add_entry() { open(:entry(EntryForm { id: page.uuid() })) }
pub fn edit_entry(entry: Entry) { open(:entry(form_for(entry))) }

// Saves a form's edit and closes it. Another tab may have changed the same thing in the meantime.
pub action save(wanted: Edit) {
  skip if running

  if saved.workbook.has_outdated(wanted, @seen) and not await confirm_replacing() { return }
  saved.apply(wanted)
  close()
}

fn confirm_replacing() -> Bool {
  await dialog.confirm(
    "This was changed or deleted in another tab",
    detail: "Saving replaces that change with what's in this form.",
    accept: "Save anyway",
    decline: "Keep editing",
    is_destructive: true,
  )
}

pub const discard_question = "Discard what you've typed?"

// Escape or a stray click outside shouldn't lose a form.
pub action leave(has_changes: Bool) {
  skip if running

  if not has_changes or await confirm_discarding() { close() }
}

fn confirm_discarding() -> Bool {
  await dialog.confirm(discard_question, accept: "Discard", decline: "Keep editing")
}
