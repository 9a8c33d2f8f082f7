// Which dialog is open.
import page
import widgets/dialog
import /site/src/rules/calendar { Span }
import /site/src/rules/draft { Draft, Group }
import /site/src/rules/entry { Entry, Id }
import /site/src/rules/entry_form { EntryForm, form_for }
import /site/src/rules/posting { Posting }

pub type Modal =
  | entry(EntryForm)
  | new_stretch(Id, Span)
  | draft_name(Draft)
  | skill_name(Text)
  | group(Draft, Group)
  | posting(Posting)

pub var showing: Modal? = none

pub fn open(modal: Modal) { @showing = modal }
pub fn close() { @showing = none }

pub fn add_entry() { open(:entry(EntryForm { id: page.uuid() })) }
pub fn edit_entry(entry: Entry) { open(:entry(form_for(entry))) }

// Escape or a stray click outside shouldn't lose a long form.
pub action leave(has_changes: Bool) {
  skip if running

  question = "Discard what you've typed?"
  if not has_changes or await dialog.confirm(question, accept: "Discard", decline: "Keep editing") {
    close()
  }
}
