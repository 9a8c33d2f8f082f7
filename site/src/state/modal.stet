// Which dialog is open.
import page
import /site/src/rules/draft { Draft, Group }
import /site/src/rules/entry { Entry }
import /site/src/rules/entry_form { EntryForm, form_for }

pub type Modal = entry(EntryForm) | draft_name(Draft) | skill_name(Text) | group(Draft, Group)

pub var showing: Modal? = none

pub fn open(modal: Modal) { @showing = modal }
pub fn close() { @showing = none }

pub fn add_entry() { open(:entry(EntryForm { id: page.uuid() })) }
pub fn edit_entry(entry: Entry) { open(:entry(form_for(entry))) }
