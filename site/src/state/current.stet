// What the person is looking at, and the figures that follow from it.
import storage
import /site/src/rules/axis { axis_for }
import /site/src/rules/draft { Change }
import /site/src/rules/entry { Id }
import /site/src/rules/gaps
import /site/src/rules/outline as outlines
import /site/src/rules/posting { Posting }
import /site/src/rules/skills { skill_totals }
import /site/src/rules/workbook { Edit }
import ./dragging
import ./saved
import ./today

// Each browser tab has its own choice, so that two drafts can be put side by side.
live draft_id = storage.slot<Text>("draft", "", area: :session)
live posting_id = storage.slot<Text>("posting", "", area: :session)

pub live draft = saved.workbook.draft(@draft_id.value) else saved.workbook.latest_draft()

pub live posting: Posting? =
  saved.workbook.posting(@posting_id.value) else saved.workbook.postings.last()

// What stands in for a missing choice becomes the choice, so that a newer one can't displace it.
task keep_to_what_is_showing {
  restart on @draft.id, @posting?.id

  choose_draft(@draft.id)
  if @posting is some(posting) { choose_posting(posting.id) }
}

// The history, with any entry that's being dragged where the pointer has it.
pub live entries = saved.workbook.entries.map(entry => {
  if dragging.preview is some(moved) and moved.id == entry.id { moved } else { entry }
})

// This is only for drawing. Every figure comes from a rule that's given the entries and the draft.
pub live shown = @draft.shown(@entries)
pub live outline = outlines.outline(@shown, @draft)
pub live reading = gaps.read(@entries, @draft, today.month)
pub live skills = saved.workbook.skills()
pub live totals = skill_totals(@entries, @draft, @skills, today.month)

var extra_years: Size = 0

// The axis keeps still during a drag.
pub live axis = axis_for(saved.workbook.entries, today.month, extra_years: @extra_years)

pub fn show_earlier_years() { @extra_years += 5 }

// The entry whose skills have lanes of their own.
pub var opened: Id? = none

pub fn toggle_open(id: Id) {
  @opened = if @opened == id { none } else { id }
}

pub fn choose_draft(id: Text) { @draft_id.set(id) }
pub fn choose_posting(id: Text) { @posting_id.set(id) }
pub fn change_draft(change: Change) { saved.apply(:change_draft(@draft.id, change)) }

var chosen_skill: Text? = none

// The skill that's picked out on the timeline, for as long as the history has it.
pub live traced = @skills.first_where(skill => @chosen_skill == skill)

pub fn toggle_trace(skill: Text) {
  @chosen_skill = if @traced == skill { none } else { skill }
}

// Picks out the draft, the posting or the renamed skill that a form is saving.
pub fn turn_to(wanted: Edit) {
  match wanted {
    :add_draft(added) => choose_draft(added.id)
    :put_posting(changed) => choose_posting(changed.id)
    :rename_skill(_, name) => @chosen_skill = name
    else => {}
  }
}

const color_count = 8

// The number of a skill's color in the style sheet.
pub fn color_of(skill: Str) -> Int { (@skills.find(skill) else 0) % color_count }
