// The workbook, which is kept in the browser, and the steps that Undo can take back.
import storage
import extra/undo
import /site/src/rules/example { example }
import /site/src/rules/workbook { Edit, Workbook, read_workbook }

pub const workbook_key = "workbook"

var history = undo.History<Workbook>.new(max_steps: 200)

// Undo would erase another tab's work, so it starts over when that tab saves.
live slot = storage.slot(
  workbook_key,
  example(),
  from_text: read_workbook,
  on.outside_change: @history.clear(),
)

pub live workbook = @slot.value
pub live is_unreadable = @slot.is_unreadable
pub live can_undo = @history.can_undo()
pub live can_redo = @history.can_redo()

pub fn apply(wanted: Edit) {
  before = @slot.change(newest => {
    unchanged = copy newest
    newest.apply(wanted)
    unchanged
  })

  if before != @workbook { @history.record(before) }
}

pub fn replace_all(replacement: Workbook) {
  if replacement != @workbook { @history.record(@workbook) }
  @slot.set(replacement)
}

pub fn step_back() {
  var changed = copy @workbook
  if @history.undo(edit changed) { @slot.set(changed) }
}

pub fn step_forward() {
  var changed = copy @workbook
  if @history.redo(edit changed) { @slot.set(changed) }
}
