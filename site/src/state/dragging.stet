// A drag on the timeline. Nothing is saved until it's let go, so giving one up costs nothing.
import /site/src/rules/calendar { Span }
import /site/src/rules/entry { Entry, Id }
import /site/src/rules/reshape { Grip, drawn, reshape_entry, reshape_stretch, trimmed_skills }
import ./current
import ./modal
import ./saved
import ./today
import ./trimming

pub type Handle =
  | entry(id: Id, grip: Grip)
  | stretch(id: Id, index: Size, grip: Grip)
  | new_entry
  | new_stretch(id: Id)

// `landed` is in the window's pixels. `from` and `to` are in months, with their fractions. A press
// that hasn't moved is a click.
data Drag {
  handle: Handle,
  pointer: Int,
  landed: (F64, F64),
  from: F64,
  to: F64,
  has_moved: Bool = false,
}

// How many pixels a pointer can slip, in any direction, without having moved.
const finger_slip = 15.0
const mouse_slip = 4.0

var drag: Drag? = none

// A press reaches the piece that it's on before it reaches the track, which starts the drag.
var aimed: Handle? = none

pub live is_active = @drag is not none

// The entry as it would be if the drag ended now. It only changes when a new month is reached.
pub live preview: Entry? = if @held is some((handle, months)) {
  reshaped(handle, months)
} else {
  none
}

live held = @drag.map(it => (it.handle, months_moved(it)))

// What's being drawn in an empty lane, and which lane that is.
pub live sketch: (Handle, Span)? = if @drag is some(it) {
  drawn_by(it).map(span => (it.handle, span))
} else {
  none
}

// What's held may be gone after a change in another tab, or be drawn anew for another draft.
task let_go_at_a_change {
  restart on saved.workbook, current.draft.id

  cancel()
}

pub fn aim(handle: Handle) {
  if @aimed is none { @aimed = handle }
}

pub fn press(event: PointerEvent, background: Handle?) {
  handle = @aimed.take() else background else return
  if event.button != 0 { return }
  at = current.axis.month_at(event.x / event.width)
  @drag = Drag {
    handle,
    pointer: event.id,
    landed: (event.client_x, event.client_y),
    from: at,
    to: at,
  }
}

pub fn follow(event: PointerEvent) {
  if edit @drag is some(it) and it.pointer == event.id {
    if not is_slip(it.landed, event) { it.has_moved = true }
    if it.has_moved { it.to = current.axis.month_at(event.x / event.width) }
  }
}

fn is_slip(landed: (F64, F64), event: PointerEvent) -> Bool {
  distance = (event.client_x - landed.0).hypot(event.client_y - landed.1)
  distance <= if event.touch or event.pen { finger_slip } else { mouse_slip }
}

pub fn cancel() { @drag = none }

pub fn release(event: PointerEvent) {
  if @drag?.pointer != event.id { return }
  finished = @drag.take() else return
  match finished.handle {
    :entry(id, _) if not finished.has_moved => current.toggle_open(id)
    :entry(_, _) | :stretch(_, _, _) => shift(finished.handle, months_moved(finished))
    :new_entry => if drawn_by(finished) is some(span) {
      modal.add_drawn_entry(span, has_end: finished.has_moved)
    }
    :new_stretch(id) => if drawn_by(finished) is some(span) { modal.open(:new_stretch(id, span)) }
  }
}

// Moves a handle by some months, and saves the result.
pub fn shift(handle: Handle, months: Int) {
  entry = reshaped(handle, months) else return
  if handle is :entry(id, grip) and saved.workbook.entry(id) is some(before) {
    lost_changes = before.changes.size - entry.changes.size
    trimming.report(trimmed_skills(before, grip, months, today.month), lost_changes)
  }

  saved.apply(:put_entry(entry))
}

fn reshaped(handle: Handle, months: Int) -> Entry? {
  match handle {
    :entry(id, grip) => reshape_entry(try saved.workbook.entry(id), grip, months, today.month)
    :stretch(id, index, grip) => {
      entry = try saved.workbook.entry(id)
      if index >= entry.stretches.size { return none }
      reshape_stretch(entry, index, grip, months, today.month)
    }
    else => none
  }
}

fn whole(months: F64) -> Int { months.floor().to_int_clamped(-10_000, 10_000) }
fn months_moved(it: Drag) -> Int { whole((it.to - it.from).round()) }

fn drawn_by(it: Drag) -> Span? {
  match it.handle {
    :new_entry => drawn(whole(it.from), whole(it.to), today.month)
    :new_stretch(id) => {
      room = (try saved.workbook.entry(id)).span
      within = try drawn(whole(it.from), whole(it.to), today.month, room: room)
      if it.has_moved { within } else { room }
    }
    else => none
  }
}
