// Saved work that couldn't be read, which is offered as it was until the person discards it.
import browser
import storage
import widgets/dialog
import /site/src/rules/workbook { read_workbook }
import ./saved { workbook_key }

// The next save moves the text from the workbook's own key to this one.
const set_aside_key = "{workbook_key}.unread"

pub var text = find()

live other_tabs = storage.watch(workbook_key, on.outside_change: @text = find())

fn find() -> Text? { still_in_place() else Storage.get(:local, set_aside_key) }

fn still_in_place() -> Text? {
  found = try Storage.get(:local, workbook_key)
  if read_workbook(found) is none { found } else { none }
}

pub fn download(offered: Text) {
  Files.download(File([offered], "years-of-experience-unreadable.txt"))
}

pub action discard(offered: Text) {
  skip if running

  // A later text may have come while she was being asked about this one.
  if await confirm_discarding() and find() == offered { erase() }
  @text = find()
}

fn erase() {
  _ = Storage.set(:local, set_aside_key, none)
  if still_in_place() is not none { _ = Storage.set(:local, workbook_key, none) }
}

fn confirm_discarding() -> Bool {
  await dialog.confirm(
    "Discard the work that couldn't be read?",
    detail: "Undo can't bring it back, so download its text first if you may want it.",
    accept: "Discard",
    decline: "Keep it",
    is_destructive: true,
  )
}
