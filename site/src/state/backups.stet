// Saves the workbook as a file, and puts another in its place.
import browser
import json
import widgets/dialog
import widgets/toasts
import /site/src/rules/example { example }
import /site/src/rules/workbook { Workbook, read_workbook }
import ./current
import ./saved

pub fn download() {
  Files.download(File([json.encode(saved.workbook)], "years-of-experience.json"))
}

pub action open(file: File) {
  queue if running

  if await Files.read_text(file) is some(text) and read_workbook(text) is some(workbook) {
    switch_to(workbook)
  } else {
    toasts.show("That file isn't a backup from this page, so nothing was changed.", kind: :error)
  }
}

pub action switch_to(workbook: Workbook) {
  skip if running

  has_own_work = saved.workbook != example() and saved.workbook != Workbook()
  if has_own_work and not await confirm_loss() { return }
  saved.replace_all(workbook)
  current.choose_draft(workbook.latest_draft().id)
}

fn confirm_loss() -> Bool {
  await dialog.confirm(
    "Replace your history, drafts and postings?",
    detail: "Undo can bring them back, but only until you reload or close this page.",
    accept: "Replace them",
    is_destructive: true,
  )
}
