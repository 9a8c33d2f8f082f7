// The notice of what a drag or a key has taken off an entry.
import widgets/toasts

pub fn report(skills: [Text], lost_changes: Int) {
  if not skills.is_empty() or lost_changes > 0 { show(notice_of(skills, lost_changes)) }
}

// Only a toast with a button goes when its action restarts, which leaves just the latest showing.
// The button isn't Undo, since that would take back whatever has been done since.
action show(notice: Text) {
  restart if running

  _ = await toasts.show_with_button(notice, "OK")
}

fn notice_of(skills: [Text], lost_changes: Int) -> Text {
  var notice = ""
  if not skills.is_empty() {
    notice.add("{listed(skills)} lost the months outside the new dates. ")
  }

  if lost_changes == 1 { notice.add("A change of hours went with the old dates. ") }
  if lost_changes > 1 {
    notice.add("{lost_changes} changes of hours went with the old dates. ")
  }

  what = if skills.is_empty() and lost_changes == 1 { "it" } else { "them" }
  "{notice}Undo brings {what} back."
}

fn listed(names: [Text]) -> Text {
  if names.size < 2 { return names.join("") }
  "{names[..names.size - 1].join(", ")} and {names[names.size - 1]}"
}
