// Draws whichever dialog is open.
import /site/src/state/modal
import ./entry_dialog { EntryDialog }

pub view Dialogs() {
  match modal.showing {
    some(:entry(form)) => <EntryDialog key={form.id} initial={form}/>
    none => {}
  }
}
