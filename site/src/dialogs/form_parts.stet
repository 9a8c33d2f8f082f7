// What the dialogs' forms have in common.
import router
import widgets/dialog
import /site/src/rules/problem { FieldId, Problem }
import /site/src/state/modal

// The dialog around a form. While the form has changes, only Cancel drops them without asking.
pub view FormDialog(has_changes: Bool, children: view(), ...dialog.Dialog) {
  task ask_before_a_reload {
    run while has_changes

    await router.ask_before_leaving(modal.discard_question)
  }

  <dialog.Dialog on.close={modal.leave(has_changes)} ...>children()</dialog.Dialog>
}

pub table element_id(field: FieldId) -> HtmlName {
  :title             => "field-title"
  :from              => "field-from"
  :to                => "field-to"
  :load              => "field-load"
  :change_month(row) => "field-change-from-{row}"
  :change_load(row)  => "field-change-load-{row}"
  :skill(row)        => "field-skill-{row}"
  :skill_from(row)   => "field-from-{row}"
  :skill_to(row)     => "field-to-{row}"
  :length(row)       => "field-length-{row}"
}

// A text field that a Problem can name. `wrong` is the field that the current one names.
pub view Field(field: FieldId, wrong: FieldId?, edit text: Text, ...input) {
  <input
    id={element_id(field)}
    autocomplete="off"
    aria-invalid={wrong == field}
    value={edit @text}
    ...
  />
}

pub view Warning(problem: Problem?) {
  if problem is some(found) {
    <p id="warning" class="alert danger" role="alert">{found.message}</p>
  }
}

// The foot of a form, under any reason that it couldn't be saved. Any children go at its other end.
pub view Buttons(can_save: Bool = true, children: view() = view() {}) {
  if modal.obstacle is some(obstacle) {
    <p class="alert danger" role="alert">"This can't be saved, since {obstacle.reason}."</p>
  }
  <footer>
    <div class="apart">children()</div>
    <button type="button" on.click={modal.close()}>"Cancel"</button>
    <button class="primary" disabled={not can_save}>"Save"</button>
  </footer>
}
