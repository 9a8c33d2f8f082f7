import /site/src/state/modal

// The foot of a dialog's form. Any children go at its other end.
pub view Buttons(can_save: Bool = true, save_label: Str = "Save", children: view() = view() {}) {
  <footer>
    <div class="apart">children()</div>
    <button type="button" on.click={modal.close()}>"Cancel"</button>
    <button class="primary" disabled={not can_save}>{save_label}</button>
  </footer>
}
