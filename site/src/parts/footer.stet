// A form's Cancel button, and the one that saves it.
pub view Footer(label: Str, can_save: Bool, on.cancel) {
  <footer>
    <button type="button" on.click={on.cancel()}>"Cancel"</button>
    <button class="primary" disabled={not can_save}>{label}</button>
  </footer>
}
