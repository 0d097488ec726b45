// The organizer's dialog for lowering an order or a gift.
import widgets/dialog
import ./layout { Field }

// `children` says what's being lowered. The caller gives the form its `on.submit`, whose call has
// to take `meals`, so each kind keeps the limits and messages of its own type.
pub view LowerDialog(label: Str, heading: Str, on.close, children: view(), ...form) {
  <dialog.Dialog aria-label={label} on.close={on.close()}>
    <form ...>
      <h2>{heading}</h2>
      <p class="muted">children()</p>
      <Field label="Meals to keep" name="meals" inputmode="numeric" required autofocus/>
      <footer>
        <button class="primary">"Lower it"</button>
        <button type="button" on.click={on.close()}>"Cancel"</button>
      </footer>
    </form>
  </dialog.Dialog>
}
