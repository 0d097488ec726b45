// A count with buttons for one fewer and one more, which is easy to use on a phone.
import icons { Icon }

// `children` explains the count, under its label. `count`, `least` and `most` are for the buttons.
//
// Tie the field to the count with `value={edit …}`. The count's type then refuses a wrong entry,
// and the form follows each key, so nothing moves under the pointer when the field is left.
pub view Stepper(
  label: Str,
  count: Int,
  least: Int,
  most: Int,
  on.step: Int,
  children: view(),
  ...input,
) {
  <div class="stepper">
    <div><strong>{label}</strong><small>children()</small></div>
    <button
      type="button"
      class="icon"
      aria-label="{label}: one fewer"
      disabled={count <= least}
      on.click={on.step(count - 1)}
    >
      <Icon name={icons.minus}/>
    </button>
    <input aria-label={label} inputmode="numeric" .../>
    <button
      type="button"
      class="icon"
      aria-label="{label}: one more"
      disabled={count >= most}
      on.click={on.step(count + 1)}
    >
      <Icon name={icons.plus}/>
    </button>
  </div>
}
