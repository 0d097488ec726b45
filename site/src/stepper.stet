// A count with buttons for one fewer and one more, which is easy to use on a phone.
import icons { Icon }

// `children` explains the count, under its label. `count`, `least` and `most` are for the buttons.
//
// Tie the field to the count with `value={edit …}`. The count's type then refuses a wrong entry,
// and the form follows each key, so nothing moves under the pointer when the field is left.
pub view Stepper(
  label: Str,
  count: Int,
  least: Int,
  most: Int,
  on.step: Int,
  children: view(),
  ...input,
) {
  // A field's message is only sure to go when something is typed in it. So when the count is put
  // right in another way, this changes, and the field is drawn afresh without its message.
  var corrections = 0
  var earlier_most = most

  fn step(to: Int) {
    on.step(to)
    if least <= to <= most { @corrections += 1 }
  }

  task follow_limit {
    restart on most

    if @earlier_most < count <= most { @corrections += 1 }
    @earlier_most = most
  }

  <div class="stepper">
    <div><strong>{label}</strong><small>children()</small></div>
    <button
      type="button"
      class="icon"
      aria-label="{label}: one fewer"
      disabled={count <= least}
      on.click={step(count - 1)}
    >
      <Icon name={icons.minus}/>
    </button>
    <span key={@corrections}><input aria-label={label} inputmode="numeric" .../></span>
    <button
      type="button"
      class="icon"
      aria-label="{label}: one more"
      disabled={count >= most}
      on.click={step(count + 1)}
    >
      <Icon name={icons.plus}/>
    </button>
  </div>
}
