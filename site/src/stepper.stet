// A count with buttons for one fewer and one more, which is easy to use on a phone.
import icons { Icon }

// `children` explains the count, under its label.
pub view Stepper(
  label: Str,
  count: Int,
  least: Int,
  most: Int,
  on.change: Int,
  children: view(),
  ...div,
) {
  <div class="stepper" ...>
    <div><strong>{label}</strong><small>children()</small></div>
    <div class="row">
      <button
        type="button"
        class="icon"
        aria-label="{label}: one fewer"
        disabled={count <= least}
        on.click={on.change(count - 1)}
      >
        <Icon name={icons.minus}/>
      </button>
      <input
        aria-label={label}
        inputmode="numeric"
        value={count}
        on.change={on.change(value.clamp(least, most))}
      />
      <button
        type="button"
        class="icon"
        aria-label="{label}: one more"
        disabled={count >= most}
        on.click={on.change(count + 1)}
      >
        <Icon name={icons.plus}/>
      </button>
    </div>
  </div>
}
