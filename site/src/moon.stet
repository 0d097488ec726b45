// The moon as it looks on an evening of Ramadan, which begins and ends with a thin crescent.

const days_in_cycle = 29.53
const full_turn = 6.2832

pub view Moon(day: Int?) {
  <svg class="moon" viewBox="-11 -11 22 22" aria-hidden="true">
    <circle r="10"/>
    if day is some(number) { <path d={lit_side(number)}/> }
  </svg>
}

// The outline goes down the moon's bright edge, and back up the edge of its shadow.
fn lit_side(day: Int) -> Text {
  // The real moon is too thin to draw at either end of the month.
  age = F64(day + 1).clamp(3.0, 26.5)
  bulge = 10.0 * (full_turn * age / days_in_cycle).cos()
  is_waxing = age < days_in_cycle / 2.0
  bright_sweep = if is_waxing { 1 } else { 0 }
  shadow_sweep = if bulge > 0.0 { 1 - bright_sweep } else { bright_sweep }
  "M0 -10 A10 10 0 0 {bright_sweep} 0 10 A{bulge.abs().to_fixed(1)} 10 0 0 {shadow_sweep} 0 -10"
}

test "the moon grows from the right, is full in the middle of the month, and wanes to the left" {
  expect lit_side(1) == "M0 -10 A10 10 0 0 1 0 10 A8.0 10 0 0 0 0 -10"
  expect lit_side(13) == "M0 -10 A10 10 0 0 1 0 10 A9.9 10 0 0 1 0 -10"
  expect lit_side(30) == "M0 -10 A10 10 0 0 0 0 10 A8.0 10 0 0 1 0 -10"
}
