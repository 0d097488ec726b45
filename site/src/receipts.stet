// What an order costs, before and after the gifts are shared out.
import locale
import ../../share/prices { Money }
import ../../src/orders { Choice, OwnOrder }
import ./words

// The total is a range if any meals may be covered.
pub view Estimate(choice: Choice, gift_meals: Int = 0, price: Money, currency: Str) {
  live in_full = choice.meals + gift_meals

  fn cost(meals: Int) -> Text { locale.money(price * meals, currency) }

  <dl class="receipt">
    <Line label={words.meals(choice.meals)}>{cost(choice.meals)}</Line>
    if choice.asked > 0 {
      <Line label="{choice.asked} to be covered">"up to −{cost(choice.asked)}"</Line>
    }
    if gift_meals > 0 {
      <Line label={gift_meals.with_noun("gift meal", "gift meals")}>{cost(gift_meals)}</Line>
    }
    <Line label="To pay">
      if choice.asked > 0 { "{cost(@in_full - choice.asked)} to " }
      {cost(@in_full)}
    </Line>
  </dl>
  if choice.asked > 0 {
    <p class="muted">
      "Gifts are shared out when orders close, one to each household before anyone has a second. "
      "If there aren't enough, you still get every meal, and owe for the rest."
    </p>
  }
}

pub view Outcome(order: OwnOrder, price: Money, currency: Str, may_improve: Bool) {
  live choice = order.choice

  fn cost(meals: Int) -> Text { locale.money(price * meals, currency) }

  <dl class="receipt">
    <Line label={words.meals(@choice.meals)}>{cost(@choice.meals)}</Line>
    if order.covered > 0 {
      <Line label="{order.covered} covered by a neighbor">"−{cost(order.covered)}"</Line>
    }
    <Line label="On your bill">{cost(@choice.meals - order.covered)}</Line>
  </dl>
  if order.covered < @choice.asked {
    <p class="alert warning">
      "There were gifts for {order.covered} of the {@choice.asked} that you asked for. "
      if may_improve { "More may still come in before midnight. " }
      "If that makes things hard, have a quiet word with the organizer."
    </p>
  }
}

view Line(label: Str, children: view()) { <div><dt>{label}</dt><dd>children()</dd></div> }
