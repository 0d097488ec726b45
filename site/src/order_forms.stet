// The forms for placing an order and changing it. Neither is kept on the device, which may be
// shared.
import calls
import editing { Draft }
import widgets/toasts
import ../../share/limits { most_gift_meals, most_meals }
import ../../share/prices
import ../../src/evenings { Listing }
import ../../src/orders { Choice }
import ../../src/rows { GiftMeals }
import ./receipts { Estimate }
import ./stepper { Stepper }

type GiftMealsOrNone = Int where 0 <= it <= most_gift_meals, "Give from 0 to 500 meals."
data OrderWithGift { choice: Choice, gift_meals: GiftMealsOrNone = 0 }

pub view NewOrderForm(evening: Listing, usual_meals: Int, currency: Str) {
  var draft =
    Draft<OrderWithGift>.blank().preset((edit new) => new.choice.set(Choice { meals: usual_meals }))
  live price = calls.deciding_on(evening.plan.price)
  live is_free = prices.is_free(evening.plan.price)

  // If the evening is made free while the form is open, the counts that it hides mustn't be sent.
  task clear_hidden_counts {
    restart on @is_free

    if @is_free {
      @draft.choice.asked.set(0)
      @draft.gift_meals.set(0)
    }
  }

  fn place(order: OrderWithGift) {
    await Server.orders.place(
      evening.date,
      @price.seen,
      order.choice,
      GiftMeals.of(order.gift_meals),
    )
    toasts.show("Your order is placed.", kind: :success)
  }

  <form
    class="card"
    data-never-store=""
    edits={edit @draft}
    key={evening.date}
    on.submit={await place(form)}
  >
    <h2>"Order for this evening"</h2>
    <ChoiceFields choice={edit @draft.choice} may_ask={not @is_free}/>
    if not @is_free {
      <Stepper
        label="Gift meals"
        count={@draft.gift_meals.value() else 0}
        least={0}
        most={most_gift_meals}
        value={edit @draft.gift_meals}
        on.step={@draft.gift_meals.set(value)}
      >
        "Add a meal for a neighbor. They won't know who it's from."
      </Stepper>
    }
    if @draft.value() is some(order) {
      <Estimate
        choice={order.choice}
        gift_meals={order.gift_meals}
        price={evening.plan.price}
        currency={currency}
      />
    }
    <button class="primary large">"Place order"</button>
  </form>
}

pub view ChangeOrderForm(evening: Listing, saved: Choice, currency: Str, on.close) {
  var draft = Draft.of(saved)

  <form
    class="card"
    data-never-store=""
    edits={edit @draft}
    key={evening.date}
    on.submit={
      await Server.orders.change(evening.date, form)
      on.close()
    }
  >
    <h2>"Change your order"</h2>
    <ChoiceFields choice={edit @draft} may_ask={not prices.is_free(evening.plan.price)}/>
    if @draft.value() is some(choice) {
      <Estimate choice={choice} price={evening.plan.price} currency={currency}/>
    }
    <div class="row">
      <button class="primary">"Save changes"</button>
      <button type="button" on.click={on.close()}>"Leave it as it was"</button>
    </div>
  </form>
}

// `is_own` is false when the organizer fills these in for a household.
pub view ChoiceFields(edit choice: Draft<Choice>, may_ask: Bool, is_own: Bool = true) {
  live meals = @choice.meals.value() else 1
  live asked = @choice.asked.value() else 0
  live whose = if is_own { "your" } else { "their" }

  <Stepper
    label="Meals for {@whose} household"
    count={@meals}
    least={1}
    most={most_meals}
    value={edit @choice.meals}
    on.step={
      if value < @meals and value < @asked { @choice.asked.set(value) }
      @choice.meals.set(value)
    }
  >
    "This is the number on {@whose} bag."
  </Stepper>
  if may_ask {
    <Stepper
      label="Meals to be covered"
      count={@asked}
      least={0}
      most={@meals}
      value={edit @choice.asked}
      on.step={@choice.asked.set(value)}
    >
      "If it would help, a neighbor's gift can pay for some of these. "
      if is_own { "Only you and the organizer will know." } else { "Packers won't know." }
    </Stepper>
  }
}
