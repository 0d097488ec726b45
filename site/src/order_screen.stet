// One evening, where a family orders and later sees what became of its order.
import calls
import icons
import time { Date }
import ../../src/evenings { Listing }
import ../../src/gifts
import ../../src/kitchen
import ../../src/orders { OwnOrder }
import ./cancel_question { cancel_question }
import ./evening_banner { EveningBanner }
import ./layout { Shell }
import ./order_forms { ChangeOrderForm, NewOrderForm }
import ./receipts { Estimate, Outcome }
import ./repeat_dialog { RepeatDialog }
import ./tips { HowToPay, Tip }
import ./words

view OrderScreen(date: Date) at "/evenings/{date}" in Shell {
  live page = await Server.orders.for_evening(date)
  live details = await Server.kitchen.details()
  live my_gifts = await Server.gifts.mine()
  live given = @my_gifts.filter(gift => gift.evening == date).sum(gift => gift.meals)
  live evening = @page.evening

  <title>{words.long_day(date)}</title>

  place = @details else return

  <EveningBanner evening={@evening} kitchen={place}></EveningBanner>
  <div class="beside">
    if @page.order is some(order) {
      <PlacedOrder
        key={order.placed_at}
        evening={@evening}
        order={order}
        currency={place.currency}
      />
    } else if why_no_orders(@evening) is some(reason) {
      <div class="card empty"><p>{reason}</p><a href="/">"Choose another evening"</a></div>
    } else {
      <NewOrderForm evening={@evening} usual_meals={@page.usual_meals} currency={place.currency}/>
    }
    <aside class="stack">
      <Tip icon={icons.hand_heart} title="An extra meal">
        if @given > 0 {
          "You've given {words.meals(@given)} for this evening. Thank you. "
          <a href="/gifts">"See your gifts"</a>
        } else {
          "You can give at any time, with or without an order. "
          <a href="/gifts">"Give a meal"</a>
        }
      </Tip>
      <HowToPay text={place.how_to_pay}/>
      <Tip icon={icons.eye_off} title="Every bag looks the same">
        "Packers see only your name and how many meals. Givers only see how many of theirs were used."
      </Tip>
    </aside>
  </div>
}

fn why_no_orders(evening: Listing) -> Str? {
  match evening.phase {
    :open => if evening.meals_left == 0 { "The kitchen is full this evening." } else { none }
    :closed | :over => "Orders for this evening have closed."
    :called_off => "This evening has been called off."
  }
}

// Whatever is opened here goes with the order.
view PlacedOrder(evening: Listing, order: OwnOrder, currency: Str) {
  var is_changing = false

  // An evening that's called off can come back, but the form mustn't.
  task close_form {
    run while evening.phase is not :open

    @is_changing = false
  }

  if @is_changing {
    <ChangeOrderForm
      evening={evening}
      saved={order.choice}
      currency={currency}
      on.close={@is_changing = false}
    />
  } else {
    <OrderCard evening={evening} order={order} currency={currency} on.change={@is_changing = true}/>
  }
}

view OrderCard(evening: Listing, order: OwnOrder, currency: Str, on.change) {
  live decision = calls.deciding_on(order.choice)
  live question =
    cancel_question(on.accept: await Server.orders.cancel(evening.date, @decision.seen))
  var is_repeating = false

  fn ask_to_cancel() {
    @question.ask(
      "Cancel this order?",
      "Any gift meals that you added will stay, for someone else.",
    )
  }

  <div class="card stack order">
    <div class="row">
      <h2>"Your order: {words.meals(order.choice.meals)}"</h2>
      if order.is_collected {
        <span class="badge end">"Collected"</span>
      } else if order.is_packed {
        <span class="badge success end">"Packed and ready"</span>
      }
    </div>
    if order.by_organizer { <small class="note">{words.mark}</small> }
    if evening.phase is :open {
      <Estimate choice={order.choice} price={evening.plan.price} currency={currency}/>
      <div class="row">
        <button on.click={on.change()}>"Change"</button>
        <button on.click={@is_repeating = true}>"Repeat on other evenings"</button>
        <button class="ghost" on.click={ask_to_cancel()}>"Cancel order"</button>
      </div>
    } else if evening.may_come_back {
      <p class="alert warning">
        "We're sorry: this evening has been called off, and there's nothing to pay. "
        "But if it's brought back by its midnight, your order will stand and be billed, unless you cancel it."
      </p>
      <div class="row"><button on.click={ask_to_cancel()}>"Cancel order"</button></div>
    } else if evening.phase is :called_off {
      <p class="alert warning">
        "We're sorry: this evening has been called off. There's nothing to pay."
      </p>
    } else {
      <Outcome
        order={order}
        price={evening.plan.price}
        currency={currency}
        may_improve={evening.phase is :closed}
      />
    }
  </div>
  if @is_repeating {
    <RepeatDialog choice={order.choice} currency={currency} on.close={@is_repeating = false}/>
  }
}
