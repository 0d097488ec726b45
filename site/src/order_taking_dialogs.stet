// The organizer's forms for another household's order. Like a family's, they aren't kept on the
// device.
import calls { Seen }
import editing { Draft }
import text_search
import time { Date }
import widgets/combobox { Option }
import widgets/dialog
import widgets/toasts
import ../../share/prices
import ../../src/evenings { Listing }
import ../../src/late_orders
import ../../src/office { OrderLine }
import ../../src/order_taking
import ../../src/orders { Choice, Offer }
import ./cancel_question { cancel_question }
import ./offers { OfferTicks, describe, offer_of }
import ./order_forms { ChoiceFields }

data HouseholdOrder { household: Text?, choice: Choice }

fn HouseholdOrder.chosen_household(self) -> Text {
  @household else fail calls.invalid("Choose a household.", field: "household")
}

pub view TakeOrderDialog(evening: Listing, currency: Str, on.close) {
  live upcoming = Server.evenings.upcoming()
  live open = (@upcoming else []).filter(it => it.phase is :open).map(offer_of)

  // This has the screen's own evening too. Each stays at the price at which it was chosen, even if
  // it closes, so that the server refuses the order and no evening is left out unnoticed.
  var chosen: List<Offer> = [offer_of(evening)]

  // Once the organizer has been told of the earliest new price, their next press accepts it.
  fn accept_new_price() {
    for i, offer in copy @chosen {
      latest = @open.first_where(it => it.date == offer.date) else continue
      if latest != offer {
        @chosen[i] = latest
        return
      }
    }
  }

  fn place(order: HouseholdOrder) {
    await Server.order_taking.place(order.chosen_household(), @chosen, order.choice) catch error {
      if error.code == "new_price" { accept_new_price() }
      fail error
    }

    toasts.show("Ordered for {@chosen.size.with_noun("evening", "evenings")}.", kind: :success)
    await on.close()
  }

  <HouseholdOrderDialog
    title="Take an order"
    offer={offer_of(evening)}
    currency={currency}
    may_ask={@chosen.any(it => not prices.is_free(it.price))}
    on.place={await place(value)}
    on.close={on.close()}
  >
    <OtherEvenings first={evening.date} open={@open} chosen={edit @chosen} currency={currency}/>
  </HouseholdOrderDialog>
}

pub view LateOrderDialog(evening: Listing, currency: Str, on.close) {
  // This keeps its price until the organizer has been told of a new one.
  var offer = offer_of(evening)

  fn place(order: HouseholdOrder) {
    await Server.late_orders.place(order.chosen_household(), @offer, order.choice) catch error {
      if error.code == "new_price" {
        // The screen may not have heard of it yet.
        report = await Server.office.report(evening.date)
        @offer = offer_of(report.summary.listing)
      }

      fail error
    }

    toasts.show("The late order is placed and billed.", kind: :success)
    await on.close()
  }

  <HouseholdOrderDialog
    title="Take a late order"
    offer={@offer}
    currency={currency}
    may_ask={not prices.is_free(@offer.price)}
    on.place={await place(value)}
    on.close={on.close()}
  >
    <p class="muted">
      "This order is for this evening alone, and is billed at once. After that, you can only lower it."
    </p>
  </HouseholdOrderDialog>
}

// The form for a new order, in time or late. `children` follows its counts.
view HouseholdOrderDialog(
  title: Str,
  offer: Offer,
  currency: Str,
  may_ask: Bool,
  on.place: HouseholdOrder,
  on.close,
  children: view(),
) {
  var draft =
    Draft<HouseholdOrder>.blank().preset((edit new) => new.choice.set(Choice { meals: 1 }))

  task clear_hidden_count {
    restart on may_ask

    if not may_ask { @draft.choice.asked.set(0) }
  }

  <dialog.Dialog aria-label={title} class="tall" on.close={on.close()}>
    <form data-never-store="" edits={edit @draft} key={offer.date} on.submit={await on.place(form)}>
      <div class="scrolling">
        <hgroup>
          <h2>{title}</h2>
          <p>{describe(offer, currency)}</p>
        </hgroup>
        <HouseholdField household={edit @draft.household}/>
        <ChoiceFields choice={edit @draft.choice} may_ask={may_ask} is_own={false}/>
        children()
      </div>
      <footer>
        <button class="primary">"Place order"</button>
        <button type="button" on.click={on.close()}>"Cancel"</button>
      </footer>
    </form>
  </dialog.Dialog>
}

view HouseholdField(edit household: Draft<Text?>) {
  var search = ""
  live households = Server.order_taking.households()
  live matches = @households.map(all => {
    all
      .filter(it => text_search.contains(it.name, @search.trim()))
      .sorted_by(it => it.name.lower_ascii())
      .map(it => Option { value: it.id, label: it.name })
  })

  <div>
    <label>
      "Household"
      <combobox.SelectField
        value={edit @household}
        options={@matches}
        placeholder="Type part of its name"
        no_options="Nobody has that name. You can add a household under People."
        required
        on.search={@search = value}
      />
    </label>
  </div>
}

// `chosen` is kept in order of date. An evening that's no longer open is listed while it's ticked.
view OtherEvenings(first: Date, open: List<Offer>, edit chosen: List<Offer>, currency: Str) {
  live listed = (open + @chosen.filter(offer => not open.any(it => it.date == offer.date)))
    .filter(it => it.date != first)
    .sorted_by(it => it.date)

  fn tick(offer: Offer) {
    if @chosen.any(it => it.date == offer.date) { return }
    @chosen.push(offer)
    @chosen.sort_by(it => it.date)
  }

  if not @listed.is_empty() {
    <div class="row">
      <strong>"The same on other evenings"</strong>
      <button type="button" class="link end" on.click={for offer in open { tick(offer) }}>
        "Tick them all"
      </button>
    </div>
    <OfferTicks
      offers={@listed}
      ticked={@chosen}
      currency={currency}
      on.tick={tick(value)}
      on.clear={@chosen.retain(it => it.date != value.date)}
    />
  }
}

// `opened` is the order as it was when the form was opened. It doesn't follow the server, so after
// anyone else's change the form is refused until it's opened again.
pub view ChangeTakenOrderDialog(evening: Listing, opened: OrderLine, on.close) {
  var draft = Draft<Choice>.blank()
    .preset((edit new) => new.set(Choice { meals: opened.meals, asked: opened.asked }))

  // allow(unchecked-edit): no refresh changes `opened`.
  live seen = Seen.of(opened)
  live question = cancel_question(on.accept: await cancel())

  fn save(choice: Choice) {
    await Server.order_taking.change(evening.date, @seen, choice)
    await on.close()
  }

  fn cancel() {
    await Server.order_taking.cancel(evening.date, @seen)
    await on.close()
  }

  <dialog.Dialog aria-label="Change an order" on.close={on.close()}>
    <form
      data-never-store=""
      edits={edit @draft}
      key={opened.household}
      on.submit={await save(form)}
    >
      <h2>"Change {opened.name}'s order"</h2>
      <ChoiceFields
        choice={edit @draft}
        may_ask={not prices.is_free(evening.plan.price)}
        is_own={false}
      />
      <footer>
        <button class="primary">"Save changes"</button>
        <button type="button" on.click={on.close()}>"Leave it as it was"</button>
        <button
          type="button"
          class="ghost"
          on.click={@question.ask("Cancel {opened.name}'s order?")}
        >
          "Cancel order"
        </button>
      </footer>
    </form>
  </dialog.Dialog>
}
