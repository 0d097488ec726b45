// Placing the same order for several more evenings.
import calls { Seen }
import widgets/dialog
import widgets/toasts
import ../../src/evenings
import ../../src/orders { Choice, Offer }
import ./offers { OfferTicks, offer_of }
import ./words

pub view RepeatDialog(choice: Choice, currency: Str, on.close) {
  live upcoming = Server.evenings.upcoming()
  live ordered = Server.orders.meals_by_evening()
  live taken = (@ordered else []).map(((date, _)) => date)
  live offered = (@upcoming else [])
    .filter(it => it.phase is :open and it.meals_left >= choice.meals and not @taken.has(it.date))
    .map(offer_of)

  // This has each price as it was when it was ticked, so a change of price clears the tick.
  var ticked: List<Offer> = []
  live chosen = @offered.filter(offer => @ticked.has(offer))

  fn clear(offer: Offer) { @ticked.retain(it => it.date != offer.date) }

  fn tick(offer: Offer) {
    clear(offer)
    @ticked.push(offer)
  }

  // Each evening is an order of its own. If one is refused, those before it stand, and leave the
  // list.
  fn place_all(evenings: List<Offer>) {
    for evening in evenings {
      // allow(unchecked-edit): only an evening that's still at the ticked price gets here.
      price = Seen.of(evening.price)
      await Server.orders.place(evening.date, price, choice, none) catch error {
        fail calls.CallError {
          ..error,
          field: none,  // This form has no field for a count.
          message: "{words.short_day(evening.date)}: {error.message}",
        }
      }
    }

    toasts.show(
      "Ordered for {evenings.size.with_noun("more evening", "more evenings")}.",
      kind: :success,
    )
    await on.close()
  }

  <dialog.Dialog aria-label="Repeat this order" on.close={on.close()}>
    <form data-never-store="" on.submit={await place_all(copy @chosen)}>
      <h2>"Repeat this order"</h2>
      <p class="muted">
        "{words.meals(choice.meals)} each evening"
        if choice.asked > 0 { ", asking for {choice.asked} to be covered" }
        ". Gift meals aren't repeated."
      </p>
      if @upcoming is not none and @offered.is_empty() {
        <p class="empty">"No other evening has room for it."</p>
      } else {
        <button type="button" class="link" on.click={@ticked = @offered}>"Tick them all"</button>
        <OfferTicks
          offers={@offered}
          ticked={@chosen}
          currency={currency}
          on.tick={tick(value)}
          on.clear={clear(value)}
        />
      }
      <footer>
        <button class="primary" disabled={@chosen.is_empty()}>
          "Order for {@chosen.size.with_noun("evening", "evenings")}"
        </button>
        <button type="button" on.click={on.close()}>"Cancel"</button>
      </footer>
    </form>
  </dialog.Dialog>
}
