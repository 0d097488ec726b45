// Evenings at a price, for the forms that order for several.
import locale
import ../../src/evenings { Listing }
import ../../src/orders { Offer }
import ./words

pub fn offer_of(evening: Listing) -> Offer {
  Offer { date: evening.date, price: evening.plan.price }
}

// As in "Mon, Mar 1 · $7.50 a meal".
pub fn describe(offer: Offer, currency: Str) -> Text {
  "{words.short_day(offer.date)} · {locale.money(offer.price, currency)} a meal"
}

// A box for each offer. Those of `ticked` are matched by date, whatever their price.
pub view OfferTicks(
  offers: List<Offer>,
  ticked: List<Offer>,
  currency: Str,
  on.tick: Offer,
  on.clear: Offer,
) {
  <div class="repeats">
    for offer in offers key offer.date {
      <label>
        <input
          type="checkbox"
          checked={ticked.any(it => it.date == offer.date)}
          on.change={if checked { on.tick(offer) } else { on.clear(offer) }}
        />
        {describe(offer, currency)}
      </label>
    }
  </div>
}
