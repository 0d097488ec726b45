// A family's gifts, and the form for giving without ordering.
import calls
import editing { Draft }
import icons
import locale
import time { Date }
import widgets/toasts
import ../../share/limits { most_gift_meals }
import ../../share/prices
import ../../src/account
import ../../src/evenings { Listing }
import ../../src/gifts { OwnGift }
import ../../src/kitchen
import ../../src/rows { GiftMeals }
import ./layout { Shell, only_record }
import ./stepper { Stepper }
import ./tips { HowToPay, Tip }
import ./words

view GiftsScreen() at "/gifts" in Shell {
  live me = await Server.account.me()
  live mine = await Server.gifts.mine()
  live upcoming = await Server.evenings.upcoming()
  live details = await Server.kitchen.details()
  live currency = words.currency(@details)
  live choices =
    @upcoming.filter(it => it.phase is :open | :closed and not prices.is_free(it.plan.price))

  <title>"Your gifts"</title>
  <hgroup>
    <h1>"Your gifts"</h1><p>"An extra meal for a neighbor, with no names on either side."</p>
  </hgroup>
  if not @mine.is_empty() { <Totals mine={@mine} currency={@currency}/> }
  <div class="beside">
    <div class="stack">
      if not @choices.is_empty() { <GiveForm choices={@choices} currency={@currency}/> }
      if @mine.is_empty() {
        <p class="empty">"The meals that you give will be listed here."</p>
      }
      <ul class="list gifts">
        for gift in @mine { <GiftRow gift={gift} currency={@currency}/> }
      </ul>
    </div>
    <aside class="stack">
      if not @me.may_see_gift_use {
        <Tip icon={icons.eye_off} title="Packers don't see how many were used">
          "You know the size of each bag, so that count could tell you which family was covered. "
          "Your gifts are used just like anyone else's."
        </Tip>
      }
      <HowToPay text={@details?.how_to_pay else ""}/>
      <Tip icon={icons.hourglass} title="No gift goes to waste">
        "Once the organizer has your payment, your meals join the line. "
        "The oldest gifts are used first, and any that aren't needed wait for a later evening."
      </Tip>
    </aside>
  </div>
}

view Totals(mine: List<OwnGift>, currency: Str) {
  live paid = mine.filter(gift => gift.is_confirmed)
  live unpaid = mine.filter(gift => not gift.is_confirmed)
  live counts = mine.filter_map(gift => gift.used)

  <dl class="stats">
    <div><dt>"Meals given"</dt><dd>"{mine.sum(gift => gift.meals)}"</dd></div>
    if not @counts.is_empty() {
      <div><dt>"Used by neighbors"</dt><dd>"{@counts.sum()}"</dd></div>
      <div>
        <dt>"Waiting to be used"</dt><dd>"{@paid.sum(gift => gift.meals) - @counts.sum()}"</dd>
      </div>
    }
    <div>
      <dt>"Still to pay"</dt><dd>{locale.money(@unpaid.sum(gift => gift.amount), currency)}</dd>
    </div>
  </dl>
}

view GiveForm(choices: List<Listing>, currency: Str) {
  var draft = Draft<GiftMeals>.blank().preset((edit new) => new.set(1))
  var picked: Date? = none
  live meals = @draft.value() else 1
  live chosen = choices.first_where(it => it.date == @picked) else choices[0]
  live price = calls.deciding_on(@chosen.plan.price)

  fn give(count: GiftMeals) {
    await Server.gifts.give(@chosen.date, @price.seen, count)
    toasts.show("Thank you. Your gift can be used once you've paid the organizer.", kind: :success)
    @draft.set(1)
  }

  <form class="card" edits={edit @draft} key={only_record} on.submit={await give(form)}>
    <Stepper
      label="Gift meals"
      count={@meals}
      least={1}
      most={most_gift_meals}
      value={edit @draft}
      on.step={@draft.set(value)}
    >
      "{locale.money(@chosen.plan.price, currency)} each"
    </Stepper>
    <label>
      "To be used from"
      <select value={@chosen.date} on.change={@picked = value}>
        for evening in choices {
          <option value={evening.date}>{words.long_day(evening.date)}</option>
        }
      </select>
    </label>
    <button class="primary large">
      "Give {words.meals(@meals)} for {locale.money(@chosen.plan.price * @meals, currency)}"
    </button>
  </form>
}

view GiftRow(gift: OwnGift, currency: Str) {
  <li>
    <div>
      <strong>{words.meals(gift.meals)}</strong>
      <small>"From {words.short_day(gift.evening)} · {locale.money(gift.amount, currency)}"</small>
    </div>
    if gift.is_confirmed and gift.used is some(used) {
      <span class="usage">
        "{used} of {gift.meals} used"
        <progress aria-label="Meals used" max={gift.meals} value={used}></progress>
      </span>
    } else if gift.is_confirmed {
      <span class="badge success">"Paid"</span>
    } else {
      <span class="badge warning">"Not paid yet"</span>
      <button
        class="ghost small"
        aria-label="Take back {words.meals(gift.meals)} from {words.short_day(gift.evening)}"
        on.click={await Server.gifts.take_back(gift.id)}
      >
        "Take back"
      </button>
    }
  </li>
}
