// The organizer's book of gifts: those to confirm, and those that are in line to be used.
import icons { Icon }
import locale
import extra/data_table { column }
import widgets/dialog
import ../../src/gift_book { Entry }
import ../../src/kitchen
import ./layout { Field, Office }
import ./lower_dialog { LowerDialog }
import ./words

view GiftBookScreen() at "/kitchen/gifts" in Office {
  live entries = await Server.gift_book.list()
  live details = await Server.kitchen.details()
  live currency = words.currency(@details)
  live unpaid = @entries.filter(gift => not gift.is_confirmed)
  live paid = @entries.filter(gift => gift.is_confirmed)
  var is_recording = false
  var lowering: Text? = none

  <title>"Gift book"</title>
  <header>
    <h1>"Gift book"</h1>
    <button on.click={@is_recording = true}><Icon name={icons.plus}/>"Record a gift"</button>
  </header>
  <dl class="stats">
    <div>
      <dt>"Meals waiting to be used"</dt><dd>"{@paid.sum(gift => gift.meals - gift.used)}"</dd>
    </div>
    <div><dt>"Meals used"</dt><dd>"{@paid.sum(gift => gift.used)}"</dd></div>
    <div><dt>"Received"</dt><dd>{locale.money(@paid.sum(gift => gift.amount), @currency)}</dd></div>
    <div>
      <dt>"Promised"</dt><dd>{locale.money(@unpaid.sum(gift => gift.amount), @currency)}</dd>
    </div>
  </dl>
  <h2>"Waiting for payment"</h2>
  if @unpaid.is_empty() {
    <p class="muted">"There's nothing to confirm."</p>
  } else {
    <ul class="list unpaid">
      for gift in @unpaid {
        <UnpaidRow gift={gift} currency={@currency} on.lower={@lowering = gift.id}/>
      }
    </ul>
  }
  <h2>"Confirmed, oldest first"</h2>
  <ConfirmedTable gifts={@paid} currency={@currency} on.lower={@lowering = value}/>
  if @is_recording { <RecordDialog on.close={@is_recording = false}/> }
  if @entries.first_where(gift => gift.id == @lowering) is some(gift) {
    <LowerGiftDialog gift={gift} on.close={@lowering = none}/>
  }
}

view UnpaidRow(gift: Entry, currency: Str, on.lower) {
  live amount = locale.money(gift.amount, currency)

  fn confirm() {
    detail = "Their gift of {words.meals(gift.meals)} can then be used, perhaps at once."
    if await dialog.confirm("Has {gift.giver} paid {@amount}?", detail, accept: "Yes, confirm it") {
      await Server.gift_book.confirm(gift.id)
    }
  }

  fn remove() {
    if await dialog.confirm(
      "Remove {gift.giver}'s unpaid gift?",
      accept: "Remove it",
      is_destructive: true,
    ) {
      await Server.gift_book.remove(gift.id)
    }
  }

  <li>
    <div>
      <strong>{gift.giver}</strong>
      <small>"{words.meals(gift.meals)} from {words.short_day(gift.evening)} · {@amount}"</small>
    </div>
    if gift.is_in_person {
      <button class="ghost" aria-label="Lower {gift.giver}'s {@amount}" on.click={on.lower()}>
        "Lower"
      </button>
    }
    <button class="ghost" aria-label="Remove {gift.giver}'s {@amount}" on.click={await remove()}>
      "Remove"
    </button>
    <button aria-label="Confirm {gift.giver}'s {@amount}" on.click={await confirm()}>
      <Icon name={icons.check}/>"Confirm"
    </button>
  </li>
}

view ConfirmedTable(gifts: List<Entry>, currency: Str, on.lower: Text) {
  live columns = [
    column("giver", "From", cell_class: "wrap"),
    column("given_on", "Given"),
    column("evening", "First evening"),
    column("amount", "Paid"),
    column("used", "Meals used"),
    data_table.actions_column("Change", width: 150),
  ]
  live table = data_table.table(gifts, gift => copy gift.id, @columns)

  <data_table.DataTable
    table={@table}
    label="Confirmed gifts"
    empty="No gifts have been confirmed yet."
  >
    view cell(gift, field) {
      match field {
        "given_on" => "{words.short_day(gift.given_on)}"
        "evening" => "{words.short_day(gift.evening)}"
        "amount" => "{locale.money(gift.amount, currency)}"
        "used" => "{gift.used} of {gift.meals}"
        "actions" => {
          if gift.is_in_person {
            <button
              class="ghost small"
              aria-label="Lower {gift.giver}'s {locale.money(gift.amount, currency)}"
              on.click={on.lower(gift.id)}
            >
              "Lower"
            </button>
          }
          if gift.used == 0 {
            <button
              class="ghost small"
              aria-label="Undo confirming {gift.giver}'s gift"
              on.click={await Server.gift_book.undo_confirming(gift.id)}
            >
              "Undo"
            </button>
          }
        }
        else => "{gift.giver}"
      }
    }
  </data_table.DataTable>
}

view RecordDialog(on.close) {
  <dialog.Dialog aria-label="Record a gift" on.close={on.close()}>
    <form
      on.submit={
        await Server.gift_book.record(form)
        on.close()
      }
    >
      <h2>"Record a gift"</h2>
      <p class="muted">
        "For money that you've been handed, or meals from the kitchen itself. "
        "It's confirmed at once, and is for the next evening that has a price."
      </p>
      <Field label="Who it's from" name="name" placeholder="Friday's collection box" required/>
      <Field label="Meals" name="meals" inputmode="numeric" required/>
      <footer>
        <button class="primary">"Record it"</button>
        <button type="button" on.click={on.close()}>"Cancel"</button>
      </footer>
    </form>
  </dialog.Dialog>
}

view LowerGiftDialog(gift: Entry, on.close) {
  <LowerDialog
    key={gift.id}
    label="Lower a gift"
    heading="Lower the gift from {gift.giver}"
    on.submit={
      await Server.gift_book.lower(gift.id, form)
      await on.close()
    }
    on.close={on.close()}
  >
    "It's for {words.meals(gift.meals)}, with {gift.used} used. You can't raise it again."
  </LowerDialog>
}
