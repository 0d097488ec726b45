// A bill, as its family sees it and as the organizer does.
import calls
import icons
import locale
import extra/data_table { column }
import widgets/dialog
import ../../src/bills { Bill, Charge, Receipt }
import ../../src/kitchen
import ../../src/ledger
import ./layout { BackLink, Field, Office, Shell }
import ./tips { HowToPay, Tip }
import ./words

view MyBillScreen() at "/bill" in Shell {
  live bill = await Server.bills.mine()
  live details = await Server.kitchen.details()
  live currency = words.currency(@details)

  <title>"Your bill"</title>
  <hgroup><h1>"Your bill"</h1><p>"Only you and the organizer can see this."</p></hgroup>
  <Totals bill={@bill} currency={@currency}/>
  <div class="beside">
    <Charges charges={@bill.charges} currency={@currency}/>
    <aside class="stack">
      <HowToPay text={@details?.how_to_pay else ""}/>
      <Tip icon={icons.hand_heart} title="Gift meals aren't on this bill">
        "What you've given is under " <a href="/gifts">"your gifts"</a> "."
      </Tip>
      if not @bill.receipts.is_empty() {
        <h2>"Payments"</h2>
        <ul class="list payments">
          for receipt in @bill.receipts {
            <ReceiptRow receipt={receipt} currency={@currency}></ReceiptRow>
          }
        </ul>
      }
    </aside>
  </div>
}

view TheirBillScreen(household: Text) at "/kitchen/bills/{household}" in Office {
  live bill = await Server.ledger.bill(household)
  live details = await Server.kitchen.details()
  live currency = words.currency(@details)
  live paid_so_far = calls.deciding_on(@bill.paid)

  fn remove(receipt: Receipt) {
    question = "Remove {@bill.name}'s payment of {locale.money(receipt.amount, @currency)}?"
    if await dialog.confirm(question, accept: "Remove it", is_destructive: true) {
      await Server.ledger.remove_payment(household, receipt.id)
    }
  }

  <title>{@bill.name}</title>
  <BackLink to="/kitchen/bills" label="All bills"/>
  <h1>{@bill.name}</h1>
  <Totals bill={@bill} currency={@currency}/>
  <div class="beside">
    <Charges charges={@bill.charges} currency={@currency}/>
    <aside class="stack">
      <form
        class="card"
        key={household}
        on.submit={
          await Server.ledger.record_payment(household, @paid_so_far.seen, form)
          form.reset()
        }
      >
        <h2>"Record a payment"</h2>
        <Field label="Amount" name="amount" inputmode="decimal" required/>
        <small class="muted">
          "This is for their own meals. For a refund, put a minus sign first."
        </small>
        <button class="primary">"Record payment"</button>
      </form>
      if not @bill.receipts.is_empty() { <h2>"Payments"</h2> }
      <ul class="list payments">
        for receipt in @bill.receipts {
          <ReceiptRow receipt={receipt} currency={@currency}>
            <button
              class="ghost small"
              aria-label="Remove {locale.money(receipt.amount, @currency)}"
              on.click={await remove(receipt)}
            >
              "Remove"
            </button>
          </ReceiptRow>
        }
      </ul>
    </aside>
  </div>
}

view Totals(bill: Bill, currency: Str) {
  <dl class="stats three">
    <div>
      <dt>
        if bill.owed < 0 { "In credit" } else { "Left to pay" }
      </dt>
      <dd>{locale.money(bill.owed.abs(), currency)}</dd>
    </div>
    <div><dt>"Billed so far"</dt><dd>{locale.money(bill.charged, currency)}</dd></div>
    <div><dt>"Paid"</dt><dd>{locale.money(bill.paid, currency)}</dd></div>
  </dl>
}

view Charges(charges: List<Charge>, currency: Str) {
  // Only a family that has had a meal covered needs that column.
  live columns = [
    column("evening", "Evening"),
    column("meals", "Meals"),
    column("covered", "Covered"),
    column("amount", "Billed"),
  ].filter(it => it.field != "covered" or charges.any(charge => charge.covered > 0))
  live table =
    data_table.table(charges, charge => "{charge.evening}", @columns, default_sort: "-evening")

  <div class="stack">
    <data_table.Table table={@table} label="Orders" empty="There are no orders yet." cards={false}>
      view cell(charge, field) {
        match field {
          "evening" => {
            "{words.short_day(charge.evening)}"
            if charge.by_organizer { <small class="note">{words.mark}</small> }
          }
          "amount" => match charge.status {
            :closed => "{locale.money(charge.amount, currency)}"
            :open => <span class="muted">"Not yet"</span>
            :called_off => <span class="muted">"Called off"</span>
          }
          else => "{@table.cell_text(charge, field)}"
        }
      }
    </data_table.Table>
    if @table.page_count > 1 { <data_table.Footer table={@table}/> }
  </div>
}

view ReceiptRow(receipt: Receipt, currency: Str, children: view()) {
  <li>
    <div>{words.short_day(receipt.date)}</div>
    <strong>{locale.money(receipt.amount, currency)}</strong>
    children()
  </li>
}
