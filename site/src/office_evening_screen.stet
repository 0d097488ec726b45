// One evening, as the organizer sees it.
import locale
import router
import time { Date }
import widgets/dialog
import ../../src/calling_off { Reversal }
import ../../src/kitchen
import ../../src/office { Report }
import ../../src/planning
import ./layout { BackLink, Office }
import ./order_table { OrderTable }
import ./order_taking_dialogs { LateOrderDialog, TakeOrderDialog }
import ./plan_dialogs { EditPlanDialog }
import ./words

view OfficeEveningScreen(date: Date) at "/kitchen/evenings/{date}" in Office {
  live report = await Server.office.report(date)
  live details = await Server.kitchen.details()
  live listing = @report.summary.listing
  live plan = @listing.plan
  var is_editing = false
  var is_taking_order = false
  var is_taking_late_order = false

  fn close_orders() {
    detail =
      "Gifts will be shared out straight away, and families can't change their orders after that."
    if await dialog.confirm(
      "Close orders for {words.long_day(date)}?",
      detail,
      accept: "Close them",
    ) {
      await Server.planning.close(date)
    }
  }

  fn call_off() {
    reversal = copy @report.reversal
    if await dialog.confirm(
      "Call off {words.long_day(date)}?",
      what_calling_off_does(reversal, words.currency(@details)),
      accept: "Call it off",
      is_destructive: true,
    ) {
      is_removed = @report.lines.is_empty()
      await Server.calling_off.call_off(date, reversal)
      if is_removed { router.replace("/kitchen/evenings") }
    }
  }

  fn bring_back() {
    detail = "Its orders will stand and be billed. Families aren't emailed, so do tell them."
    if await dialog.confirm(
      "Bring back {words.long_day(date)}?",
      detail,
      accept: "Yes, bring it back",
    ) {
      await Server.calling_off.bring_back(date)
    }
  }

  <title>{words.long_day(date)}</title>
  <BackLink to="/kitchen/evenings" label="All evenings"/>
  <header>
    <hgroup>
      <h1>{words.long_day(date)}</h1>
      <p>
        {words.phase_label(@listing.phase)}
        if @listing.phase is :open { " until {locale.time(@plan.closes)}" }
        if not @plan.menu.is_blank() { " · {@plan.menu}" }
      </p>
    </hgroup>
    <a class="button ghost" href="/packing?evening={date}">"Packing list"</a>
    if @listing.may_come_back {
      <button on.click={await bring_back()}>"Bring it back"</button>
    } else if @listing.phase is not :called_off {
      <button class="ghost" on.click={await call_off()}>"Call off"</button>
    }
    <button on.click={@is_editing = true}>"Edit"</button>
    if @report.may_close {
      <button on.click={await close_orders()}>"Close orders now"</button>
    }
    if @listing.phase is :open {
      <button class="primary" on.click={@is_taking_order = true}>"Take an order"</button>
    } else if @listing.phase is :closed {
      <button class="primary" on.click={@is_taking_late_order = true}>"Take a late order"</button>
    }
  </header>
  <Figures report={@report}/>
  <OrderTable key={date} evening={@listing} lines={@report.lines}/>
  if not @report.gifts_used.is_empty() {
    <h2>"Gifts used this evening"</h2>
    <ul class="list used">
      for gift in @report.gifts_used {
        <li><div>{gift.giver}</div><span>{words.meals(gift.meals)}</span></li>
      }
    </ul>
  }
  if @is_taking_order {
    <TakeOrderDialog
      key={date}
      evening={@listing}
      currency={words.currency(@details)}
      on.close={@is_taking_order = false}
    />
  }
  if @is_taking_late_order {
    <LateOrderDialog
      key={date}
      evening={@listing}
      currency={words.currency(@details)}
      on.close={@is_taking_late_order = false}
    />
  }
  if @is_editing {
    <EditPlanDialog date={date} plan={@plan} on.close={@is_editing = false}/>
  }
}

fn what_calling_off_does(reversal: Reversal?, currency: Str) -> Text {
  if reversal is some(undone) {
    "This can't be undone. It clears {locale.money(undone.cleared, currency)} from the bills, and "
      + "{undone.gift_meals.with_noun("gift meal", "gift meals")} will be used again. "
      + "Families aren't emailed, so do tell them."
  } else {
    "Nobody is charged, and its gifts will wait. Families aren't emailed, so do tell them. "
      + "It can't be brought back after its midnight."
  }
}

view Figures(report: Report) {
  live summary = report.summary
  live shortfall = @summary.asked - @summary.covered - report.gifts_waiting

  <dl class="stats">
    <div>
      <dt>"Meals ordered"</dt><dd>"{@summary.ordered} of {@summary.listing.plan.capacity}"</dd>
    </div>
    <div><dt>"Asked to be covered"</dt><dd>"{@summary.asked}"</dd></div>
    <div><dt>"Covered"</dt><dd>"{@summary.covered}"</dd></div>
    <div><dt>"Gift meals waiting"</dt><dd>"{report.gifts_waiting}"</dd></div>
  </dl>
  if @shortfall > 0 and @summary.listing.phase is :open | :closed {
    <p class="alert warning">
      <span>
        "Gifts are {words.meals(@shortfall)} short. Any that you "
        <a href="/kitchen/gifts">"confirm or record"</a>
        " by this evening's midnight will still count."
      </span>
    </p>
  }
}
