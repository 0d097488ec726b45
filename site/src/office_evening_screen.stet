// One evening, as the organizer sees it.
import locale
import time { Date }
import ../../src/office
import ./layout { Office }
import ./plan_dialogs { EditPlanDialog }
import ./words

view OfficeEveningScreen(date: Date) at "/kitchen/evenings/{date}" in Office {
  live evening = await Server.office.one_evening(date)
  live listing = @evening.listing
  live plan = @listing.plan
  var is_editing = false

  <title>{words.long_day(date)}</title>
  <header>
    <hgroup>
      <h1>{words.long_day(date)}</h1>
      <p>
        {words.phase_label(@listing.phase)}
        if @listing.phase is :open { " until {locale.time(@plan.closes)}" }
        if not @plan.menu.is_blank() { " · {@plan.menu}" }
      </p>
    </hgroup>
    <button on.click={@is_editing = true}>"Edit"</button>
  </header>
  <dl class="stats">
    <div><dt>"Meals ordered"</dt><dd>"{@evening.ordered} of {@plan.capacity}"</dd></div>
  </dl>
  if @is_editing {
    <EditPlanDialog date={date} plan={@plan} on.close={@is_editing = false}/>
  }
}
