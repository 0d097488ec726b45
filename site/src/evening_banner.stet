// The dusk-colored banner that introduces an evening.
import icons { Icon }
import locale
import ../../src/evenings { Listing }
import ../../src/kitchen { Details }
import ./moon { Moon }
import ./words

pub view EveningBanner(evening: Listing, kitchen: Details, children: view()) {
  live plan = evening.plan

  <div class="banner dark">
    <div class="stack">
      <hgroup>
        <p class="eyebrow">
          if evening.is_today { "Tonight's iftar" } else { "Iftar" }
          if evening.day_of_ramadan is some(day) { " · {day} Ramadan" }
        </p>
        <h1>{words.long_day(evening.date)}</h1>
        if not @plan.menu.is_blank() { <p class="menu">{@plan.menu}</p> }
      </hgroup>
      <ul class="facts">
        <li>
          <Icon name={icons.clock}/>
          if evening.phase is :open {
            "Order by {locale.time(@plan.closes)}"
          } else {
            {words.phase_label(evening.phase)}
          }
        </li>
        <li><Icon name={icons.soup}/>"{locale.money(@plan.price, kitchen.currency)} a meal"</li>
        <li>
          <Icon name={icons.map_pin}/>
          "Pickup from {locale.time(@plan.pickup)}"
          if not kitchen.pickup_place.is_blank() { " · {kitchen.pickup_place}" }
        </li>
      </ul>
      children()
    </div>
    <Moon day={evening.day_of_ramadan}/>
  </div>
}
