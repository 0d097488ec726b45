// The first screen, with the evenings that a family can order for.
import ../../src/account
import ../../src/evenings { Listing }
import ../../src/kitchen
import ../../src/orders
import ./evening_banner { EveningBanner }
import ./layout { Shell }
import ./moon { Moon }
import ./words

// With this many meals left or fewer, an evening says how many.
const few_meals = 10

view HomeScreen() at "/" in Shell {
  live me = await Server.account.me()
  live details = await Server.kitchen.details()
  live upcoming = await Server.evenings.upcoming()
  live ordered = await Server.orders.meals_by_evening()
  live my_meals = Map.of(@ordered, it => copy it)
  live next = @upcoming.first_where(evening => evening.phase is not :called_off)

  <title>"Evenings"</title>
  if @next is some(next) and @details is some(details) {
    <EveningBanner evening={next} kitchen={details}>
      if @my_meals.get(next.date) is some(count) {
        <p>
          <a class="button primary" href="/evenings/{next.date}">
            "See your order of {words.meals(count)}"
          </a>
        </p>
      } else if next.phase is :open and next.meals_left > 0 {
        <p><a class="button primary" href="/evenings/{next.date}">"Order for this evening"</a></p>
      }
    </EveningBanner>
  } else {
    <h1>"Evenings"</h1>
    <div class="empty">
      <Moon day={2}/>
      <p>"The kitchen isn't taking orders yet."</p>
      if @me.may_organize and @details is none {
        <a class="button primary" href="/kitchen/settings">"Set up the kitchen"</a>
      } else if @me.may_organize {
        <a class="button primary" href="/kitchen/evenings">"Plan the evenings"</a>
      }
    </div>
  }
  if not @upcoming.is_empty() {
    <h2>"Choose an evening"</h2>
    <ul class="evenings">
      for evening in @upcoming {
        <EveningCard evening={evening} my_meals={@my_meals.get(evening.date) else 0}/>
      }
    </ul>
  }
}

view EveningCard(evening: Listing, my_meals: Int) {
  <li>
    <a class="card evening" class.ordered={my_meals > 0} href="/evenings/{evening.date}">
      <Moon day={evening.day_of_ramadan}/>
      <div>
        <strong>{words.short_day(evening.date)}</strong>
        if evening.day_of_ramadan is some(day) { <small>"{day} Ramadan"</small> }
      </div>
      <p class="dish">{evening.plan.menu}</p>
      <Standing evening={evening} my_meals={my_meals}/>
    </a>
  </li>
}

view Standing(evening: Listing, my_meals: Int) {
  if my_meals > 0 and evening.phase is not :called_off {
    <span class="badge success">"{words.meals(my_meals)} ordered"</span>
  } else if evening.phase is not :open {
    <span class="badge">{words.phase_label(evening.phase)}</span>
  } else if evening.meals_left == 0 {
    <span class="badge">"Full"</span>
  } else if evening.meals_left <= few_meals {
    <span class="badge warning">"{words.meals(evening.meals_left)} left"</span>
  } else {
    <span class="badge primary">"Order"</span>
  }
}
