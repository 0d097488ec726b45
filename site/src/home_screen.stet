// The first screen, with the evenings that a family can order for.
import ../../src/account
import ../../src/evenings { Listing }
import ../../src/kitchen
import ./evening_banner { EveningBanner }
import ./layout { Shell }
import ./moon { Moon }
import ./words

// With this many meals left or fewer, an evening says how many.
const few_meals = 10

view HomeScreen() at "/" in Shell {
  live me = await Server.account.me()
  live details = await Server.kitchen.details()
  live upcoming = await Server.evenings.upcoming()
  live next = @upcoming.first_where(evening => evening.phase is not :called_off)

  <title>"Evenings"</title>
  if @next is some(next) and @details is some(details) {
    <EveningBanner evening={next} kitchen={details}></EveningBanner>
  } else {
    <h1>"Evenings"</h1>
    <div class="empty">
      <Moon day={2}/>
      <p>"The kitchen isn't taking orders yet."</p>
      if @me.may_organize and @details is none {
        <a class="button primary" href="/kitchen/settings">"Set up the kitchen"</a>
      } else if @me.may_organize {
        <a class="button primary" href="/kitchen/evenings">"Plan the evenings"</a>
      }
    </div>
  }
  if not @upcoming.is_empty() {
    <h2>"Choose an evening"</h2>
    <ul class="evenings">
      for evening in @upcoming { <EveningCard evening={evening}/> }
    </ul>
  }
}

view EveningCard(evening: Listing) {
  <li>
    <div class="card evening">
      <Moon day={evening.day_of_ramadan}/>
      <div>
        <strong>{words.short_day(evening.date)}</strong>
        if evening.day_of_ramadan is some(day) { <small>"{day} Ramadan"</small> }
      </div>
      <p class="dish">{evening.plan.menu}</p>
      <Standing evening={evening}/>
    </div>
  </li>
}

view Standing(evening: Listing) {
  if evening.phase is not :open {
    <span class="badge">{words.phase_label(evening.phase)}</span>
  } else if evening.meals_left == 0 {
    <span class="badge">"Full"</span>
  } else if evening.meals_left <= few_meals {
    <span class="badge warning">"{words.meals(evening.meals_left)} left"</span>
  } else {
    <span class="badge primary">"Order"</span>
  }
}
