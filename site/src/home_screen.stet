// The first screen, with the evenings that a family can order for.
import ../../src/account
import ../../src/kitchen
import ./layout { Shell }

view HomeScreen() at "/" in Shell {
  live me = await Server.account.me()
  live details = await Server.kitchen.details()

  <title>"Evenings"</title>
  <h1>"Evenings"</h1>
  <div class="empty">
    <p>"The kitchen isn't taking orders yet."</p>
    if @me.may_organize and @details is none {
      <a class="button primary" href="/kitchen/settings">"Set up the kitchen"</a>
    }
  </div>
}
