// The page. Each screen is a view with an address, in one of the files that's imported here.
import calls { CallError }
import site
import ./layout { Layout }
import ./account_screen
import ./balances_screen
import ./bill_screens
import ./gift_book_screen
import ./gifts_screen
import ./home_screen
import ./office_evening_screen
import ./order_screen
import ./packing_screen
import ./people_screen
import ./reset_screens
import ./schedule_screen
import ./settings_screen
import ./welcome { Welcome }

// The page's settings, which an ordinary app leaves as they are.
const config = site.Config {}

// This takes a screen's place if there's no such address, or if a query that the screen awaits is
// refused.
view ErrorPage(error: CallError) at else in Layout {
  // If a session has just ended, the layout is already offering a sign-in.
  if error.kind is :signed_out and not Server.session_ended {
    <Welcome/>
  } else {
    <main class="flow narrow">
      <h1>{error.message}</h1>
      <a href="/">"Go to the evenings"</a>
    </main>
  }
}
