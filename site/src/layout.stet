// The frames that go around the screens.
import avatar { Avatar }
import icons { Icon }
import router
import widgets/dialog
import widgets/menus
import widgets/tabs
import widgets/toasts
import ../../src/account
import ../../src/kitchen
import ./sign_in { SignInAgain }

pub const app_name = "An Extra Iftar Meal"

// Goes around every screen.
pub view Layout(children: view()) {
  <title>{app_name}</title>
  if Server.session_ended { <SignInAgain/> }

  // An invisible screen keeps its typing and its scroll position.
  <div class.signed-out={Server.session_ended}>children()</div>
  <dialog.ConfirmDialog/>
  <toasts.ToastList/>

  // The last title wins, and the screen's may be private.
  if Server.session_ended { <title>"Sign in again"</title> }
}

// Goes around the screens that need no account.
pub view Doorway(children: view()) in Layout { <main class="flow narrow">children()</main> }

// Goes around the screens that need an account.
pub view Shell(children: view()) in Layout {
  live me = await Server.account.me()
  live details = await Server.kitchen.details()

  task live { await Server.follow_changes() }

  <div class="shell">
    <header>
      <a class="brand" href="/">
        <Icon name={icons.moon_star}/><span>{@details?.name else app_name}</span>
      </a>
      <nav aria-label="Main">
        <NavLink to="/" sections={["", "evenings"]} icon={icons.calendar_days} label="Evenings"/>
        <NavLink to="/gifts" sections={["gifts"]} icon={icons.hand_heart} label="Gifts"/>
        <NavLink to="/bill" sections={["bill"]} icon={icons.receipt_text} label="Bill"/>
        if @me.may_pack {
          <NavLink to="/packing" sections={["packing"]} icon={icons.package} label="Packing"/>
        }
        if @me.may_organize {
          <NavLink
            to="/kitchen/evenings"
            sections={["kitchen"]}
            icon={icons.cooking_pot}
            label="Kitchen"
          />
        }
      </nav>
      <menus.Menu aria-label="Your account" class="ghost">
        view label() {
          <Avatar name={@me.name}/><span class="own-name wide-only">{@me.name}</span>
        }
        <menus.MenuLink href="/account">"Account"</menus.MenuLink>
        <menus.MenuItem on.click={Server.sign_out("/")}>"Sign out"</menus.MenuItem>
      </menus.Menu>
    </header>
    <main class="flow">children()</main>
  </div>
}

// `sections` has the first segment of each address that the link stands for.
view NavLink(to: Href, sections: List<Text>, icon: icons.Drawing, label: Str) {
  live is_current = sections.has(router.segments().first() else "")

  <a href={to} aria-current={if @is_current { "page" }}>
    <Icon name={icon}/>{label}
  </a>
}

table Desk | label: Str {
  evenings | "Evenings"
  gifts    | "Gift book"
  bills    | "Bills"
  people   | "People"
  settings | "Settings"
}

// Goes around the organizer's screens.
pub view Office(children: view()) in Shell {
  live desk = Desk.from_name(router.segments().get(1) else "") else :evenings

  <tabs.Tabs
    id="office"
    aria-label="Kitchen"
    items={Desk.all}
    selected={@desk}
    on.select={router.push("/kitchen/{value.name}")}
  >
    view label(tab) { {tab.label} }
  </tabs.Tabs>
  <tabs.Panel id="office" class="stack office">children()</tabs.Panel>
}

pub view BackLink(to: Href, label: Str) {
  <a class="back" href={to}><Icon name={icons.chevron_left}/>{label}</a>
}

// A form that edits a draft has to have a key, and starts afresh whenever that changes. This is the
// key for one that never moves on to another record.
pub const only_record = 1

// An input and its label. If what's typed is refused, Stet puts the reason after the label, inside
// the div.
pub view Field(label: Str, ...input) {<div><label>{label} <input .../></label></div>}
