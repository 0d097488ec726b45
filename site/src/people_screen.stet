// The organizer's table of households, with and without accounts. For anyone else the query is
// refused, and they get the error page.
import icons { Icon }
import extra/data_table { column }
import widgets/dialog
import widgets/menus
import widgets/toasts
import ../../src/households
import ../../src/people { Person }
import ../../src/roles { Role }
import ./household_dialogs { AddHouseholdDialog, EditHouseholdDialog, MoveHouseholdDialog }
import ./layout { Field, Office }
import ./words

table role_label(role: Role) -> Str {
  :family    => "Family"
  :packer    => "Packer"
  :organizer => "Organizer"
}

view PeopleScreen() at "/kitchen/people" in Office {
  live everyone = await Server.people.list()
  var is_inviting = false
  var is_adding = false
  var editing: Text? = none
  var moving: Text? = none
  live columns = [
    column("name", "Name", cell_class: "wrap"),
    column("email", "Contact", cell_class: "wrap", also_shows: ["note"]),
    column("role", "Role", filter: true),
    data_table.actions_column("Change"),
  ]
  live table = data_table.table(@everyone, person => copy person.id, @columns, default_sort: "name")

  <title>"People"</title>
  <header>
    <hgroup>
      <h1>"People"</h1>
      <p>
        "Packers see names and meal counts. Organizers see everything, including who was covered."
      </p>
    </hgroup>
    <button on.click={@is_adding = true}>"Add a household"</button>
    <button class="primary" on.click={@is_inviting = true}>
      <Icon name={icons.plus}/>"Invite someone"
    </button>
  </header>
  <data_table.DataTable table={@table} label="People">
    view cell(person, field) {
      match field {
        "email" if person.email is none => <div>
          "(no account)"
          if not person.note.is_blank() { <small class="note">{person.note}</small> }
        </div>
        "role" => {
          if person.role is some(role) {
            {role_label(role)}
          } else {
            <span class="muted">"–"</span>
          }
          if person.is_invited { " " <span class="badge">"Invited"</span> }
          if person.is_disabled { " " <span class="badge danger">"Disabled"</span> }
        }
        "actions" => if person.may_change {
          <PersonMenu person={person} on.edit={@editing = person.id} on.move={@moving = person.id}/>
        }
        else => "{@table.cell_text(person, field)}"
      }
    }
  </data_table.DataTable>
  if @is_inviting { <InviteDialog on.close={@is_inviting = false}/> }
  if @is_adding { <AddHouseholdDialog on.close={@is_adding = false}/> }
  if @everyone.first_where(person => person.id == @editing) is some(household) {
    <EditHouseholdDialog household={household} on.close={@editing = none}/>
  }
  if @everyone.first_where(person => person.id == @moving) is some(household) {
    <MoveHouseholdDialog household={household} everyone={@everyone} on.close={@moving = none}/>
  }
}

view PersonMenu(person: Person, on.edit, on.move) {
  fn give_role(role: Role) {
    if role is :organizer {
      detail = "They'll see who has asked and who was covered, and can demote or disable you."
      if not await dialog.confirm("Make {person.name} an organizer?", detail, accept: "Yes") {
        return
      }
    }

    await Server.people.set_role(person.id, role)
  }

  fn disable() {
    detail =
      "This cancels their orders and requests for evenings whose orders haven't closed, and for "
        + "called-off evenings that can still be brought back. Enabling them won't restore those. "
        + "Their other orders, gifts and payments stay."
    question = "Disable {words.full_name(person)}?"
    if await dialog.confirm(question, detail, accept: "Disable them", is_destructive: true) {
      await Server.people.set_disabled(person.id, true)
    }
  }

  fn remove() {
    (question, detail) = ("Remove {words.full_name(person)}?", "Their note is removed too.")
    if await dialog.confirm(question, detail, accept: "Remove them", is_destructive: true) {
      await Server.households.remove(person.id)
    }
  }

  <menus.Menu aria-label="Change {person.email else person.name}" class="ghost icon">
    view label() { <Icon name={icons.ellipsis}/> }
    if person.email is none {
      <menus.MenuItem on.click={on.edit()}>"Edit"</menus.MenuItem>
      <menus.MenuItem on.click={on.move()}>"Move into an account"</menus.MenuItem>
      <menus.MenuItem on.click={await remove()}>"Remove"</menus.MenuItem>
    } else {
      for role in Role.all if role != person.role {
        <menus.MenuItem on.click={await give_role(role)}>"Make {role.name}"</menus.MenuItem>
      }
    }
    if person.is_disabled {
      <menus.MenuItem on.click={await Server.people.set_disabled(person.id, false)}>
        "Enable"
      </menus.MenuItem>
    } else {
      <menus.MenuItem on.click={await disable()}>"Disable"</menus.MenuItem>
    }
    if person.is_invited {
      <menus.MenuItem on.click={await Server.people.withdraw(person.id)}>
        "Withdraw the invitation"
      </menus.MenuItem>
    }
  </menus.Menu>
}

view InviteDialog(on.close) {
  <dialog.Dialog aria-label="Invite someone" on.close={on.close()}>
    <form
      on.submit={
        await Server.people.invite(form)
        toasts.show("The invitation is on its way.", kind: :success)
        on.close()
      }
    >
      <h2>"Invite someone"</h2>
      <Field label="Their name" name="name" required autocomplete="off"/>
      <Field label="Their email" name="email" type="email" required autocomplete="off"/>
      <label>
        "Their role"
        <select name="role">
          for role in Role.all { <option value={role}>{role_label(role)}</option> }
        </select>
      </label>
      <footer>
        <button class="primary">"Invite"</button>
        <button type="button" on.click={on.close()}>"Cancel"</button>
      </footer>
    </form>
  </dialog.Dialog>
}
