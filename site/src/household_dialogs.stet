// What the organizer can do to a household that has no account. Its note is never kept on the
// device, which may be shared.
import calls
import editing { Draft }
import text_search
import widgets/combobox { Option }
import widgets/dialog
import widgets/toasts
import ../../src/households { Details }
import ../../src/moving
import ../../src/people { Person }
import ./layout { Field, only_record }
import ./words

pub view AddHouseholdDialog(on.close) {
  var draft = Draft<Details>.blank()

  <dialog.Dialog aria-label="Add a household" on.close={on.close()}>
    <form
      data-never-store=""
      edits={edit @draft}
      key={only_record}
      on.submit={
        _ = await Server.households.add(form)
        await on.close()
      }
    >
      <h2>"Add a household"</h2>
      <p class="muted">
        "For one that phones or walks in. It has no account, so you order for it."
      </p>
      <DetailsFields details={edit @draft}/>
      <footer>
        <button class="primary">"Add"</button>
        <button type="button" on.click={on.close()}>"Cancel"</button>
      </footer>
    </form>
  </dialog.Dialog>
}

pub view EditHouseholdDialog(household: Person, on.close) {
  var draft = Draft.of(Details { name: household.name, note: household.note })

  <dialog.Dialog aria-label="Edit a household" on.close={on.close()}>
    <form
      data-never-store=""
      edits={edit @draft}
      key={household.id}
      on.submit={
        await Server.households.change(household.id, form)
        await on.close()
      }
    >
      <h2>"Edit {words.full_name(household)}"</h2>
      <DetailsFields details={edit @draft}/>
      <footer>
        <button class="primary">"Save"</button>
        <button type="button" on.click={on.close()}>"Cancel"</button>
      </footer>
    </form>
  </dialog.Dialog>
}

view DetailsFields(edit details: Draft<Details>) {
  <Field label="Name" value={edit @details.name} required autocomplete="off"/>
  <div>
    <label>"Contact note" <textarea rows="3" value={edit @details.note}></textarea></label>
    <small class="muted">
      "This is optional. Only organizers see it, but packers see the name."
    </small>
  </div>
}

pub view MoveHouseholdDialog(household: Person, everyone: List<Person>, on.close) {
  var search = ""
  live name = calls.deciding_on(household.name)
  live options = everyone
    .filter(person => person.email is not none and not person.is_disabled)
    .map(person => Option { value: person.id, label: words.full_name(person) })
    .filter(option => text_search.contains(option.label, @search.trim()))
    .sorted_by(option => option.label.lower_ascii())

  fn move_into(account: Text) {
    person = copy (everyone.first_where(it => it.id == account)
      else fail calls.not_found("That account isn't there any more."))
    question = "Move {words.full_name(household)} into {words.full_name(person)}?"
    detail =
      "This is permanent. Its orders and payments become the account's, and the account will see "
        + "what was covered. The old household and its note are removed."
    if await dialog.confirm(question, detail, accept: "Move them", is_destructive: true) {
      await Server.moving.into_account(household.id, @name.seen, account)
      toasts.show("Moved into {person.name}'s account.", kind: :success)
      await on.close()
    }
  }

  <dialog.Dialog aria-label="Move into an account" on.close={on.close()}>
    // allow(unchecked-edit): the field starts blank, and replaces nothing.
    <form data-never-store="" on.submit={await move_into(form)}>
      <h2>"Move {household.name} into an account"</h2>
      <div>
        <label>
          "Their account"
          <combobox.SearchableSelect
            name="account"
            options={@options}
            placeholder="Type part of its name or email"
            no_options="No account matches."
            required
            on.search={@search = value}
          />
        </label>
      </div>
      <footer>
        <button class="primary">"Continue"</button>
        <button type="button" on.click={on.close()}>"Cancel"</button>
      </footer>
    </form>
  </dialog.Dialog>
}
