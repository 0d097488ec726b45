// What the organizer can do to a household that has no account. Its note is never kept on the
// device, which may be shared.
import editing { Draft }
import widgets/dialog
import ../../src/households { Details }
import ../../src/people { Person }
import ./layout { Field }
import ./words

pub view AddHouseholdDialog(on.close) {
  var draft = Draft<Details>.blank()

  <dialog.Dialog aria-label="Add a household" on.close={on.close()}>
    <form
      data-never-store=""
      edits={edit @draft}
      key={1}
      on.submit={
        _ = await Server.households.add(form)
        await on.close()
      }
    >
      <h2>"Add a household"</h2>
      <p class="muted">"For one that phones or walks in. It has no account, so you order for it."</p>
      <DetailsFields details={edit @draft}/>
      <footer>
        <button class="primary">"Add"</button>
        <button type="button" on.click={on.close()}>"Cancel"</button>
      </footer>
    </form>
  </dialog.Dialog>
}

pub view EditHouseholdDialog(household: Person, on.close) {
  var draft = Draft.of(Details { name: household.name, note: household.note })

  <dialog.Dialog aria-label="Edit a household" on.close={on.close()}>
    <form
      data-never-store=""
      edits={edit @draft}
      key={household.id}
      on.submit={
        await Server.households.change(household.id, form)
        await on.close()
      }
    >
      <h2>"Edit {words.full_name(household)}"</h2>
      <DetailsFields details={edit @draft}/>
      <footer>
        <button class="primary">"Save"</button>
        <button type="button" on.click={on.close()}>"Cancel"</button>
      </footer>
    </form>
  </dialog.Dialog>
}

view DetailsFields(edit details: Draft<Details>) {
  <Field label="Name" value={edit @details.name} required autocomplete="off"/>
  <div>
    <label>"Contact note" <textarea rows="3" value={edit @details.note}></textarea></label>
    <small class="muted">"This is optional. Only organizers see it, but packers see the name."</small>
  </div>
}
