// The organizer's forms for adding evenings and changing one.
import editing { Draft }
import time { Date }
import widgets/dialog
import widgets/toasts
import ../../src/planning
import ../../src/rows { Plan }
import ./layout { Field, only_record }
import ./words

// `latest` is the last evening's plan, if there is one, from which the new ones start.
pub view AddEveningsDialog(from: Date, until: Date, latest: Plan?, on.close) {
  var draft = Draft<Plan>.blank().preset((edit new) => if latest is some(plan) { new.set(plan) })

  fn add(first: Date, last: Date, plan: Plan) {
    added = await Server.planning.add(first, last, plan)
    toasts.show("Added {added.with_noun("evening", "evenings")}.", kind: :success)
    await on.close()
  }

  <dialog.Dialog aria-label="Add evenings" on.close={on.close()}>
    <form edits={edit @draft} key={only_record} on.submit={await add(form)}>
      <h2>"Add evenings"</h2>
      <div class="fields">
        <Field label="First evening" name="first" type="date" value={from} required/>
        <Field label="Last evening" name="last" type="date" value={until} required/>
      </div>
      <PlanFields plan={edit @draft}/>
      <p class="muted">"You can give each evening its own menu and times afterward."</p>
      <footer>
        <button class="primary">"Add to the calendar"</button>
        <button type="button" on.click={on.close()}>"Cancel"</button>
      </footer>
    </form>
  </dialog.Dialog>
}

pub view EditPlanDialog(date: Date, plan: Plan, on.close) {
  var draft = Draft.of(plan)

  <dialog.Dialog aria-label="Edit this evening" on.close={on.close()}>
    <form
      edits={edit @draft}
      key={date}
      on.submit={
        await Server.planning.change(date, form)
        on.close()
      }
    >
      <h2>{words.long_day(date)}</h2>
      <PlanFields plan={edit @draft}/>
      <footer>
        <button class="primary">"Save"</button>
        <button type="button" on.click={on.close()}>"Cancel"</button>
      </footer>
    </form>
  </dialog.Dialog>
}

view PlanFields(edit plan: Draft<Plan>) {
  <Field label="Menu" value={edit @plan.menu} placeholder="Dates, lentil soup and biryani"/>
  <div class="fields">
    <Field label="Price of a meal" inputmode="decimal" value={edit @plan.price} required/>
    <Field
      label="Most meals you can cook"
      inputmode="numeric"
      value={edit @plan.capacity}
      required
    />
  </div>
  <div class="fields">
    <Field label="Orders close at" type="time" value={edit @plan.closes} required/>
    <Field label="Pickup from" type="time" value={edit @plan.pickup} required/>
  </div>
}
