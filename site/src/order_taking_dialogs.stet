// The organizer's forms for another household's order. Like a family's, they aren't kept on the
// device.
import calls { Seen }
import editing { Draft }
import text_search
import widgets/combobox { Option }
import widgets/dialog
import widgets/toasts
import ../../src/evenings { Listing }
import ../../src/office { OrderLine }
import ../../src/order_taking
import ../../src/orders { Choice }
import ./order_forms { ChoiceFields }
import ./words

data NewOrder { household: Text?, choice: Choice }

pub view TakeOrderDialog(evening: Listing, on.close) {
  var draft = Draft<NewOrder>.blank().preset((edit new) => new.choice.set(Choice { meals: 1 }))
  var search = ""
  live households = Server.order_taking.households()
  live matches = @households.map(all => {
    all.filter(it => text_search.contains(it.name, @search.trim()))
      .sorted_by(it => it.name.lower_ascii())
      .map(it => Option { value: it.id, label: it.name })
  })

  live price = calls.deciding_on(evening.plan.price)
  live may_ask = evening.plan.price > 0

  task clear_hidden_count {
    restart on @may_ask

    if not @may_ask { @draft.choice.asked.set(0) }
  }

  fn place(order: NewOrder) {
    household = order.household else fail calls.invalid("Choose a household.", field: "household")
    await Server.order_taking.place(household, evening.date, @price.seen, order.choice)
    toasts.show("The order is placed.", kind: :success)
    await on.close()
  }

  <dialog.Dialog aria-label="Take an order" on.close={on.close()}>
    <form data-never-store="" edits={edit @draft} key={evening.date} on.submit={await place(form)}>
      <h2>"Take an order for {words.long_day(evening.date)}"</h2>
      <div>
        <label>
          "Household"
          <combobox.SelectField
            value={edit @draft.household}
            options={@matches}
            placeholder="Type part of its name"
            no_options="Nobody has that name. You can add a household under People."
            required
            on.search={@search = value}
          />
        </label>
      </div>
      <ChoiceFields choice={edit @draft.choice} may_ask={@may_ask} is_own={false}/>
      <footer>
        <button class="primary">"Place order"</button>
        <button type="button" on.click={on.close()}>"Cancel"</button>
      </footer>
    </form>
  </dialog.Dialog>
}

// `opened` is the order as it was when the form was opened. It doesn't follow the server, so after
// anyone else's change the form is refused until it's opened again.
pub view ChangeTakenOrderDialog(evening: Listing, opened: OrderLine, on.close) {
  var draft = Draft.of(Choice { meals: opened.meals, asked: opened.asked })

  fn save(choice: Choice) {
    await Server.order_taking.change(evening.date, Seen.of(opened), choice)
    await on.close()
  }

  fn cancel() {
    question = "Cancel {opened.name}'s order?"
    if await dialog.confirm(
      question,
      accept: "Yes, cancel it",
      decline: "Keep it",
      is_destructive: true,
    ) {
      await Server.order_taking.cancel(evening.date, Seen.of(opened))
      await on.close()
    }
  }

  <dialog.Dialog aria-label="Change an order" on.close={on.close()}>
    <form data-never-store="" edits={edit @draft} key={opened.household} on.submit={await save(form)}>
      <h2>"Change {opened.name}'s order"</h2>
      <ChoiceFields choice={edit @draft} may_ask={evening.plan.price > 0} is_own={false}/>
      <footer>
        <button class="primary">"Save changes"</button>
        <button type="button" on.click={on.close()}>"Leave it as it was"</button>
        <button type="button" class="ghost" on.click={await cancel()}>"Cancel order"</button>
      </footer>
    </form>
  </dialog.Dialog>
}
