// The organizer's table of an evening's orders.
import calls
import time { Date }
import extra/data_table { column }
import widgets/dialog
import ../../src/office { OrderLine }
import ./layout { Field }
import ./words

pub view OrderTable(date: Date, lines: List<OrderLine>) {
  var lowering: Text? = none
  live columns = [
    column("name", "Household", cell_class: "wrap"),
    column("meals", "Meals"),
    column("asked", "Asked"),
    column("covered", "Covered"),
    column("is_collected", "Collected", searchable: false),
    data_table.actions_column("Lower", width: 90),
  ]
  live table = data_table.table(lines, line => copy line.household, @columns, default_sort: "name")

  <data_table.DataTable table={@table} label="Orders" empty="Nobody has ordered yet.">
    view cell(line, field) {
      match field {
        "name" if line.by_organizer =>
          <div>{line.name} <small class="note">{words.mark}</small></div>
        "asked" | "covered" if line.asked == 0 => <span class="muted">"–"</span>
        "is_collected" if line.is_collected => <span class="badge success">"Collected"</span>
        "is_collected" => <span class="muted">"–"</span>
        "actions" => if line.covered < line.meals {
          <button
            class="ghost small"
            aria-label="Lower {line.name}'s order"
            on.click={@lowering = line.household}
          >
            "Lower"
          </button>
        }
        else => "{@table.cell_text(line, field)}"
      }
    }
  </data_table.DataTable>
  if lines.first_where(line => line.household == @lowering) is some(line) {
    <LowerDialog date={date} line={line} on.close={@lowering = none}/>
  }
}

view LowerDialog(date: Date, line: OrderLine, on.close) {
  live decision = calls.deciding_on(line)

  <dialog.Dialog aria-label="Lower an order" on.close={on.close()}>
    <form
      on.submit={
        await Server.office.lower_order(date, @decision.seen, form)
        await on.close()
      }
    >
      <h2>"Lower {line.name}'s order"</h2>
      <p class="muted">
        "It's for {words.meals(line.meals)}. Enter 0 to cancel it. "
        "Once orders have closed, you can't raise it again."
      </p>
      <Field label="Meals to keep" name="meals" inputmode="numeric" required autofocus/>
      <footer>
        <button class="primary">"Lower it"</button>
        <button type="button" on.click={on.close()}>"Cancel"</button>
      </footer>
    </form>
  </dialog.Dialog>
}
