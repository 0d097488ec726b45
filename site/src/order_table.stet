// The organizer's table of an evening's orders.
import calls
import time { Date }
import extra/data_table { column }
import ../../src/evenings { Listing }
import ../../src/office { OrderLine }
import ./lower_dialog { LowerDialog }
import ./order_taking_dialogs { ChangeTakenOrderDialog }
import ./words

pub view OrderTable(evening: Listing, lines: List<OrderLine>) {
  var changing: OrderLine? = none
  var lowering: OrderLine? = none
  live columns = [
    column("name", "Household", cell_class: "wrap"),
    column("meals", "Meals"),
    column("asked", "Asked"),
    column("covered", "Covered"),
    column("is_collected", "Collected", searchable: false),
    data_table.actions_column("Change", width: 170),
  ]
  live table = data_table.table(lines, line => copy line.household, @columns, default_sort: "name")

  <data_table.DataTable table={@table} label="Orders" empty="Nobody has ordered yet.">
    view cell(line, field) {
      match field {
        "name" if line.by_organizer => <div>
          {line.name} <small class="note">{words.mark}</small>
        </div>
        "asked" | "covered" if line.asked == 0 => <span class="muted">"–"</span>
        "is_collected" if line.is_collected => <span class="badge success">"Collected"</span>
        "is_collected" => <span class="muted">"–"</span>
        "actions" => {
          if evening.phase is :open {
            <button
              class="ghost small"
              aria-label="Change {line.name}'s order"
              on.click={@changing = line}
            >
              "Change"
            </button>
          }
          if line.covered < line.meals {
            <button
              class="ghost small"
              aria-label="Lower {line.name}'s order"
              on.click={@lowering = line}
            >
              "Lower"
            </button>
          }
        }
        else => "{@table.cell_text(line, field)}"
      }
    }
  </data_table.DataTable>
  if @changing is some(line) and find_order(lines, line) is not none {
    <ChangeTakenOrderDialog evening={evening} opened={line} on.close={@changing = none}/>
  }
  if @lowering is some(opened) and find_order(lines, opened) is some(line) {
    <LowerOrderDialog date={evening.date} line={line} on.close={@lowering = none}/>
  }
}

// The order as it is now, or none for good once it's gone, even if its household orders again.
fn find_order(lines: [OrderLine], opened: OrderLine) -> OrderLine? {
  lines.first_where(it => it.household == opened.household and it.placed_at == opened.placed_at)
}

view LowerOrderDialog(date: Date, line: OrderLine, on.close) {
  live decision = calls.deciding_on(line)

  <LowerDialog
    label="Lower an order"
    heading="Lower {line.name}'s order"
    on.submit={
      await Server.office.lower_order(date, @decision.seen, form)
      await on.close()
    }
    on.close={on.close()}
  >
    "It's for {words.meals(line.meals)}. Enter 0 to cancel it. "
    "Once orders have closed, you can't raise it again."
  </LowerDialog>
}
