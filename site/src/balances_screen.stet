// The organizer's table of what each household owes.
import locale
import extra/data_table { column }
import ../../src/kitchen
import ../../src/ledger
import ./layout { Office }
import ./words

view BalancesScreen() at "/kitchen/bills" in Office {
  live balances = await Server.ledger.balances()
  live details = await Server.kitchen.details()
  live currency = words.currency(@details)
  live owing = @balances.filter(line => line.owed > 0)
  live columns = [
    column("name", "Household", cell_class: "wrap"),
    column("meals", "Meals"),
    column("covered", "Covered"),
    column("paid", "Paid"),
    column("owed", "Left to pay"),
  ]
  live table =
    data_table.table(@balances, line => copy line.household, @columns, default_sort: "name")

  <title>"Bills"</title>
  <header><h1>"Bills"</h1></header>
  <dl class="stats">
    <div>
      <dt>"Left to pay"</dt><dd>{locale.money(@owing.sum(line => line.owed), @currency)}</dd>
    </div>
    <div><dt>"Households that owe"</dt><dd>"{@owing.size}"</dd></div>
    <div><dt>"Paid"</dt><dd>{locale.money(@balances.sum(line => line.paid), @currency)}</dd></div>
  </dl>
  <data_table.DataTable table={@table} label="Households" empty="Nobody has ordered yet.">
    view cell(line, field) {
      match field {
        "name" => <a class="row-link" href="/kitchen/bills/{line.household}">{line.name}</a>
        "paid" => "{locale.money(line.paid, @currency)}"
        "owed" if line.owed < 0 => "{locale.money(line.owed.abs(), @currency)} in credit"
        "owed" => "{locale.money(line.owed, @currency)}"
        else => "{@table.cell_text(line, field)}"
      }
    }
  </data_table.DataTable>
}
