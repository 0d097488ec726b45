// The organizer's table of all the evenings.
import fields
import icons { Icon }
import time { Date }
import extra/data_table { column }
import ../../src/calendar { Phase }
import ../../src/kitchen
import ../../src/office { Summary }
import ./layout { Office }
import ./plan_dialogs { AddEveningsDialog }
import ./words

data Line {
  date: Date,
  menu: Text,
  phase: Phase,
  ordered: Int,
  capacity: Int,
  asked: Int,
  covered: Int,
}

Line is fields.Fields

fn line_of(evening: Summary) -> Line {
  Summary { listing, ordered, asked, covered } = evening
  Line {
    date: listing.date,
    menu: listing.plan.menu,
    phase: listing.phase,
    ordered,
    capacity: listing.plan.capacity,
    asked,
    covered,
  }
}

view ScheduleScreen() at "/kitchen/evenings" in Office {
  live schedule = await Server.office.schedule()
  var is_adding = false
  var shows_past = false
  live lines =
    @schedule.evenings.map(line_of).filter(line => @shows_past or line.date >= @schedule.today)
  live columns = [
    column("date", "Evening"),
    column("menu", "Menu", cell_class: "wrap"),
    column("phase", "Status"),
    column("ordered", "Meals ordered"),
    column("asked", "Asked"),
    column("covered", "Covered"),
  ]
  live table = data_table.table(@lines, line => "{line.date}", @columns, default_sort: "date")

  <title>"The kitchen's evenings"</title>
  <header>
    <h1>"The kitchen's evenings"</h1>
    <label>
      <input type="checkbox" role="switch" checked={edit @shows_past}/>"Show past evenings"
    </label>
    <button class="primary" on.click={@is_adding = true}>
      <Icon name={icons.plus}/>"Add evenings"
    </button>
  </header>
  <data_table.Table table={@table} label="Evenings" empty="No evenings are planned.">
    view cell(line, field) {
      match field {
        "date" => <a class="row-link" href="/kitchen/evenings/{line.date}">
          {words.short_day(line.date)}
        </a>
        "phase" => <span class="status" class.success={line.phase is :open}>
          {words.phase_label(line.phase)}
        </span>
        "ordered" => "{line.ordered} of {line.capacity}"
        else => "{@table.cell_text(line, field)}"
      }
    }
  </data_table.Table>
  if @table.page_count > 1 { <data_table.Footer table={@table}/> }
  if @is_adding {
    <AddEveningsDialog
      from={@schedule.suggested.0}
      until={@schedule.suggested.1}
      latest={@schedule.evenings.last()?.listing.plan}
      on.close={@is_adding = false}
    />
  }
}
