// The packers' list for an evening.
import calls { Seen }
import icons { Icon }
import time { Date }
import extra/data_table { column, Query }
import ../../src/account
import ../../src/packing { Bag, PackingList }
import ./counts_shown { counts_shown }
import ./layout { Shell }
import ./words

view PackingScreen(evening: Date? = none) at "/packing" in Shell {
  live me = await Server.account.me()
  live found = await Server.packing.list(evening)

  <title>"Packing"</title>
  if @found is some(list) {
    <header>
      <hgroup><h1>"Packing"</h1><p>{words.long_day(list.date)}</p></hgroup>
      <nav class="row" aria-label="Other evenings">
        if list.earlier is some(date) {
          <a class="button ghost" href="/packing?evening={date}">
            <Icon name={icons.chevron_left}/>{words.short_day(date)}
          </a>
        }
        if list.later is some(date) {
          <a class="button ghost" href="/packing?evening={date}">
            {words.short_day(date)}<Icon name={icons.chevron_right}/>
          </a>
        }
      </nav>
    </header>
    if list.phase is :called_off {
      <p class="empty">"This evening has been called off, so there's nothing to pack."</p>
    } else {
      <Progress list={list}/>
      <Bags list={list} packer={@me.id} key={list.date}/>
    }
  } else {
    <h1>"Packing"</h1>
    <p class="empty">"There are no evenings to pack for."</p>
  }
}

view Progress(list: PackingList) {
  live bags = list.bags

  <dl class="stats three">
    <div><dt>"Meals"</dt><dd>"{@bags.sum(bag => bag.meals)}"</dd></div>
    <div><dt>"Bags packed"</dt><dd>"{@bags.count(bag => bag.is_packed)} of {@bags.size}"</dd></div>
    <div><dt>"Collected"</dt><dd>"{@bags.count(bag => bag.is_collected)} of {@bags.size}"</dd></div>
  </dl>
  if list.phase is :open {
    <p class="alert warning">
      "Orders are still open, so this list may change. You can tick bags off once they close."
    </p>
  }
}

view Bags(list: PackingList, packer: Text) {
  // The page is long enough for a whole evening, so that it can be printed.
  var query = Query { page_size: 10_000 }
  live columns = [
    column("name", "Name", cell_class: "wrap"),
    column("meals", "Meals", searchable: false),
    column("is_packed", "Packed", searchable: false),
    column("is_collected", "Collected", searchable: false),
  ]
  live table = data_table.table(
    list.bags,
    bag => copy bag.household,
    @columns,
    @query,
    default_sort: "name",
    on.query: @query = value,
  )
  live on_screen = @table.page.map(row => copy row.record)
  live shown = counts_shown(packer, list.date, @on_screen, list.phase is :open)

  // The server refuses a tick for any count but the order's.
  action set_packed(bag: Bag, is_packed: Bool) {
    overlap if running

    // allow(unchecked-edit): `shown` keeps what the packer saw, through any refresh.
    meals = Seen.of(if is_packed { @shown.highest(bag) } else { bag.meals })
    await Server.packing.set_packed((list.date, bag.household), meals, is_packed) catch error {
      if is_packed and error.code == "changed_elsewhere" {
        // The screen may not have heard of the new count yet.
        latest = await Server.packing.list(list.date)
        if latest?.bags.first_where(it => it.household == bag.household) is some(lowered) {
          @shown.start_again(lowered)
        }
      }

      fail error
    }
  }

  <div class="stack bags">
    <data_table.Search table={@table}/>
    <data_table.Table table={@table} label="Bags" empty="Nobody has ordered yet." cards={false}>
      view cell(bag, field) {
        match field {
          "name" => "{words.breakable(bag.name)}"
          "meals" => <strong>"{bag.meals}"</strong>
          "is_packed" => <PackedBox
            date={list.date}
            bag={bag}
            is_locked={list.phase is :open}
            on.tick={set_packed(bag, value)}
          />
          else => <CollectedBox date={list.date} bag={bag} is_locked={list.phase is :open}/>
        }
      }
    </data_table.Table>
  </div>
}

// A tick shows at once, and goes back if it can't be saved.
view PackedBox(date: Date, bag: Bag, is_locked: Bool, on.tick: Bool) {
  live order = (date, copy bag.household)

  <input
    type="checkbox"
    aria-label="Packed: {bag.name}"
    disabled={is_locked}
    checked={Server.packing.set_packed.pending_for(@order)?.is_packed else bag.is_packed}
    on.change={on.tick(checked)}
  />
}

view CollectedBox(date: Date, bag: Bag, is_locked: Bool) {
  live order = (date, copy bag.household)

  <input
    type="checkbox"
    aria-label="Collected: {bag.name}"
    disabled={is_locked}
    checked={Server.packing.set_collected.pending_for(@order)?.is_collected else bag.is_collected}
    on.change={Server.packing.set_collected(@order, checked)}
  />
}
