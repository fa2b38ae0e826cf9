// The screen for pickup days: find a customer, take their money, and hand over the bird.
import calls
import extra/data_table { column, DataTable }
import widgets/tabs
import widgets/toasts
import ../../share/wording
import ../../src/counter
import ../../src/orders
import ../../src/shown_orders { ShownOrder, Stage }
import ./layout { Shell, Stat }
import ./order_cells { customer_column, OrderCell }

view CounterScreen() at "/counter" in Shell {
  live book = await Server.orders.book()
  live ready = @book.filter(order => order.stage == :confirmed)
  live collected = @book.filter(order => order.stage == :collected)
  var shown = Stage.confirmed

  <title>"Counter"</title>
  <header><hgroup><h1>"Counter"</h1><p>"Search by name, phone or tag."</p></hgroup></header>
  <dl class="stats">
    <Stat label="Set aside" figure="{@ready.size}"/>
    <Stat label="Still to be paid" figure={total(@ready)}/>
    <Stat label="Gone home" figure="{@collected.size}"/>
    <Stat label="Taken so far" figure={total(@collected)}/>
  </dl>
  <tabs.Tabs
    id="stages"
    aria-label="Birds"
    items={[Stage.confirmed, Stage.collected]}
    selected={@shown}
    on.select={@shown = value}
  >
    view label(item) {
      if item == :confirmed { "To collect" } else { "Collected" }
    }
  </tabs.Tabs>
  <tabs.Panel id="stages">
    if @shown == :confirmed {
      <ReadyTable ready={@ready}/>
    } else {
      <CollectedTable collected={@collected}/>
    }
  </tabs.Panel>
}

fn total(sold: [ShownOrder]) -> Text {
  wording.money(sold.sum(order => order.ticket?.price else 0))
}

fn columns_with(time_column: data_table.Column) -> List<data_table.Column> {
  [
    customer_column("details"),
    column("ticket.tag", "Bird", cell_class: "card-top"),
    time_column,
    column("ticket.weight", "Weight", searchable: false),
    column("ticket.price", "Price", searchable: false),
    data_table.actions_column("Actions", width: 160),
  ]
}

view ReadyTable(ready: List<ShownOrder>) {
  live columns = columns_with(column("details.pickup_day", "Pickup", searchable: false))
  live table = data_table.table(
    ready,
    order => order.id,
    @columns,
    default_sort: "details.pickup_day,details.name",
  )

  <DataTable
    table={@table}
    label="Birds to collect"
    empty="No confirmed birds are waiting to be collected."
    cell={CounterCell}
  />
}

view CollectedTable(collected: List<ShownOrder>) {
  live columns = columns_with(column("ticket.collected_at", "When", searchable: false))
  live table =
    data_table.table(collected, order => order.id, @columns, default_sort: "-ticket.collected_at")

  <DataTable
    table={@table}
    label="Collected birds"
    empty="Nothing has been collected yet."
    cell={CounterCell}
  />
}

view CounterCell(order: ShownOrder, field: Text) {
  if field == "actions" {
    <CollectButton order={order}/>
  } else {
    <OrderCell order={order} field={field}/>
  }
}

view CollectButton(order: ShownOrder) {
  live decision = calls.deciding_on(order)
  live tag = order.ticket?.tag else ""

  fn collect() {
    notice = "{order.details.name} has collected {@tag}."
    await Server.counter.collect(@decision.seen)
    toasts.show(notice, kind: :success)
  }

  if order.stage == :collected {
    <button
      class="small ghost"
      aria-label="Undo {@tag}"
      on.click={await Server.counter.undo_collect(@decision.seen)}
    >
      "Undo"
    </button>
  } else {
    <button aria-label="Mark collected: {@tag}" on.click={await collect()}>"Mark collected"</button>
  }
}
