// The whole order book, where a butcher also takes orders by phone or at the counter.
import calls
import icons { Icon }
import extra/data_table { column, DataTable }
import widgets/dialog
import widgets/menus
import widgets/toasts
import ../../share/shop_details { Shop }
import ../../src/orders
import ../../src/shop
import ../../src/shown_orders { ShownOrder }
import ./layout { Shell }
import ./order_cells { customer_column, OrderCell }
import ./order_facts { current_first }
import ./order_forms { ask_to_cancel, NewOrderForm, OrderEditor }
import ./release_dialog { ReleaseDialog }

view OrdersScreen() at "/orders" in Shell {
  live book = await Server.orders.book()
  live shop = await Server.shop.details()
  var is_adding = false

  <title>"Orders"</title>
  <header>
    <hgroup>
      <h1>"Orders"</h1>
      <p>"The whole book, oldest first. Past sales and canceled orders come last."</p>
    </hgroup>
    if @shop is not none {
      <button class="primary" on.click={@is_adding = true}>"Take an order"</button>
    }
  </header>
  if @shop is some(shop) {
    <OrderTable book={@book} shop={shop}/>
    if @is_adding {
      <NewOrderDialog shop={shop} on.close={@is_adding = false}/>
    }
  } else {
    <p class="empty"><a href="/shop">"Set your price and pickup days to open the book."</a></p>
  }
}

view NewOrderDialog(shop: Shop, on.close) {
  <dialog.AlertDialog aria-label="New order" class="stack" on.close={on.close()}>
    <hgroup>
      <h2>"New order"</h2>
      <p>"They won't have an account, so call them with their tag and price."</p>
    </hgroup>
    <NewOrderForm
      shop={shop}
      on.reserve={
        _ = await Server.orders.write_in(value)
        toasts.show("{value.name} is in the book.", kind: :success)
        await on.close()
      }
    >
      <button type="button" on.click={on.close()}>"Close"</button>
    </NewOrderForm>
  </dialog.AlertDialog>
}

view OrderTable(book: List<ShownOrder>, shop: Shop) {
  live columns = [
    customer_column("details"),
    column("stage", "Status", filter: true, cell_class: "card-top"),
    column("details.range", "Asked for", has_data: false),
    column("details.pickup_day", "Pickup"),
    column("ticket.tag", "Bird"),
    column("ticket.weight", "Weight"),
    column("ticket.price", "Price"),
    data_table.actions_column("Actions"),
  ]
  live rows = current_first(book)
  live table = data_table.table(@rows, order => order.id, @columns)
  var releasing: ShownOrder? = none
  var editing_id: Text? = none

  <DataTable table={@table} label="Order book" empty="Nobody has ordered yet.">
    view cell(order, field) {
      if field == "actions" {
        <OrderMenu order={order} on.edit={@editing_id = order.id} on.release={@releasing = order}/>
      } else {
        <OrderCell order={order} field={field}/>
      }
    }
  </DataTable>
  if book.first_where(it => it.id == @editing_id) is some(order) {
    <OrderEditor key={order.id} order={order} shop={shop} on.close={@editing_id = none}/>
  }
  if @releasing is some(opened) {
    // The dialog follows the order only while it has that bird, so it can't release another.
    order = book.first_where(it => it.id == opened.id and it.ticket == opened.ticket) else opened
    <ReleaseDialog order={order} on.close={@releasing = none}/>
  }
}

view OrderMenu(order: ShownOrder, on.edit, on.release) {
  live decision = calls.deciding_on(order)

  action cancel() {
    skip if running

    if await ask_to_cancel(order) { await Server.orders.cancel(@decision.seen) }
  }

  if order.stage is :waiting | :confirmed {
    <menus.Menu class="ghost icon" aria-label="More for {order.details.name}">
      view label() { <Icon name={icons.ellipsis}/> }
      <menus.MenuItem on.click={on.edit()}>"Change"</menus.MenuItem>
      if order.stage == :waiting {
        <menus.MenuItem on.click={cancel()}>"Cancel order"</menus.MenuItem>
      } else {
        <menus.MenuItem on.click={on.release()}>"Release the bird"</menus.MenuItem>
      }
    </menus.Menu>
  }
}
