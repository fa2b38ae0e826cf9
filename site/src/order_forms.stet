// The forms that place, change and cancel an order, for customers and butchers alike.
import editing { Draft }
import time
import widgets/dialog
import ../../share/measures { WeightRange }
import ../../share/shop_details { Shop }
import ../../share/wording
import ../../src/orders
import ../../src/shown_orders { OrderForm, ShownOrder }
import ./layout { Field }
import ./order_facts { price_per_pound_for }
import ./range_fields { RangeFields }
import ./today

const usual_range = WeightRange { lightest: 12, heaviest: 16 }

// `children` is for any buttons that go beside Reserve.
pub view NewOrderForm(shop: Shop, name: Str = "", on.reserve: OrderForm, children: view()) {
  var draft = Draft<OrderForm>.blank().preset((edit new) => {
    new.range.set(usual_range)
    if not name.is_empty() { new.name.set(name) }
  })

  <form
    edits={edit @draft}
    key={1}
    on.submit={
      await on.reserve(form)
      form.reset()
    }
  >
    <RangeFields range={edit @draft.range} price_per_pound={shop.price_per_pound}/>
    <PickupFields draft={edit @draft} shop={shop}/>
    <footer>children()<button class="primary">"Reserve"</button></footer>
  </form>
}

pub view OrderEditor(order: ShownOrder, shop: Shop, on.close) {
  var draft = Draft.of(order.details)

  // A bird may be confirmed while this is open, and a range that was typed can't then be saved.
  task drop_typed_range {
    run while order.ticket is not none

    @draft.range.set(order.details.range)
  }

  <dialog.Dialog aria-label="Change this order" on.close={on.close()}>
    <form
      edits={edit @draft}
      key={order.id}
      on.submit={
        await Server.orders.change(order.id, form)
        on.close()
      }
    >
      <h2>"Change this order"</h2>
      if order.ticket is some(ticket) {
        <p class="muted">"Bird {ticket.tag} is confirmed, so the weight can't change."</p>
      } else {
        per_pound = price_per_pound_for(order, shop)
        <RangeFields range={edit @draft.range} price_per_pound={per_pound}/>
      }
      <PickupFields draft={edit @draft} shop={shop} saved_day={order.details.pickup_day}/>
      <footer>
        <button type="button" on.click={on.close()}>"Close"</button>
        <button class="primary">"Save"</button>
      </footer>
    </form>
  </dialog.Dialog>
}

// An order can keep its `saved_day`, even if that's no longer offered.
view PickupFields(edit draft: Draft<OrderForm>, shop: Shop, saved_day: time.Date? = none) {
  live days = shop.pickup.left_on(today.date)

  <div>
    <label>
      "Pickup day"
      <select value={edit @draft.pickup_day} required>
        <option value="">"Choose a day"</option>
        if saved_day is some(day) and not @days.has(day) {
          <option value="{day}">{wording.day(day)}</option>
        }
        for day in @days key "{day}" { <option value="{day}">{wording.day(day)}</option> }
      </select>
    </label>
  </div>
  <div class="pair">
    <Field label="Name for pickup" value={edit @draft.name} required/>
    <Field label="Phone" type="tel" value={edit @draft.phone} required/>
  </div>
  <Field label="Note for the butcher (optional)" value={edit @draft.note}/>
}

pub fn ask_to_cancel(order: ShownOrder) -> Bool {
  await dialog.confirm(
    "Cancel the {wording.range(order.details.range)} turkey for {order.details.name}?",
    detail: "A new order would start at the back of the queue.",
    accept: "Yes, cancel it",
    decline: "Keep it",
    is_destructive: true,
  )
}
