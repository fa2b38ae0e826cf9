// A customer's own orders, and the form that reserves a turkey.
import router
import ../../share/shop_details { Shop }
import ../../src/account
import ../../src/orders
import ../../src/shop
import ./layout { Shell }
import ./order_card { OrderCard }
import ./order_facts { current_first }
import ./order_forms { NewOrderForm }
import ./today
import ./welcome { ShopFacts }

view HomeScreen() at "/" in Shell {
  live shop = await Server.shop.details()
  live mine = await Server.orders.mine()
  live name = await Server.account.my_name()
  live is_butcher = await Server.account.is_butcher()

  task send_butcher_to_work {
    run while @is_butcher

    if @shop is none { router.replace("/shop") } else { router.replace("/matching") }
  }

  if @is_butcher { return }
  <h1>"Your holiday turkey"</h1>
  <div class="home">
    if @shop is some(shop) {
      <div class="stack">
        for order in current_first(@mine) {
          <OrderCard order={order} shop={shop}/>
        }
        <Reserve shop={shop} name={@name} is_first={@mine.is_empty()}/>
      </div>
    }
    <ShopFacts shop={@shop}/>
  </div>
}

// A newcomer gets the form at once, and anyone else a button that opens it.
view Reserve(shop: Shop, name: Str, is_first: Bool) {
  var is_adding = false

  if not shop.is_taking_orders or shop.pickup.last < today.date {
    if is_first {
      <p class="empty">"The order book has closed. Call the shop to ask about a spare bird."</p>
    }
  } else if is_first or @is_adding {
    <div class="card stack">
      <h2>"What size would suit?"</h2>
      <NewOrderForm
        shop={shop}
        name={name}
        on.reserve={
          _ = await Server.orders.reserve(value)
          @is_adding = false
        }
      >
        if @is_adding {
          <button type="button" on.click={@is_adding = false}>"Not now"</button>
        }
      </NewOrderForm>
    </div>
  } else {
    <div><button on.click={@is_adding = true}>"Reserve another turkey"</button></div>
  }
}
