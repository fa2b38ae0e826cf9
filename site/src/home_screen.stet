// The first screen for someone who has signed in.
import ../../src/shop
import ./layout { Shell }
import ./welcome { ShopFacts }

view HomeScreen() at "/" in Shell {
  live details = await Server.shop.details()

  <h1>"Your holiday turkey"</h1>
  <ShopFacts details={@details}/>
}
