// The shop's front window, where a visitor signs in.
import ../../share/shop_details { Shop }
import ../../share/wording
import ../../src/shop
import ./sign_in { SignInForm }

pub view Welcome() {
  live loaded = Server.shop.details()

  <div class="awning"></div>
  <main class="welcome">
    <div class="stack">
      if @loaded is some(shop) {
        <h1>{shop?.name else "Holiday turkeys"}</h1>
        <p class="lead">
          "No two turkeys weigh the same. Tell us what would suit, and we'll find yours."
        </p>
        <ol>
          <li>"Give us the lightest and heaviest bird you'd take."</li>
          <li>"When the birds arrive, we weigh each one and pick yours."</li>
          <li>"You get its tag and exact price, and pay when you collect."</li>
        </ol>
        <ShopFacts shop={shop}/>
      }
    </div>
    <SignInForm/>
  </main>
}

pub view ShopFacts(shop: Shop?) {
  if shop is some(known) {
    <div class="facts stack">
      <dl class="pair">
        <div><dt>"Price"</dt><dd>"{wording.money(known.price_per_pound)} a pound"</dd></div>
        <div><dt>"Pickup"</dt><dd>{wording.days(known.pickup)}</dd></div>
      </dl>
      if not known.directions.is_blank() { <p class="directions">{known.directions}</p> }
      if not known.is_taking_orders { <strong>"We've stopped taking orders online."</strong> }
    </div>
  } else {
    <p class="facts">"The order book isn't open yet."</p>
  }
}
