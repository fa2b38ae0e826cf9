// Where a butcher sets the price and the pickup days.
import editing { Draft }
import widgets/toasts
import ../../src/shop
import ./layout { Field, Shell }

view ShopScreen() at "/shop" in Shell {
  live details = await Server.shop.settings()
  var draft = Draft.of(@details)

  <title>"Shop"</title>
  <header>
    <hgroup><h1>"Shop"</h1><p>"Anyone who visits the site can see these details."</p></hgroup>
    <a class="button" href="/people">"People"</a>
  </header>
  <form
    class="card short-form"
    edits={edit @draft}
    key={1}
    on.submit={
      await Server.shop.save(form)
      toasts.show("The shop's details are saved.", kind: :success)
    }
  >
    <Field label="Shop name" value={edit @draft.name} required/>
    <Field
      label="Price per pound ($)"
      inputmode="decimal"
      value={edit @draft.price_per_pound}
      required
    />
    <small class="muted">
      "A new price doesn't change any bird that's already confirmed, "
      "and a rise doesn't apply to an order whose bird was released."
    </small>
    <div class="pair">
      <Field label="First pickup day" type="date" value={edit @draft.pickup.first} required/>
      <Field label="Last pickup day" type="date" value={edit @draft.pickup.last} required/>
    </div>
    <div>
      <label>"Address, hours and phone" <textarea value={edit @draft.directions}></textarea></label>
    </div>
    <label>
      <input type="checkbox" role="switch" checked={edit @draft.is_taking_orders}/>
      "Take new orders online"
    </label>
    <footer><button class="primary">"Save"</button></footer>
  </form>
}
