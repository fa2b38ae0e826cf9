// Where a butcher sets the price and the pickup days.
import editing { Draft }
import widgets/toasts
import ../../src/account
import ../../src/shop
import ./closing_dialog { ClosingDialog }
import ./layout { Field, Shell }

view ShopScreen() at "/shop" in Shell {
  live shop = await Server.shop.settings()
  live is_owner = await Server.account.is_owner()
  var draft = Draft.of(@shop)

  <title>"Shop"</title>
  <header>
    <hgroup><h1>"Shop"</h1><p>"Anyone who visits the site can see these details."</p></hgroup>
    <a class="button" href="/people">"People"</a>
  </header>
  <form
    class="card short-form"
    edits={edit @draft}
    key={1}
    on.submit={
      await Server.shop.save(form)
      toasts.show("The shop's details are saved.", kind: :success)
    }
  >
    <Field label="Shop name" value={edit @draft.name} required/>
    <Field
      label="Price per pound ($)"
      inputmode="decimal"
      value={edit @draft.price_per_pound}
      required
    />
    <small class="muted">
      "A new price doesn't change any bird that's already confirmed, "
      "and a rise doesn't apply to an order whose bird was released."
    </small>
    <div class="pair">
      <Field label="First pickup day" type="date" value={edit @draft.pickup.first} required/>
      <Field label="Last pickup day" type="date" value={edit @draft.pickup.last} required/>
    </div>
    <div>
      <label>"Address, hours and phone" <textarea value={edit @draft.directions}></textarea></label>
    </div>
    <label>
      <input type="checkbox" role="switch" checked={edit @draft.is_taking_orders}/>
      "Take new orders online"
    </label>
    <footer><button class="primary">"Save"</button></footer>
  </form>
  if @is_owner and @shop is not none { <EndOfHoliday/> }
}

view EndOfHoliday() {
  var is_asking = false

  <section class="card short-form stack">
    <hgroup>
      <h2>"When a holiday is over"</h2>
      <p>"Close it to free its tags, and to cancel the orders that are past their day."</p>
    </hgroup>
    <div><button on.click={@is_asking = true}>"Close this holiday"</button></div>
  </section>
  if @is_asking { <ClosingDialog on.close={@is_asking = false}/> }
}
