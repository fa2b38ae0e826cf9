// Where a butcher gives an order a spare bird, in place of what the proposal says.
import calls
import widgets/dialog
import widgets/toasts
import ../../share/wording
import ../../src/sales { Pick }
import ../../src/shown_orders { ShownOrder }

// `tag` is the bird to start on. Without one, that's the closest.
pub data Picking { order: ShownOrder, tag: Text? = none }

pub view PickDialog(picking: Picking, on.close) {
  live loaded = Server.sales.picks(picking.order.id)
  live details = picking.order.details

  <dialog.Dialog aria-label="Choose a spare bird" class="stack" on.close={on.close()}>
    <hgroup>
      <h2>"A spare bird for {@details.name}"</h2>
      <p>"Asked for {wording.range(@details.range)} · {@details.phone}"</p>
    </hgroup>
    if @loaded is some(picks) {
      if picks.first() is some(closest) {
        <Chooser
          name={@details.name}
          picks={picks}
          first_tag={picking.tag else closest.offer.tag}
          on.close={on.close()}
        />
      } else {
        <p>"There are no spare birds."</p>
        <button on.click={on.close()}>"Close"</button>
      }
    }
  </dialog.Dialog>
}

view Chooser(name: Str, picks: List<Pick>, first_tag: Text, on.close) {
  var tag = first_tag

  <label>
    "Spare bird"
    <select data-never-store="" value={edit @tag}>
      for pick in picks key pick.offer.tag {
        <option value={pick.offer.tag}>{describe(pick)}</option>
      }
    </select>
  </label>
  if picks.first_where(it => it.offer.tag == @tag) is some(pick) {
    // A customer agrees to one bird at one weight, so the form starts over if either changes.
    <PickForm
      key="{pick.offer.tag} {pick.offer.delivery_id} {pick.offer.weight}"
      name={name}
      pick={pick}
      on.close={on.close()}
    />
  } else {
    <p class="danger">"That bird is no longer spare."</p>
    <button on.click={on.close()}>"Close"</button>
  }
}

view PickForm(name: Str, pick: Pick, on.close) {
  live decision = calls.deciding_on(pick)
  var is_agreed = false

  <form
    data-never-store=""
    on.submit={
      await Server.sales.confirm_spare(@decision.seen, @is_agreed)
      toasts.show("Confirmed {pick.offer.tag} for {name}.", kind: :success)
      await on.close()
    }
  >
    if not pick.range.accepts(pick.offer.weight) {
      <label>
        <input type="checkbox" checked={edit @is_agreed}/>
        "{name} has agreed to {wording.weight(pick.offer.weight)}"
      </label>
    }
    <footer>
      <button type="button" on.click={on.close()}>"Close"</button>
      <button class="primary">"Confirm this bird"</button>
    </footer>
  </form>
}

fn describe(pick: Pick) -> Text {
  (range, bird) = (pick.range, pick.offer)
  fit = if range.accepts(bird.weight) { "in range" } else { wording.miss(range, bird.weight) }
  "{bird.tag}: {wording.weight(bird.weight)}, {wording.money(bird.price)} ({fit})"
}
