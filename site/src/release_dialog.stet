// Asks a butcher why they're taking back a confirmed bird.
import calls
import widgets/dialog
import ../../share/releases { explain, Reason }
import ../../src/counter
import ../../src/shown_orders { ShownOrder }

table label(reason: Reason) -> Str {
  :not_wanted => "They won't be collecting it"
  :unfit      => "The bird isn't fit to sell"
  :mistake    => "It was confirmed by mistake"
}

table outcome(reason: Reason) -> Str {
  :not_wanted => "The order is canceled, and the bird is free for someone else."
  :unfit      => "The bird leaves the book, and the order waits for another."
  :mistake    => "The bird and the order both go back into the matching."
}

pub view ReleaseDialog(order: ShownOrder, on.close) {
  live decision = calls.deciding_on(order)
  var reason = Reason.mistake

  tag = order.ticket?.tag else return

  <dialog.Dialog aria-label="Release a bird" on.close={on.close()}>
    <form
      data-never-store=""
      on.submit={
        await Server.counter.release(@decision.seen, @reason)
        on.close()
      }
    >
      <h2>"Take {tag} back from {order.details.name}?"</h2>
      <label>
        "Reason"
        <select value={edit @reason}>
          for choice in Reason.all { <option value={choice.name}>{label(choice)}</option> }
        </select>
      </label>
      <p>"{outcome(@reason)} If they have an account, they'll read:"</p>
      <blockquote>{explain(@reason, tag)}</blockquote>
      <footer>
        <button type="button" on.click={on.close()}>"Keep it"</button>
        <button class="danger">"Release"</button>
      </footer>
    </form>
  </dialog.Dialog>
}
