// Shows an owner what closing the holiday would do, and asks whether to go ahead.
import calls
import widgets/dialog
import widgets/toasts
import ../../share/wording
import ../../src/closing { Figures }

pub view ClosingDialog(on.close) {
  live loaded = Server.closing.figures()

  <dialog.Dialog aria-label="Closing this holiday" class="stack" on.close={on.close()}>
    <h2>"Close this holiday?"</h2>
    if @loaded is some(figures) { <ClosingForm figures={figures} on.close={on.close()}/> }
  </dialog.Dialog>
}

view ClosingForm(figures: Figures, on.close) {
  live decision = calls.deciding_on(figures)
  var removes_unconfirmed = false

  <form
    data-never-store=""
    on.submit={
      await Server.closing.close(@decision.seen, @removes_unconfirmed)
      toasts.show("The holiday is closed.", kind: :success)
      await on.close()
    }
  >
    <Figure count="{figures.sale_count.with_noun("sale", "sales")} to close, for {wording.money(figures.sales_total)}">
      "Collected birds become past sales, and their tags are free again."
    </Figure>
    <Figure count="{figures.overdue_count.with_noun("order", "orders")} to cancel">
      "Waiting orders are canceled if their day has passed. Nobody is mailed."
    </Figure>
    <Figure count="{figures.uncollected_count.with_noun("bird", "birds")} still to be collected">
      "Each keeps its customer, tag and price."
    </Figure>
    <Figure count={figures.unconfirmed_count.with_noun("unconfirmed bird", "unconfirmed birds")}>
      "Keep them if any are frozen, or are for the next holiday."
    </Figure>
    <label>
      <input type="checkbox" checked={edit @removes_unconfirmed}/>
      "Remove all unconfirmed birds"
    </label>
    <p class="alert warning">"Closing can't be undone."</p>
    <footer>
      <button type="button" on.click={on.close()}>"Not now"</button>
      <button class="danger">"Yes, close it"</button>
    </footer>
  </form>
}

view Figure(count: Str, children: view()) {
  <p class="two-lines"><strong>{count}</strong><small>children()</small></p>
}
