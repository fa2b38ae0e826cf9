// One of a customer's orders, as they see it.
import calls
import widgets/toasts
import ../../share/room { Question }
import ../../share/shop_details { Shop }
import ../../share/wording
import ../../src/asking
import ../../src/orders
import ../../src/shown_orders { ShownOrder, Ticket }
import ./order_facts { price_per_pound_for }
import ./order_forms { ask_to_cancel, OrderEditor }
import ./range_fields { estimate }

pub view OrderCard(order: ShownOrder, shop: Shop) {
  live details = order.details
  live decision = calls.deciding_on(order)
  var is_editing = false

  fn cancel() {
    if await ask_to_cancel(order) { await Server.orders.cancel(@decision.seen) }
  }

  <article class="card order">
    <div class="stack">
      <Progress order={order} shop={shop}/>
      if order.release_notice is some(notice) { <p class="alert warning">{notice}</p> }
      if order.question is some(question) and question.ending is none {
        <QuestionBox order={order} question={question} shop={shop}/>
      }
      <dl class="pair">
        <div><dt>"You asked for"</dt><dd>{wording.range(@details.range)}</dd></div>
        <div>
          <dt>"Pickup"</dt>
          <dd>{wording.pickup_day(@details.pickup_day, order.stage == :past_sale)}</dd>
        </div>
        <div><dt>"In the name of"</dt><dd>{@details.name}</dd></div>
      </dl>
      if not @details.note.is_blank() { <p class="muted">"Your note: {@details.note}"</p> }
      if order.stage is :waiting | :confirmed {
        <div class="row">
          <button on.click={@is_editing = true}>"Change"</button>
          if order.stage == :waiting {
            <button class="ghost" on.click={await cancel()}>"Cancel order"</button>
          }
        </div>
      }
    </div>
    if order.ticket is some(ticket) { <BirdTag ticket={ticket}/> }
  </article>
  if @is_editing {
    <OrderEditor order={order} shop={shop} on.close={@is_editing = false}/>
  }
}

view Progress(order: ShownOrder, shop: Shop) {
  <hgroup>
    match order.stage {
      :waiting => {
        per_pound = price_per_pound_for(order, shop)
        <h2>"You're in the book"</h2>
        <p>
          "Your tag and exact price will be here once we've confirmed a bird. "
          if per_pound < shop.price_per_pound {
            "At the {wording.money(per_pound)} a pound that we promised, "
          } else {
            "At today's price, "
          }
          "expect {estimate(order.details.range, per_pound)}."
        </p>
      }
      :confirmed => {
        <h2>"This one is yours"</h2>
        <p>
          "Ask for it by its tag, and pay when you collect. If you can't take it, please call the shop."
        </p>
      }
      :collected => <h2>"Collected. Happy holidays!"</h2>
      :past_sale => <h2>"Collected for a past holiday"</h2>
      :canceled if order.is_canceled_by_shop => <h2>"The shop canceled this order"</h2>
      :canceled => <h2>"You canceled this order"</h2>
    }
  </hgroup>
}

view QuestionBox(order: ShownOrder, question: Question, shop: Shop) {
  live per_pound = price_per_pound_for(order, shop)

  fn answer(is_yes: Bool) {
    range = wording.range(if is_yes { question.wider } else { question.range })
    await Server.asking.answer(order.id, is_yes)
    toasts.show("Thank you. Your order is for {range}.", kind: :success)
  }

  <div class="question stack">
    <h3>"Could you give us a little more room?"</h3>
    for i, pieces in question.paragraphs(@per_pound) key i {
      <p>
        for j, piece in pieces key j {
          <span class.one-line={piece.is_range}>{piece.text}</span>
        }
      </p>
    }
    <div class="row">
      <button on.click={await answer(true)}>"Yes, make it {wording.range(question.wider)}"</button>
      <button on.click={await answer(false)}>"No, keep {wording.range(question.range)}"</button>
    </div>
  </div>
}

view BirdTag(ticket: Ticket) {
  <div class="ticket">
    <small>"Your tag"</small>
    <strong class="ticket-tag">{ticket.tag}</strong>
    <span>
      "{wording.weight(ticket.weight)} at {wording.money(ticket.price_per_pound)} a pound"
    </span>
    <strong class="ticket-price">{wording.money(ticket.price)}</strong>
  </div>
}
