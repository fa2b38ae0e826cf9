// The parts of an order, as the butcher's tables show them.
import locale
import extra/data_table { column }
import ../../share/room { Ending, Question }
import ../../share/wording
import ../../src/orders
import ../../src/shown_orders { ShownOrder, Stage }
import ./order_facts { needs_call }
import ./today

pub view OrderCell(order: ShownOrder, field: Str) {
  match (field, order.ticket) {
    ("details.name", _) => <CustomerCell order={order}/>
    ("details.range", _) => <span class="two-lines">
      "{wording.range(order.details.range)}"
      if order.question is some(question) { <QuestionNote question={question}/> }
    </span>
    (
      "details.pickup_day",
      _,
    ) => "{wording.pickup_day(order.details.pickup_day, order.stage == :past_sale)}"
    ("stage", _) => <StageBadge stage={order.stage}/>
    ("ticket.tag", some(ticket)) => <span class="tag">{ticket.tag}</span>
    ("ticket.price", some(ticket)) => "{wording.money(ticket.price)}"
    ("ticket.weight", some(ticket)) => "{wording.weight(ticket.weight)}"
    ("ticket.collected_at", some(ticket)) => if ticket.collected_at is some(at) {
      "{locale.date_time(at)}"
    }
    else => ""
  }
}

view QuestionNote(question: Question) {
  <small class="asked">
    "Asked to go from {wording.range(question.range)} to {wording.range(question.wider)}"
  </small>
  <small class="answer">{outcome(question.ending)}</small>
}

fn outcome(ending: Ending?) -> Text {
  match ending else return "No answer yet" {
    :yes(who) => "Yes, given by the {who.name}"
    :no(who) => "No, given by the {who.name}"
    :range_changed => "Unanswered: the range was changed"
    :bird_confirmed => "Unanswered: a bird was confirmed"
    :canceled => "Unanswered: the order was canceled"
  }
}

view StageBadge(stage: Stage) {
  match stage {
    :waiting => <span class="badge warning">"Waiting"</span>
    :confirmed => <span class="badge success">"Confirmed"</span>
    :collected => <span class="badge">"Collected"</span>
    :past_sale => <span class="badge">"Past sale"</span>
    :canceled => <span class="badge danger">"Canceled"</span>
  }
}

// The column for a CustomerCell. `details_field` is where each row has its order's details.
pub fn customer_column(details_field: Str) -> data_table.Column {
  column("{details_field}.name", "Customer", cell_class: "wrap", also_shows: [
    "{details_field}.phone",
    "{details_field}.note",
  ])
}

pub view CustomerCell(order: ShownOrder) {
  live locked_out = Server.orders.locked_out()

  details = order.details

  <span class="two-lines">
    <strong class="customer">{details.name}</strong>
    <small>
      {details.phone}
      if needs_call(order, @locked_out else []) {
        if order.has_account { " (phone only: account disabled)" } else { " (phone only)" }
      }
      if not details.note.is_blank() { <em>" · {details.note}"</em> }
    </small>
    if order.stage == :waiting and details.pickup_day < today.date {
      <span class="badge warning">"Was due {wording.day(details.pickup_day)}"</span>
    }
  </span>
}
