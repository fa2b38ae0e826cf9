// Asking customers for more room, and taking their answers.
import calls { Seen }
import fields
import server/backend { Now, Staff, Tx, User }
import ../share/measures { WeightRange }
import ../share/room { Answerer, Ending, Question, Room }
import ./access
import ./needed { needed_yeses }
import ./order_mail
import ./orders { earliest_today, ShownOrder }
import ./proposal { Request }
import ./state { State }

pub data Ask { order_id: Text, range: WeightRange, wider: WeightRange }

// All that a butcher decides by. `asks` has the oldest order first.
pub data Plan { room: Room, asks: List<Ask>, left_over_now: Int, left_over_after: Int }

pub data Listed { order: ShownOrder, wider: WeightRange }
pub Listed is fields.Fields

// `listed` has a row for each of the plan's asks.
pub data Preview { plan: Plan, listed: List<Listed> }

export query preview(staff: Staff, db: State, now: Now, room: Room) -> Preview {
  plan = plan_for(db, room, now)
  listed = plan.asks.map(ask => {
    Listed { order: orders.find(db, User.of_staff(staff), ask.order_id), wider: ask.wider }
  })

  Preview { plan, listed }
}

export mutation send(_: Staff, edit db: State, edit tx: Tx, seen: Seen<Plan>) {
  plan = plan_for(db, seen.value.room, tx.now)
  seen.check_unchanged(
    plan,
    message: "The list has changed, so nobody was asked. Please look at it again.",
  )

  for ask in plan.asks {
    question = Question { range: ask.range, wider: ask.wider }
    _ = db.orders.update(ask.order_id, order => { order.question = question })
    order_mail.queue_question(edit tx, ask.order_id)
  }
}

fn plan_for(db: State, room: Room, now: Moment) -> Plan {
  (waiting, left_over) = (db.requests(), db.proposal().left_over)

  // Every open question is counted as a yes.
  own = waiting.map(it => db.orders.get(it.order_id)?.open_question()?.wider else it.range)
  wider = List.filled_by(waiting.size, order => {
    if may_be_asked(db, waiting[order].order_id, now) { room.widen(own[order]) } else { own[order] }
  })

  weights = db.free_birds().map(bird => bird.weight).sorted()
  found = needed_yeses(own, wider, turns(waiting, left_over), weights)
  asks = found.orders.sorted().map(order => {
    Ask { order_id: waiting[order].order_id, range: waiting[order].range, wider: wider[order] }
  })

  Plan { room, asks, left_over_now: left_over.size, left_over_after: waiting.size - found.filled }
}

fn may_be_asked(db: State, order_id: Str, now: Moment) -> Bool {
  db.orders.get(order_id) is some(order)
    and order.question is none
    and order.pickup_day >= earliest_today(now)
}

// The places in `waiting`, in the order that they're left out. Those who are proposed a bird go
// first, from the oldest, and then those who are left over, from the newest.
fn turns(waiting: [Request], left_over: [Request]) -> List<Int> {
  left_over_ids = Set.of(left_over.map(it => it.order_id))
  List.filled_by(waiting.size, order => order).sorted_by(order => {
    if left_over_ids.has(waiting[order].order_id) { (1, -order) } else { (0, order) }
  })
}

// ## Answers

// An order is only ever asked once, so its id says which question is meant.
export mutation answer(user: User, edit db: State, order_id: Text, is_yes: Bool) {
  question = access.order(db, user, order_id).question
    else fail calls.invalid("This order hasn't been asked anything.")
  if question.ending is some(ending) { fail calls.invalid(why_too_late(ending)) }

  var order = orders.waiting(db, order_id)
  answerer: Answerer = if order.customer_id == user.id { :customer } else { :shop }
  order.end_question(if is_yes { :yes(answerer) } else { :no(answerer) })
  if is_yes { order.range = question.wider }
  db.orders.put(order_id, order)
}

table why_too_late(ending: Ending) -> Str {
  :yes(_)         => "This question has already been answered yes."
  :no(_)          => "This question has already been answered no."
  :range_changed  => "This question ended when the order's range was changed."
  :bird_confirmed => "This question ended when a bird was confirmed for the order."
  :canceled       => "This question ended when the order was canceled."
}
