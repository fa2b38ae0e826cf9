// Asking customers for more room, and taking their answers.
part asking_proofs

import calls { Seen }
import fields
import server/backend { Now, Staff, Tx, User }
import ../share/measures { WeightRange }
import ../share/room { Answerer, Ending, Question, Room }
import ./access
import ./calendar { earliest_today }
import ./matching { fills_at_most, is_matching, is_within, taken_birds }
import ./needed { is_needed, Needed, needed_yeses }
import ./order_checks
import ./order_mail
import ./proposal { FreeBird, Request }
import ./roles { Role }
import ./rows { Order }
import ./shown_orders { ShownOrder }
import ./state { State }

pub data Ask { order_id: Text, range: WeightRange, wider: WeightRange }

// All that a butcher decides by. `asks` has the oldest order first.
pub data Plan { room: Room, asks: List<Ask>, left_over_now: Int, left_over_after: Int }

pub data Listed { order: ShownOrder, wider: WeightRange }
pub Listed is fields.Fields

// `listed` has a row for each of the plan's asks.
pub data Preview { plan: Plan, listed: List<Listed> }

export query preview(butcher: Staff, db: State, now: Now, room: Room) -> Preview {
  claim if succeeds {
    result.plan.room == room
      and result.plan.asks_fairly(db, now)
      and result.plan.asks_just_enough(db, now)
  }

  plan = plan_for(db, room, now)
  listed = plan.asks.map(ask => {
    Listed { order: shown_orders.find(db, User.of_staff(butcher), ask.order_id), wider: ask.wider }
  })

  Preview { plan, listed }
}

export mutation send(_: Staff, edit db: State, edit tx: Tx, seen: Seen<Plan>) {
  // Nobody is asked for a yes that isn't needed, and nobody else's yes would fill more orders.
  claim if succeeds {
    seen.value.asks_fairly(old db, tx.now) and seen.value.asks_just_enough(old db, tx.now)
  }

  // Everyone on the list that the butcher saw is asked, and nothing else changes.
  claim if succeeds { has_asked(seen.value.asks, old db, db) }
  claim identical(db, State { ..old db, orders: db.orders })

  plan = plan_for(db, seen.value.room, tx.now)
  seen.check_unchanged(
    plan,
    message: "The list has changed, so nobody was asked. Please look at it again.",
  )

  for done, ask in plan.asks {
    invariant has_asked(plan.asks[..done], old db, db)

    question = Question { range: ask.range, wider: ask.wider }
    _ = db.orders.update(ask.order_id, order => { order.question = question })
    order_mail.queue_question(edit tx, ask.order_id)
  }
}

fn plan_for(db: State, room: Room, now: Moment) -> Plan {
  claim result.room == room and result.asks_fairly(db, now)
  claim result.asks_just_enough(db, now)

  (waiting, left_over) = (db.requests(), db.proposal().left_over)
  birds = db.free_birds().sorted_by(bird => bird.weight)
  weights = birds.map(bird => bird.weight)

  // Every open question is counted as a yes.
  own = waiting.map(it => db.orders.get(it.order_id)?.open_question()?.wider else it.range)
  wider = List.filled_by(waiting.size, order => {
    if may_be_asked(db, waiting[order].order_id, now) { room.widen(own[order]) } else { own[order] }
  })

  found = needed_yeses(own, wider, turns(waiting, left_over), weights)
  asks = asks_for(waiting, own, found.ranges)

  spec yeses = asks.map(ask => ask.order_id)
  prove lists_book(db, waiting, birds)
  prove every order, it in waiting {
    yeses.has(it.order_id) == (found.ranges[order] != own[order])
  }

  prove every order, it in waiting { found.ranges[order] == supposed(db, room, yeses, it).range }
  prove found.ranges == waiting.map(it => supposed(db, room, yeses, it).range)
  proof wider_bounds_all(db, room, now, waiting, birds, wider, found.filled)
  proof each_yes_is_needed(db, room, yeses, waiting, birds, own, found)
  prove every takers: List<Int?> {
    if is_matching(found.ranges, weights, takers) {
      any pairs: List<(Request, FreeBird)> {
        could_confirm_after(db, room, yeses, pairs) and pairs.size == taken_birds(takers).size
      }
    }
  } by {
    takers_have_filling(db, room, yeses, takers, waiting, birds)
  }

  Plan { room, asks, left_over_now: left_over.size, left_over_after: waiting.size - found.filled }
}

// Asks each order whose range in `wanted` isn't its own.
fn asks_for(waiting: [Request], own: [WeightRange], wanted: [WeightRange]) -> List<Ask> {
  proved require waiting.all_distinct(it => it.order_id)
  proved require own.size == waiting.size and wanted.size == waiting.size
  claim lists_asks(result, waiting, own, wanted)

  var asks = List<Ask>()
  for order, request in waiting {
    invariant lists_asks(asks, waiting[..order], own, wanted)

    if wanted[order] != own[order] {
      asks.push(Ask { order_id: request.order_id, range: request.range, wider: wanted[order] })
    }
  }

  asks
}

fn may_be_asked(db: State, order_id: Str, now: Moment) -> Bool {
  db.orders.get(order_id) is some(order)
    and order.question is none
    and not order.is_past_its_day(now)
}

// The places in `waiting`, in the order that they're left out. Those who are proposed a bird go
// first, from the oldest, and then those who are left over, from the newest.
fn turns(waiting: [Request], left_over: [Request]) -> List<Int> {
  claim result.all_distinct(order => order)
  claim every order: Int { result.has(order) == (0 <= order < waiting.size) }

  left_over_ids = Set.of(left_over.map(it => it.order_id))
  List.filled_by(waiting.size, order => order).sorted_by(order => {
    if left_over_ids.has(waiting[order].order_id) { (1, -order) } else { (0, order) }
  })
}

// ## Answers

// An order is only ever asked once, so its id says which question is meant.
export mutation answer(user: User, edit db: State, order_id: Text, is_yes: Bool) {
  claim identical(db, State { ..old db, orders: db.orders })
  claim db.orders.differs_only_at(old db.orders, order_id)

  // It's the answer that was sent, to a question that was open, from the customer or a butcher.
  claim if succeeds {
    (old db).orders.row(order_id) is some(earlier)
      and (earlier.customer_id == user.id or user.role > Role.customer.rank())
      and earlier.question is some(asked)
      and asked.ending is none
      and db.orders.row(order_id) is some(later)
      and later.range == (if is_yes { asked.wider } else { earlier.range })
      and if is_yes {
        later.question?.ending is some(:yes(_))
      } else {
        later.question?.ending is some(:no(_))
      }
  }

  question = access.order(db, user, order_id).question
    else fail calls.invalid("This order hasn't been asked anything.")
  if question.ending is some(ending) { fail calls.invalid(why_too_late(ending)) }

  var order = order_checks.waiting_order(db, order_id)
  answerer: Answerer = if order.customer_id == user.id { :customer } else { :shop }
  order.end_question(if is_yes { :yes(answerer) } else { :no(answerer) })
  if is_yes { order.range = question.wider }
  db.orders.put(order_id, order)
}

table why_too_late(ending: Ending) -> Str {
  :yes(_)         => "This question has already been answered yes."
  :no(_)          => "This question has already been answered no."
  :range_changed  => "This question ended when the order's range was changed."
  :bird_confirmed => "This question ended when a bird was confirmed for the order."
  :canceled       => "This question ended when the order was canceled."
}
