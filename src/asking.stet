// Choosing whom to ask for more room.
import fields
import server/backend { Now, Staff, User }
import ../share/measures { WeightRange }
import ../share/room { Room }
import ./needed { needed_yeses }
import ./orders { earliest_today, ShownOrder }
import ./proposal { Request }
import ./state { State }

pub data Ask { order_id: Text, range: WeightRange, wider: WeightRange }

// All that a butcher decides by. `asks` has the oldest order first.
pub data Plan { room: Room, asks: List<Ask>, left_over_now: Int, left_over_after: Int }

pub data Listed { order: ShownOrder, wider: WeightRange }
pub Listed is fields.Fields

// `listed` has a row for each of the plan's asks.
pub data Preview { plan: Plan, listed: List<Listed> }

export query preview(staff: Staff, db: State, now: Now, room: Room) -> Preview {
  plan = plan_for(db, room, now)
  listed = plan.asks.map(ask => {
    Listed { order: orders.find(db, User.of_staff(staff), ask.order_id), wider: ask.wider }
  })

  Preview { plan, listed }
}

fn plan_for(db: State, room: Room, now: Moment) -> Plan {
  (waiting, left_over) = (db.requests(), db.proposal().left_over)
  own = waiting.map(it => it.range)
  wider = waiting.map(it => {
    if may_be_asked(db, it.order_id, now) { room.widen(it.range) } else { it.range }
  })

  weights = db.free_birds().map(bird => bird.weight).sorted()
  found = needed_yeses(own, wider, turns(waiting, left_over), weights)
  asks = found.orders.sorted().map(order => {
    Ask { order_id: waiting[order].order_id, range: waiting[order].range, wider: wider[order] }
  })

  Plan { room, asks, left_over_now: left_over.size, left_over_after: waiting.size - found.filled }
}

fn may_be_asked(db: State, order_id: Str, now: Moment) -> Bool {
  db.orders.get(order_id) is some(order) and order.pickup_day >= earliest_today(now)
}

// The places in `waiting`, in the order that they're left out. Those who are proposed a bird go
// first, from the oldest, and then those who are left over, from the newest.
fn turns(waiting: [Request], left_over: [Request]) -> List<Int> {
  left_over_ids = Set.of(left_over.map(it => it.order_id))
  List.filled_by(waiting.size, order => order).sorted_by(order => {
    if left_over_ids.has(waiting[order].order_id) { (1, -order) } else { (0, order) }
  })
}
