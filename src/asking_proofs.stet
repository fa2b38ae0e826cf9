// What the claims in asking.stet mean, and how those of needed.stet carry over to the book.
part of asking

spec fn is_askable(db: State, order_id: Str, now: Moment) -> Bool {
  db.orders.row(order_id) is some(order)
    and order.question is none
    and not order.pickup_day < earliest_today(now)
}

// The order's range once every open question is answered yes, and those in `yeses` give `room` too.
spec fn supposed(db: State, room: Room, yeses: [Text], request: Request) -> Request {
  question = db.orders.row(request.order_id)?.question
  if question is some(asked) and asked.ending is none {
    return Request { ..request, range: asked.wider }
  }

  if yeses.has(request.order_id) {
    Request { ..request, range: room.widen(request.range) }
  } else {
    request
  }
}

// These pairs could all be confirmed once those people had said yes.
spec fn could_confirm_after(
  db: State,
  room: Room,
  yeses: [Text],
  pairs: [(Request, FreeBird)],
) -> Bool {
  pairs.all_distinct(pair => pair.0.order_id)
    and pairs.all_distinct(pair => pair.1.tag)
    and every (request, bird) in pairs {
      db.is_free(bird) and request.range.accepts(bird.weight) and any saved: Request {
        db.is_waiting(saved) and request == supposed(db, room, yeses, saved)
      }
    }
}

spec fn Plan.order_ids(self) -> [Text] { @asks.map(ask => ask.order_id) }

// Each order is waiting and may be asked, and it's asked for just the room that was chosen.
spec fn Plan.asks_fairly(self, db: State, now: Moment) -> Bool {
  @asks.all_distinct(ask => ask.order_id) and every ask in @asks {
    db.is_waiting(Request { order_id: ask.order_id, range: ask.range })
      and is_askable(db, ask.order_id, now)
      and ask.wider == @room.widen(ask.range)
  }
}

// The plan's yeses fill as many orders as anyone's could, and each of them is needed for that.
spec fn Plan.asks_just_enough(self, db: State, now: Moment) -> Bool {
  any best: List<(Request, FreeBird)> {
    could_confirm_after(db, @room, @order_ids(), best)
      and no_others_fill_more(db, @room, now, best.size)
      and fewer_fill_less(db, @room, @order_ids(), best.size)
  }
}

// Whoever was asked, no more than `count` orders could be filled.
spec fn no_others_fill_more(db: State, room: Room, now: Moment, count: Int) -> Bool {
  every others: List<Text> {
    every rival: List<(Request, FreeBird)> {
      if others.all(id => is_askable(db, id, now))
          and could_confirm_after(db, room, others, rival) {
        rival.size <= count
      }
    }
  }
}

// Without any one of `yeses`, fewer than `count` orders could be filled.
spec fn fewer_fill_less(db: State, room: Room, yeses: [Text], count: Int) -> Bool {
  every refuser in yeses {
    every rival: List<(Request, FreeBird)> {
      if could_confirm_after(db, room, yeses.filter(id => id != refuser), rival) {
        rival.size < count
      }
    }
  }
}

// Each of these orders has gained an open question, and no order has changed in any other way.
spec fn has_asked(asks: [Ask], before: State, after: State) -> Bool {
  are_all_asked = every ask in asks {
    before.orders.row(ask.order_id) is some(order)
      and after.orders.row(ask.order_id)
        == Order { ..order, question: Question { range: ask.range, wider: ask.wider } }
  }

  are_all_asked and every id: Text {
    asks.any(ask => ask.order_id == id) or after.orders.row(id) == before.orders.row(id)
  }
}

// ## From places in lists to orders and birds

// The lists have each waiting order and each free bird of the book, once.
spec fn lists_book(db: State, waiting: [Request], birds: [FreeBird]) -> Bool {
  waiting.all_distinct(it => it.order_id)
    and birds.all_distinct(bird => bird.tag)
    and (every request: Request { waiting.has(request) == db.is_waiting(request) })
    and every bird: FreeBird { birds.has(bird) == db.is_free(bird) }
}

// `asks` has each order whose range in `wanted` isn't its own, once, and no other.
spec fn lists_asks(
  asks: [Ask],
  waiting: [Request],
  own: [WeightRange],
  wanted: [WeightRange],
) -> Bool {
  require own.size >= waiting.size, wanted.size >= waiting.size

  has_each = every order, it in waiting {
    wanted[order] == own[order] or asks.any(ask => ask.order_id == it.order_id)
  }

  has_each and asks.all_distinct(ask => ask.order_id) and every ask in asks {
    any order, it in waiting {
      wanted[order] != own[order]
        and ask == Ask { order_id: it.order_id, range: it.range, wider: wanted[order] }
    }
  }
}

proof fn filling_has_takers(
  db: State,
  room: Room,
  yeses: [Text],
  rival: [(Request, FreeBird)],
  waiting: [Request],
  birds: [FreeBird],
  ranges: [WeightRange],
) {
  require lists_book(db, waiting, birds), could_confirm_after(db, room, yeses, rival)
  require ranges == waiting.map(it => supposed(db, room, yeses, it).range)
  claim any takers: List<Int?> {
    is_matching(ranges, birds.map(it => it.weight), takers)
      and rival.size <= taken_birds(takers).size
  }

  requests = waiting.map(it => supposed(db, room, yeses, it))
  proposal.rival_has_takers(rival, requests, birds, ranges, birds.map(it => it.weight))
}

proof fn takers_have_filling(
  db: State,
  room: Room,
  yeses: [Text],
  takers: [Int?],
  waiting: [Request],
  birds: [FreeBird],
) {
  require lists_book(db, waiting, birds)
  require is_matching(
    waiting.map(it => supposed(db, room, yeses, it).range),
    birds.map(it => it.weight),
    takers,
  )
  claim any pairs: List<(Request, FreeBird)> {
    could_confirm_after(db, room, yeses, pairs) and pairs.size == taken_birds(takers).size
  }

  proposal.takers_have_pairs(takers, waiting.map(it => supposed(db, room, yeses, it)), birds)
}

proof fn wider_bounds_all(
  db: State,
  room: Room,
  now: Moment,
  waiting: [Request],
  birds: [FreeBird],
  wider: [WeightRange],
  count: Int,
) {
  require lists_book(db, waiting, birds), fills_at_most(wider, birds.map(it => it.weight), count)
  require wider.size == waiting.size,
    every order, it in waiting {
      wider[order]
        == supposed(
          db,
          room,
          if is_askable(db, it.order_id, now) { [it.order_id] } else { [] },
          it,
        ).range
    }

  claim no_others_fill_more(db, room, now, count)

  prove every others: List<Text> {
    every rival: List<(Request, FreeBird)> {
      if others.all(id => is_askable(db, id, now))
          and could_confirm_after(db, room, others, rival) {
        rival.size <= count
      }
    }
  } by {
    ranges = waiting.map(it => supposed(db, room, others, it).range)
    prove is_within(ranges, wider)
    filling_has_takers(db, room, others, rival, waiting, birds, ranges)
  }
}

proof fn each_yes_is_needed(
  db: State,
  room: Room,
  yeses: [Text],
  waiting: [Request],
  birds: [FreeBird],
  own: [WeightRange],
  found: Needed,
) {
  require lists_book(db, waiting, birds)
  require own == waiting.map(it => supposed(db, room, [], it).range)
  require found.ranges == waiting.map(it => supposed(db, room, yeses, it).range)
  require every id in yeses {
    any order, it in waiting {
      it.order_id == id and is_needed(found, own, birds.map(bird => bird.weight), order)
    }
  }

  claim fewer_fill_less(db, room, yeses, found.filled)

  prove every refuser in yeses {
    every rival: List<(Request, FreeBird)> {
      if could_confirm_after(db, room, yeses.filter(id => id != refuser), rival) {
        rival.size < found.filled
      }
    }
  } by {
    rest = yeses.filter(id => id != refuser)
    ranges = waiting.map(it => supposed(db, room, rest, it).range)
    prove is_within(ranges, found.ranges)
    filling_has_takers(db, room, rest, rival, waiting, birds, ranges)
  }
}
