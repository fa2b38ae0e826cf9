import ./helpers/samples { between }
import ./helpers/weights { weight_at, WeightStep }

test "both ends of a first range count, and nothing beyond them" {
  expect first_range_matching([between(13, 16)], [between(14, 16)], [13.99, 14]) == [none, some(0)]
  (ranges, firsts) = ([between(10, 13), between(11, 12.5)], [between(10, 12), between(11, 12.5)])
  expect first_range_matching(ranges, firsts, [12, 12.01]) == [some(0), some(1)]
}

test "other orders move along to free a bird in a first range" {
  ranges = [between(10, 14), between(10, 12), between(12, 14)]
  firsts = [between(14, 14), between(10, 12), between(12, 14)]
  expect first_range_matching(ranges, firsts, [10, 12, 14]) == [some(1), some(2), some(0)]
}

test "a first range costs nobody their bird, even if a newer order could be filled in their place" {
  ranges = [between(13, 16), between(15, 16), between(13, 13.5)]
  firsts = [between(14, 16), between(15, 16), between(13, 13.5)]
  expect first_range_matching(ranges, firsts, [13.5, 15]) == [some(0), some(1)]
}

test "an older order's first range comes before those of two newer ones" {
  ranges = [between(10, 12), between(10, 14), between(11, 13)]
  firsts = [between(11, 12), between(13, 14), between(11, 12)]
  expect first_range_matching(ranges, firsts, [10, 11, 13]) == [some(1), some(0), some(2)]
}

// ## Against a slow model

type WeightSteps = List<WeightStep> where it.size <= 6

// An order whose first range is from `a` to `b`, and which has given that many steps of room.
data Drawn { a: WeightStep, b: WeightStep, room: WeightStep, is_heavier: Bool }
type DrawnOrders = List<Drawn> where it.size <= 6

data Book { ranges: List<WeightRange>, firsts: List<WeightRange>, weights: List<Weight> }

fn book_of(drawn: DrawnOrders, steps: WeightSteps) -> Book {
  var book = Book { ranges: [], firsts: [], weights: steps.map(it => weight_at(it)).sorted() }
  for order in drawn {
    (low, high) = (min(order.a, order.b), max(order.a, order.b))
    (down, up) = if order.is_heavier { (0, order.room) } else { (order.room, 0) }
    book.firsts.push(between(weight_at(low), weight_at(high)))
    book.ranges.push(between(weight_at(low - down), weight_at(high + up)))
  }

  book
}

fn Book.takers(self) -> List<Int?> { first_range_matching(@ranges, @firsts, @weights) }

// What's left once `order` has `bird`.
fn Book.without(self, order: Int, bird: Int) -> Book {
  Book {
    ranges: @ranges[..order] + @ranges[order + 1..],
    firsts: @firsts[..order] + @firsts[order + 1..],
    weights: @weights[..bird] + @weights[bird + 1..],
  }
}

// For each order, whether it has a bird, and whether that's in its first range.
data Outcome { filled: List<Bool> = [], in_first: List<Bool> = [] }

// Tries every matching. The best fills the most, then the oldest, and then gives the oldest their
// first ranges.
fn Book.best_outcome(self) -> Outcome {
  range = @ranges.first() else return Outcome {}
  skipped = Book { ranges: @ranges[1..], firsts: @firsts[1..], weights: @weights }.best_outcome()
  var outcomes: List<Outcome> = [
    Outcome { filled: [false] + skipped.filled, in_first: [false] + skipped.in_first },
  ]
  for bird, weight in @weights {
    if weight < range.lightest or weight > range.heaviest { continue }
    rest = @without(0, bird).best_outcome()
    is_in_first = @firsts[0].lightest <= weight <= @firsts[0].heaviest
    outcomes.push(Outcome { filled: [true] + rest.filled, in_first: [is_in_first] + rest.in_first })
  }

  outcomes.max_by(it => (it.filled.count(is_filled => is_filled), copy it.filled, copy it.in_first))
    else never
}

test "the same orders get their first ranges as by trying every matching" (
  drawn: DrawnOrders,
  steps: WeightSteps,
) {
  book = book_of(drawn, steps)
  (takers, wanted) = (book.takers(), book.best_outcome())
  for order, first in book.firsts {
    bird = takers.find(order)
    expect (bird is not none) == wanted.filled[order]
    expect (bird is some(it) and first.accepts(book.weights[it])) == wanted.in_first[order]
  }
}

test "nobody would rather have a spare bird" (drawn: DrawnOrders, steps: WeightSteps) {
  book = book_of(drawn, steps)
  takers = book.takers()
  for bird, taker in takers {
    order = taker else continue
    suiting = List
      .filled_by(takers.size, it => it)
      .filter(
        it => (it == bird or takers[it] is none) and book.ranges[order].accepts(book.weights[it])
      )
    expect suiting.min_by(it => (not book.firsts[order].accepts(book.weights[it]), it)) == bird
  }
}

test "with no first ranges, it's the plain matching" (drawn: DrawnOrders, steps: WeightSteps) {
  Book { ranges, weights, .. } = book_of(drawn, steps)
  expect first_range_matching(ranges, ranges, weights) == best_matching(ranges, weights)
}

// Matches what's left once `order` has `bird`. The other orders keep their numbers.
fn Book.takers_without(self, order: Int, bird: Int) -> List<Int?> {
  rest = @without(order, bird).takers()
  rest.map(taker => taker.map(other => if other < order { other } else { other + 1 }))
}

test "confirming one pair leaves the others as they were" (drawn: DrawnOrders, steps: WeightSteps) {
  book = book_of(drawn, steps)
  takers = book.takers()
  for bird, taker in takers {
    order = taker else continue
    expect book.takers_without(order, bird) == takers[..bird] + takers[bird + 1..]
  }
}

test "giving someone a spare bird costs nobody else theirs" (
  drawn: DrawnOrders,
  steps: WeightSteps,
) {
  book = book_of(drawn, steps)
  takers = book.takers()
  for bird, taker in takers {
    if taker is not none { continue }
    for order in 0..book.ranges.size {
      rest = book.takers_without(order, bird)
      expect takers.all(other => other is none or other == order or rest.has(other))
    }
  }
}
