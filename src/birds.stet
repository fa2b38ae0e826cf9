// The birds that have been delivered.
import calls { Edit, Seen }
import fields
import server/backend { Staff, Tx, User }
import ../share/delivery { Arrival }
import ../share/measures { Weight }
import ./access
import ./rows { Bird }
import ./state { State }

const max_per_delivery = 500

pub type BirdStatus = collected | confirmed | proposed | spare

// `customer` is who it's proposed or confirmed for.
pub data ListedBird {
  key tag: Text,
  delivery_id: Text,
  weight: Weight,
  arrived_at: Moment,
  status: BirdStatus,
  customer: Text?,
}

pub ListedBird is fields.Fields

export query list(butcher: Staff, db: State) -> List<ListedBird> {
  plan = db.proposal()
  proposed_for = Map.of(plan.pairs, ((request, bird)) => (bird.tag, request.order_id))
  db.birds.all().to_list().map(((tag, bird)) => {
    order_id: Text? = if bird.sale is some(sale) { sale.order_id } else { proposed_for.get(tag) }
    ListedBird {
      tag,
      delivery_id: bird.delivery_id,
      weight: bird.weight,
      arrived_at: bird.arrived_at,
      status: status_of(bird, is_proposed: proposed_for.has(tag)),
      customer: order_id.map(id => access.contact(db, User.of_staff(butcher), id).name),
    }
  })
}

fn status_of(bird: Bird, is_proposed: Bool) -> BirdStatus {
  if bird.sale?.collected_at is not none { return :collected }
  if bird.sale is not none { return :confirmed }
  if is_proposed { :proposed } else { :spare }
}

export mutation receive(_: Staff, edit db: State, edit tx: Tx, arrivals: List<Arrival>) {
  // Each bird is saved at its own weight, which is what its price comes from.
  claim if succeeds {
    every it in arrivals { db.birds.row(it.tag.upper_ascii())?.weight == it.weight }
  }

  // It changes no order, and no bird that was already in the book.
  claim identical(db.orders, old db.orders)
  claim every tag: Text {
    if (old db).birds.row(tag) is some(earlier) { db.birds.row(tag) == earlier }
  }

  if not 1 <= arrivals.size <= max_per_delivery {
    fail calls.invalid("Enter from 1 to {max_per_delivery} birds at a time.")
  }

  delivery_id = tx.new_id()
  var entered = Set<Text>()
  for arrival in arrivals {
    tag = arrival.tag.upper_ascii()
    if entered.has(tag) {
      fail calls.invalid("Tag {tag} is listed twice, so nothing was added.")
    }

    if db.birds.has(tag) {
      fail calls.invalid("Tag {tag} is already in the book, so nothing was added.")
    }

    db.birds.insert(tag, Bird { weight: arrival.weight, arrived_at: tx.now, delivery_id })
    entered.add(tag)
  }
}

export mutation reweigh(
  _: Staff,
  edit db: State,
  tag: Text,
  delivery_id: Text,
  weight: Edit<Weight>,
) -> Weight {
  claim identical(db.orders, old db.orders) and db.birds.differs_only_at(old db.birds, tag)
  claim if succeeds {
    (old db).birds.row(tag) is some(earlier)
      and earlier.delivery_id == delivery_id
      and weight.over(earlier.weight) returns typed
      and db.birds.row(tag) == Bird { ..earlier, weight: typed }
  }

  var bird = unsold(db, tag, delivery_id)
  bird.weight = weight.over(bird.weight)
  db.birds.put(tag, bird)
  bird.weight
}

export mutation remove(
  _: Staff,
  edit db: State,
  tag: Text,
  delivery_id: Text,
  weight: Seen<Weight>,
) {
  claim identical(db.orders, old db.orders) and db.birds.differs_only_at(old db.birds, tag)
  claim if succeeds { db.birds.row(tag) is none }
  claim if succeeds and (old db).birds.row(tag) is some(earlier) {
    earlier.delivery_id == delivery_id
  }

  if not db.birds.has(tag) { return }
  weight.check_unchanged(unsold(db, tag, delivery_id).weight)
  db.birds.remove(tag)
}

// A tag isn't enough to go by, since a new bird may have been given it since a screen was drawn.
pub fn unsold(db: State, tag: Str, delivery_id: Str) -> Bird {
  gone = calls.not_found("That bird is no longer in the book.")
  bird = db.birds.get(tag) else fail gone
  if bird.delivery_id != delivery_id { fail gone }
  if bird.sale is not none {
    fail calls.invalid("Bird {tag} has been confirmed for a customer.")
  }

  bird
}
