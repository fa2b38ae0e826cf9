// Proves that a customer learns nothing about a bird that isn't confirmed for them. A proposal is
// made of such birds, and so is anyone else's sale. Nothing calls this code.
import calls { Edit, Seen }
import server/backend { Tx, User }
import ./access
import ./asking
import ./orders
import ./roles { Role }
import ./rows { Bird }
import ./shown_orders { OrderForm, ShownOrder }
import ./state { State }

type Outcome<T, E> = replied(T) | refused(E)

fn outcome<T, E>(call: fn() -> T fails E) -> Outcome<T, E> {
  :replied(call() catch refusal { return :refused(refusal) })
}

// This doesn't ask access.stet, or a mistake there would change the rule along with the code.
fn is_hidden_from(user: User, db: State, bird: Bird?) -> Bool {
  if user.role > Role.customer.rank() { return false }
  sale = bird?.sale else return true
  db.orders.get(sale.order_id)?.customer_id != user.id
}

fn set_bird(edit db: State, tag: Str, bird: Bird?) {
  if bird is some(row) { db.birds.put(tag, row) } else { db.birds.remove(tag) }
}

// Adding, changing or removing a hidden bird makes no difference to a customer's list of orders.
pub fn hidden_bird_changes_no_list(
  edit db: State,
  user: User,
  tag: Str,
  other: Bird?,
) -> ProofOnly<Bool> fails nothing {
  claim result

  if not is_hidden_from(user, db, db.birds.get(tag)) or not is_hidden_from(user, db, other) {
    return proof_only(true)
  }

  before = outcome(() => orders.mine(user, db))
  spec earlier = db
  set_bird(edit db, tag, other)
  prove every id: Text {
    if db.orders.row(id)?.customer_id == user.id { db.has_bird(id) == earlier.has_bird(id) }
  }

  prove identical(access.own_orders(db, user), access.own_orders(earlier, user))

  after = outcome(() => orders.mine(user, db))
  prove if before is :replied(a) and after is :replied(b) {
    every i in 0..a.size { identical(a[i], b[i]) }
  }

  proof_only(identical(before, after))
}

// Every mutation of the book that a customer may call. Add a case for each new one.
pub type Write =
  | reserve(OrderForm)
  | change(id: Text, edited: Edit<OrderForm>)
  | cancel(Seen<ShownOrder>)
  | answer(id: Text, is_yes: Bool)

// allow(lost-edit): This only finds out whether the write is refused.
fn attempt(db: State, tx: Tx, user: User, write: Write) {
  var own_db = copy db, own_tx = copy tx
  match write {
    :reserve(details) => _ = orders.reserve(user, edit own_db, edit own_tx, details)
    :change(id, edited) => _ = orders.change(user, edit own_db, edit own_tx, id, edited)
    :cancel(seen) => orders.cancel(user, edit own_db, edit own_tx, seen)
    :answer(id, is_yes) => asking.answer(user, edit own_db, id, is_yes)
  }
}

// Nor does it decide whether one of their writes is refused, or why.
pub fn hidden_bird_changes_no_refusal(
  edit db: State,
  tx: Tx,
  user: User,
  write: Write,
  tag: Str,
  other: Bird?,
) -> ProofOnly<Bool> fails nothing {
  claim result

  if not is_hidden_from(user, db, db.birds.get(tag)) or not is_hidden_from(user, db, other) {
    return proof_only(true)
  }

  before = outcome(() => attempt(db, tx, user, write))
  spec earlier = db
  set_bird(edit db, tag, other)
  prove every id: Text {
    if db.orders.row(id)?.customer_id == user.id { db.has_bird(id) == earlier.has_bird(id) }
  }

  // The limit on waiting orders counts only their own.
  spec own = access.own_orders(db, user)
  prove every (id, _) in own { db.has_bird(id) == earlier.has_bird(id) }
  prove shown_orders.count_waiting(db, own) == shown_orders.count_waiting(earlier, own)
  after = outcome(() => attempt(db, tx, user, write))

  // Each kind of write is taken in turn.
  prove if write is :cancel(_) { identical(before, after) }
  prove if write is :answer(_, _) { identical(before, after) }
  prove if write is :change(_, _) { identical(before, after) }
  prove if write is :reserve(_) { identical(before, after) }
  proof_only(identical(before, after))
}
