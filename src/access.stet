// Who may see and change an order. An export that takes `Staff` is for butchers alone, and any
// other gets its rows from here.
import calls
import server/backend { User }
import server/private_rows { Private }
import ./roles { Role }
import ./rows { Contact, Order }
import ./state { State }

fn is_butcher(user: User) -> Bool { user.role >= Role.butcher.rank() }

// A stranger gets the same answer as for an order that doesn't exist.
pub fn order(db: State, user: User, id: Str) -> Order {
  claim if succeeds {
    result.customer_id == user.id or user.role > Role.customer.rank()
  }

  if db.orders.get(id) is some(saved) and (saved.customer_id == user.id or is_butcher(user)) {
    return saved
  }

  fail calls.not_found("There's no such order.")
}

// The user's own orders, with their ids, oldest first.
pub fn own_orders(db: State, user: User) -> List<(Text, Order)> {
  db.orders.all_with_key(it => it.customer, user.id).to_list()
}

pub fn contact(db: State, user: User, order_id: Str) -> Contact {
  if db.contacts.get(order_id) is some(stored) and read_private(user, stored) is some(found) {
    return found
  }

  fail calls.not_found("There's no such order.")
}

pub fn read_private(user: User, stored: Private<Contact>) -> read Contact? {
  from stored

  claim (result is not none) == (stored.owner == user.id or user.role > Role.customer.rank())

  stored.read(private_rows.read_as(if is_butcher(user) { stored.owner } else { user.id }))
}
