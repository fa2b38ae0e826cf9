// The tests behind `State.rules` and `State.invariants`. Each compares the data before a change
// with the data after it, and reads only the rows that differ.
import ./state { State }

pub fn only_changes_orders_of(user_id: Str, before: State, after: State) -> Bool {
  after.orders.all_changes(before.orders, (_, _, order) => order?.customer_id == user_id)
    and after.contacts.all_old_rows(before.contacts, contact => contact.owner == user_id)
    and after.contacts.all_new_values(
      before.contacts,
      contact => contact.owner,
      id => id == user_id,
    )
}

pub fn orders_keep_their_customers(before: State, after: State) -> Bool {
  after.orders.all_changes(before.orders, (_, old_order, new_order) => {
    earlier = old_order else return true
    new_order is some(later) and later.customer_id == earlier.customer_id
  })
}
