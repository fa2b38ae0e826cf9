// The shop's name, price and pickup days.
import calls { Edit }
import server/backend { Staff, User }
import ../share/shop_details { Shop }
import ./state { State }

export query details(_user: User?, db: State) -> Shop? by anyone { db.shop }

// The same, for the screen that edits them, which only a butcher can open.
export query settings(_: Staff, db: State) -> Shop? { db.shop }

// allow(mass-assignment): A butcher is meant to set every field.
export mutation save(_: Staff, edit db: State, change: Edit<Shop?>) -> Shop? {
  db.shop = change.over(db.shop) else fail calls.invalid("Fill in the shop's details.")
  db.shop
}
