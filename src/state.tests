// These tests break each rule on purpose. The mutations never do, so nothing else would notice if
// a rule were weakened or removed.
import ./shop { sample_shop }

// Returns whether the rules let `user_id` make this edit. Only "butcher" is on the staff.
fn is_allowed(user_id: Str, make_edit: fn(edit State)) -> Bool {
  role = if user_id == "butcher" { Role.butcher } else { Role.customer }
  before = State { shop: sample_shop() }
  var after = copy before, tx = saved_state.fake_tx(user_id, Moment.epoch(), role.rank())
  make_edit(edit after)
  saved_state.run_rules(before, after, edit tx)
  tx.broken_rule is none
}

test "only a butcher can set someone else's name" {
  expect is_allowed(each("ann", "butcher"), db => db.names.put("ann", "Ann"))
  expect not is_allowed("bo", db => db.names.put("ann", "Ann"))
}

test "only a butcher changes the shop" {
  cheap = Shop { ..sample_shop(), price_per_pound: 0.01 }
  expect is_allowed("butcher", db => { db.shop = cheap })
  expect not is_allowed("ann", db => { db.shop = cheap })
}
