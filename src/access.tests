import calls { Edit, Seen }
import server/access_test { Customer }
import server/scenarios { Call, TestClient, anonymous }
import server/two_worlds
import ../share/delivery { Arrival }
import ../share/measures { Weight }
import ../share/shop_details { Shop }
import ./asking
import ./birds
import ./board { Offer }
import ./closing { Figures }
import ./counter
import ./helpers/accounts { invited, joined, signed_in }
import ./helpers/actions {
  asking_for, change_order, closing_now, collect_for, confirming_all, customer, deliver,
  give_answer, open_shop, release_from, set_shop,
}
import ./helpers/readings { delivery_of, order_of }
import ./helpers/samples { between, form_for, heavier, sample_shop }
import ./main { play }
import ./orders
import ./people
import ./sales { Pairing, Pick }
import ./shown_orders { OrderForm, ShownOrder }

// This fails if a customer can see or change what's another's, or use what's only for butchers. It
// finds each export by itself, and those that are listed here are meant for everyone.
test "each route keeps users apart" with scenarios {
  set_time_limit(5m)
  access_test.run(play, set_up_users, [
    :shared("/_calls/account/join"),
    :shared("/_calls/reset/*"),
    :shared("/_calls/shop/details"),
  ])
}

// The test above lets a `:shared` route send anything. This one plays a scene twice, changing only
// a secret, and fails if any route then sends an outsider something different. The tests after it
// do the same for the book's other secrets.
test "only a butcher can tell what a customer's email address is" with scenarios {
  set_time_limit(5m)
  two_worlds.run(play, worlds => {
    (owner, (bo, _)) = (open_shop(), invited("bo"))
    _ = bo.send(Server.orders.reserve(form_for("Bo", 13, 17)))
    _ = worlds.secretly_either(
      owner: owner,
      outsiders: [bo, anonymous()],
      () => owner.post_call(Server.people.invite("Ann", "ann@example.com", :customer)),
      () => owner.post_call(Server.people.invite("Ann", "amy@example.com", :customer)),
    )
    order = order_of(bo)
    for outsider in [anonymous(), bo] { pry(outsider, order, "") }
  })
}

test "nothing about one customer's order reaches another" with scenarios {
  set_time_limit(5m)
  two_worlds.run(play, worlds => {
    (_, ann, bo) = (open_shop(), joined("ann"), joined("bo"))
    other = OrderForm { ..form_for("Amy", 18, 20), phone: "555-0199", note: "No giblets" }
    _ = worlds.secretly_either(
      owner: ann,
      outsiders: [bo, anonymous()],
      () => ann.post_call(Server.orders.reserve(form_for("Ann", 12, 15))),
      () => ann.post_call(Server.orders.reserve(other)),
    )
    _ = bo.send(Server.orders.reserve(form_for("Bo", 12, 15)))
    change_order(bo, order_of(bo), it => { it.phone = "555-0199" })
    _ = bo.post_call(Server.asking.answer(order_of(ann).id, true))
    bo.send(Server.orders.cancel(Seen.of(order_of(bo))))
    use_mailed_link()
  })
}

test "a customer who's asked can't tell how another has answered" with scenarios {
  set_time_limit(5m)
  two_worlds.run(play, worlds => {
    (butcher, ann, bo) = (open_shop(), customer("Ann", 10, 12), customer("Bo", 12, 14))
    deliver(butcher, "A1 12.5 / A2 14.8")
    (sending, known_orders) = (asking_for(butcher, heavier(1)), [order_of(ann), order_of(bo)])
    butcher.send(sending)

    // Her yes would take the bird that's proposed to him.
    _ = worlds.secretly_either(
      owner: ann,
      outsiders: [bo, anonymous()],
      () => ann.post_call(Server.asking.answer(known_orders[0].id, true)),
      () => ann.post_call(Server.asking.answer(known_orders[0].id, false)),
    )
    for outsider in [anonymous(), bo] {
      _ = outsider.post_call(sending)
      for order in known_orders { pry(outsider, order, delivery_of(butcher, "A1")) }
    }

    use_mailed_link()
    expect order_of(bo).question?.ending == :no(:customer)
  })
}

// Has a visitor set a password, since two_worlds can't make up a link that works.
fn use_mailed_link() { _ = invited("di") }

// ## What's proposed, and what's confirmed for someone else
// In each scene Ann and then Bo have ordered, and bird A1 suits them both.

type Secret =
  | delivered
  | reweighed
  | edited
  | canceled
  | confirmed
  | picked
  | collected
  | released
  | closed

// Sets the scene for a secret, and returns the call that makes it happen. Each of those changes who
// A1 is proposed to, or what has become of it.
fn prepare(secret: Secret, butcher: TestClient, ann: TestClient) -> Call {
  if secret != :delivered { deliver(butcher, "A1 14") }
  if secret == :picked { deliver(butcher, "A2 30") }
  if secret is :collected | :released | :closed { butcher.send(confirming_all(butcher)) }
  if secret == :closed { collect_for(ann, butcher) }
  order = order_of(ann)
  match secret {
    :delivered => butcher.new_call(Server.birds.receive([Arrival { tag: "A1", weight: 14 }]))
    :reweighed => butcher.new_call(
      Server.birds.reweigh("A1", delivery_of(butcher, "A1"), Edit<Weight>.of(14, 16))
    )
    :edited =>
      ann.new_call(Server.orders.change(order.id, Edit.of(order.details, form_for("Ann", 8, 9))))
    :canceled => ann.new_call(Server.orders.cancel(Seen.of(order)))
    :confirmed => butcher.new_call(confirming_all(butcher))
    :picked => {
      picks = butcher.send(Server.sales.picks(order.id))
      butcher.new_call(Server.sales.confirm_spare(Seen.of(picks[0]), true))
    }
    :collected => butcher.new_call(Server.counter.collect(Seen.of(order)))
    :released => butcher.new_call(Server.counter.release(Seen.of(order), :not_wanted))
    :closed => butcher.new_call(closing_now(butcher))
  }
}

// What an owner is shown once Ann has collected A1.
const figures_with_a1 = Figures {
  sale_count: 1,
  sales_total: 59.50,
  overdue_count: 0,
  unconfirmed_count: 0,
  uncollected_count: 0,
}

// Tries every write that's about A1 or this order, knowing all about both. two_worlds can't make up
// such arguments, and a refusal could give the secret away.
fn pry(outsider: TestClient, order: ShownOrder, delivery_id: Str) {
  (order_id, seen) = (order.id, Seen.of(order))
  offer = Offer { tag: "A1", delivery_id, weight: 14, price: 59.50 }
  pick = Pick { order_id, range: order.details.range, offer }
  _ = outsider.post_call(Server.birds.receive([Arrival { tag: "A1", weight: 14 }]))
  _ = outsider.post_call(Server.birds.reweigh("A1", delivery_id, Edit<Weight>.of(14, 15)))
  _ = outsider.post_call(Server.birds.remove("A1", delivery_id, Seen<Weight>.of(14)))
  _ = outsider.post_call(Server.sales.confirm(Seen<List<Pairing>>.of([
    Pairing { order_id, offer },
  ])))
  _ = outsider.post_call(Server.sales.confirm_spare(Seen.of(pick), true))
  _ = outsider.post_call(Server.counter.collect(seen))
  _ = outsider.post_call(Server.counter.undo_collect(seen))
  _ = outsider.post_call(Server.counter.release(seen, :mistake))
  _ = outsider.post_call(Server.closing.close(Seen.of(figures_with_a1), true))
  _ = outsider.post_call(Server.asking.answer(order_id, false))
  _ = outsider.post_call(Server.orders.write_in(form_for("Cy", 14, 14)))
  _ = outsider.post_call(Server.orders.reserve(form_for("Cy", 14, 14)))

  moved = ShownOrder { ..order, details: OrderForm { ..order.details, range: between(20, 21) } }
  _ = outsider.post_call(Server.orders.mine())
  _ = outsider.post_call(Server.orders.change(order_id, Edit.of(order.details, moved.details)))
  _ = outsider.post_call(Server.orders.change(order_id, Edit.of(moved.details, order.details)))
  _ = outsider.post_call(Server.orders.cancel(seen))
}

test "a customer can't tell what's proposed for anyone, or confirmed for another" with scenarios {
  set_time_limit(5m)
  secret = Secret.all[each(0..Secret.all.size)]
  two_worlds.run(play, worlds => {
    (butcher, ann, bo) = (open_shop(), customer("Ann", 12, 15), customer("Bo", 13, 17))
    making_secret = prepare(secret, butcher, ann)
    known_orders = [order_of(ann), order_of(bo)]
    delivery_id = delivery_of(butcher, "A1")
    var outsiders: List<TestClient> = [anonymous(), bo]

    // Ann isn't told of a proposal either, even one that's for her.
    if secret is :delivered | :reweighed { outsiders.push(ann) }
    _ = worlds.secretly(owner: butcher, outsiders, () => making_secret.send())
    for outsider in outsiders {
      for order in known_orders { pry(outsider, order, delivery_id) }
    }

    use_mailed_link()

    // Bo's own writes went through, so the two worlds didn't just agree by refusing everything.
    expect bo.send(Server.orders.mine()).map(it => it.stage.name).join(" ")
      == "canceled waiting waiting"
  })
}

// ## The set-up for the first test

// What a butcher may use comes after `except`, so a route that's added later is taken to be for
// owners.
const only_for_owners = """
  /_calls/closing/* /_calls/people/* except /_calls/people/list /_calls/people/invite /_calls/people/withdraw
  /_calls/people/set_disabled
  """

// This is called for each of two customers, on one server.
fn set_up_users(name: Str) -> Customer {
  (user, signed_out, owner) = (joined(name), joined("old-{name}"), signed_in("owner"))
  expect signed_out.post("/_calls/sign_out", "").status() == 204
  ((butcher, _), (leaver, leaver_id)) =
    (invited("butcher-{name}", :butcher), invited("left-{name}", :butcher))
  set_shop(owner, Shop { ..sample_shop(), directions: "Ask for {name}." })
  fill_book(owner, user, name)
  Customer {
    people: [user],
    staff: [copy owner, copy butcher],  // They may see every user's data.
    staff_only: [
      "/_calls/asking/preview", "/_calls/asking/send", "/_calls/birds/*", "/_calls/board/*",
      "/_calls/closing/*", "/_calls/counter/*", "/_calls/orders/book", "/_calls/orders/locked_out",
      "/_calls/orders/write_in", "/_calls/people/*", "/_calls/sales/*", "/_calls/shop/settings",
      "/_calls/shop/save",
    ],
    refused: [(signed_out, "/_calls/account/my_name"), (butcher, only_for_owners)],
    leavers: [(leaver, owner.new_call(Server.people.set_disabled(leaver_id, true)))],
  }
}

// Takes an order through each stage, so that the tests above have a working request for each route.
// It leaves the user with one order that's waiting, and one that has a bird.
fn fill_book(butcher: TestClient, user: TestClient, name: Str) {
  _ = user.send(Server.orders.reserve(form_for(name, 8, 9)))
  _ = user.send(Server.orders.reserve(form_for(name, 12, 15)))
  deliver(butcher, "{name} 14 / {name}-2 30 / {name}-3 31")
  butcher.send(confirming_all(butcher))

  picks = butcher.send(Server.sales.picks(order_of(user).id))
  butcher.send(Server.sales.confirm_spare(Seen.of(picks[0]), true))
  collect_for(user, butcher)
  butcher.send(Server.counter.undo_collect(Seen.of(order_of(user))))
  release_from(user, butcher, :unfit)

  // A spare bird that's in range needs no agreement.
  change_order(user, order_of(user), it => { it.range = between(30, 33) })
  deliver(butcher, "{name}-4 32")
  in_range = butcher.send(Server.sales.picks(order_of(user).id))
  butcher.send(Server.sales.confirm_spare(Seen.of(in_range[0]), false))
  release_from(user, butcher, :unfit)

  // No other order is near this size, so this one is asked.
  change_order(user, order_of(user), it => { it.range = between(40, 41) })
  tag = "{name}-5".upper_ascii()
  deliver(butcher, "{tag} 41.5")
  butcher.send(asking_for(butcher, heavier(0.5)))
  give_answer(user, is_yes: false)
  butcher.send(Server.birds.remove(tag, delivery_of(butcher, tag), Seen<Weight>.of(41.5)))
  change_order(user, order_of(user), it => { it.range = between(7, 9) })
}
