// Starts today's server on the mail that an early version left unsent. A few lines stand in for
// that version here, and slow/upgrade.py runs the real one.
import calls { Seen }
import json
import server/jobs
import server/members
import server/private_rows { Private }
import server/rules
import server/saved_state { Tx }
import server/scenarios { checkpoint, kill, move_clock, set_peer, start, wait }
import server/store
import ../share/releases { Reason }
import ../share/shop_details { Shop }
import ./helpers/accounts { signed_in }
import ./helpers/actions { confirming_all, customer, deliver, open_shop, release_from }
import ./helpers/books { one_sale }
import ./helpers/mailbox { first_lines, hold_mail }
import ./helpers/samples { between, march, sample_shop }
import ./main { play }
import ./orders
import ./rows { Bird, BirdIndexes, Contact, Order, OrderIndexes, Release, Sale }
import ./state { UserName }
import ./counter

// Today's rules would refuse a release that doesn't save its price, so this has none.
type EarlyState {
  names: store.Table<Text, UserName> = store.Table(),
  shop: Shop? = none,
  orders: store.Table<Text, Order, store.InMemory, OrderIndexes> = store.Table(),
  contacts: store.Table<Text, Private<Contact>> = store.Table(),
  birds: store.Table<Text, Bird, store.InMemory, BirdIndexes> = store.Table(),
}

EarlyState is store.Tables

EarlyState is saved_state.Stored {
  keeps_members = true
  keeps_jobs = true
  fn rules(_before: EarlyState, _after: EarlyState, edit _tx: Tx) {}
}

const early_database = saved_state.Database<EarlyState>.new()

data EarlyUpdates {}
EarlyUpdates is jobs.Queue { name = "order_updates" }

data EarlyReleases {}
EarlyReleases is jobs.Queue { name = "order_releases" }

// The first (bc6905c) had one queue for all mail. The second (e21b1e1) gave releases their own.
type Version = first | second
type Deed = confirm(tag: Text) | release(tag: Text, reason: Reason) | cancel

const order_id = "0"

fn change_early(make: fn(edit EarlyState, edit Tx)) {
  wait(1s)
  with saved_state.Store = early_database.open_in("early", state.store_options) {
    early_database.change(rules.no_caller(), (db, tx) => make(edit db, edit tx))
    early_database.close()
  }
}

fn place_order(edit db: EarlyState, edit tx: Tx) {
  al = members.add_account(edit tx, "al@example.com", members.no_password(), early_database)
  db.shop = sample_shop()
  order = Order {
    customer_id: al.id,
    range: between(10, 14),
    pickup_day: march(4),
    placed_at: tx.now,
  }

  db.orders.insert(order_id, order)
  db.contacts.insert(order_id, Private(al.id, Contact { name: "Al", phone: "555-0100", note: "" }))
}

// If the mail isn't put off, it has gone, and leaves no job.
fn do_as(version: Version, deed: Deed, is_put_off: Bool) {
  change_early((db, tx) => {
    var order = db.orders.get(order_id) else panic("it has been placed")
    match deed {
      :confirm(tag) => {
        sale = Sale { order_id, price_per_pound: 4.25, price: 51 }
        db.birds.put(tag, Bird { weight: 12, arrived_at: tx.now, sale })
      }
      :release(tag, reason) => {
        db.birds.remove(tag)
        order.last_release = Release { tag, reason, at: tx.now }
        if reason == :not_wanted { order.canceled_by = :shop }
      }
      :cancel => order.canceled_by = :shop
    }

    db.orders.put(order_id, order)
    if not is_put_off { return }
    if version == :second and deed is :release(tag, reason) {
      value = json.fill(`{"order_id":?,"tag":?,"reason":?}`, order_id, tag, reason.name)
      EarlyReleases {}.add(edit tx, "shop", value)
    } else {
      EarlyUpdates {}.add(edit tx, "shop", order_id)
    }
  })
}

test "a release that the first version hadn't mailed is explained, and no other" with scenarios {
  is_put_off = each(true, false)
  play(() => {
    change_early((db, tx) => place_order(edit db, edit tx))
    do_as(:first, :confirm("A"), false)
    do_as(:first, :release("A", :unfit), is_put_off)
    since = checkpoint()
    start(["DATA=early"])
    wait(1m)
    explained = since.outgoing_calls("MAIL").map(sent => sent.contains("A wasn't fit to sell"))
    expect explained == if is_put_off { [true] } else { [] }
  })
}

// A bird is confirmed and then released, and the relay may put off either mail.
data Round { is_sale_put_off: Bool, reason: Reason, is_release_put_off: Bool }
type Rounds = List<Round> where 1 <= it.size <= 3
type LastDeed = confirm | cancel

test "an upgrade sends the mail that's owed, once, and none that had gone" (
  version: Version,
  rounds: Rounds,
  last: (LastDeed, Bool)?,
  is_released_again: Bool,
) with scenarios {
  set_time_limit(2m)
  play(() => {
    change_early((db, tx) => place_order(edit db, edit tx))
    var lost_tags = List<Text>(), is_canceled = false
    for number, round in rounds {
      tag = "T{number}"
      do_as(version, :confirm(tag), round.is_sale_put_off)
      do_as(version, :release(tag, round.reason), round.is_release_put_off)

      // The first version kept nothing of a release once its order had another.
      if version == :first { lost_tags.clear() }
      if round.is_release_put_off { lost_tags.push(tag) }
      is_canceled = round.reason == :not_wanted
      if is_canceled { break }
    }

    var owed = lost_tags.map(tag => "bird {tag}")
    if not is_canceled and last is some((deed, is_put_off)) {
      do_as(version, if deed == :confirm { :confirm("LAST") } else { :cancel }, is_put_off)
      if is_put_off {
        owed.push(if deed == :confirm { "tagged LAST" } else { "If that's a surprise" })
      }
    }

    // The relay is still down when today's version starts, and that starts more than once.
    set_peer("smtp", :down, optional: true)
    since = checkpoint()
    start(["DATA=early"])
    butcher = signed_in("owner")
    if is_released_again and butcher.send(Server.orders.book())[0].stage == :waiting {
      deliver(butcher, "NEW 12")
      butcher.send(confirming_all(butcher))
      butcher.send(Server.counter.release(Seen.of(butcher.send(Server.orders.book())[0]), :unfit))
      owed.push("bird NEW")
    }

    kill()
    start([])
    set_peer("smtp", :ok, optional: true)
    wait(1m)
    start([])
    wait(1m)
    lines = first_lines(since.outgoing_calls("MAIL").map(sent => sent.body))
    expect owed.filter(words => lines.count(line => line.contains(words)) != 1) == []
    expect lines.size == owed.size
  })
}

// ## A start that isn't an upgrade

test "a restart keeps a mail that was queued while the clock was set back" with scenarios {
  play(() => {
    (butcher, ann) = one_sale()
    release_from(ann, butcher, :mistake)
    wait(1m)
    hold_mail()
    move_clock(-1h)
    butcher.send(confirming_all(butcher))
    start([])
    since = checkpoint()
    set_peer("smtp", :ok)
    wait(1m)
    expect since.outgoing_calls("MAIL").map(sent => sent.contains("is tagged A1")) == [true]
  })
}

test "a restart doesn't give a mail another three days" with scenarios {
  play(() => {
    (butcher, _) = (open_shop(), customer("Ann", 10, 20))
    deliver(butcher, "A1 12")
    hold_mail()
    butcher.send(confirming_all(butcher))
    wait(48h, jumps: 10)
    start([])
    wait(48h, jumps: 10)
    since = checkpoint()
    set_peer("smtp", :ok, optional: true)
    wait(15m, jumps: 10)
    expect since.outgoing_calls("MAIL").is_empty()
  })
}
