// The scenes' own relay can only be slow once it has the whole mail. These play the relay by hand,
// so that an order can change while its mail is on the way.
import calls { Seen }
import server/scenarios { TestClient, listen_at, move_clock, start, wait, write_bytes }
import ../share/measures { Dollars, PricePerPound }
import ../share/releases { Reason }
import ../share/room
import ./asking
import ./helpers/actions {
  asking_for, change_order, collect_for, confirming_all, customer, deliver, open_shop, release_from,
  set_price,
}
import ./helpers/mailbox { first_lines }
import ./helpers/readings { order_of }
import ./helpers/samples { between, heavier, march }
import ./main { play }
import ./orders
import ./shown_orders { OrderForm, ShownOrder }

const relay_port = 2525

// What a relay answers before it's given a mail, in order.
table Step | answer: Str {
  greeting | "220 relay"
  hello    | "250 relay"
  sender   | "250 ok"
  address  | "250 ok"
  go_ahead | "354 go ahead"
}

// Call this once everyone has joined, since their codes come by the scenes' own relay.
fn take_over_relay() {
  wait(5s)
  listen_at("slow", relay_port)
  start(["SMTP=127.0.0.1:{relay_port}"])
}

// Returns what the server sends next, or none if it hasn't called.
fn say(connection: Str, answer: Str) -> Text? {
  reply = write_bytes(connection, "{answer}\r\n".bytes, 5s)
  if reply.end is :refused { none } else { reply.bytes().utf8_lossy() }
}

// Takes the server's next call, and keeps it waiting for this step's answer.
fn hold_call(late: Step) {
  expect write_bytes("slow", [], 1s).end is not :refused
  for step in Step.all[..Int(late)] { _ = say("slow", step.answer) }
}

// Gives the rest of the answers, and returns the mail's text if the server completed it.
fn take_mail(connection: Str, steps: [Step]) -> Text? {
  var heard = ""
  for step in steps { heard = try say(connection, step.answer) }
  mail = try heard.strip_suffix("\r\n.\r\n")
  _ = say(connection, "250 taken")
  (try mail.cut_text("\r\n\r\n").1).replace("=\r\n", "").replace("\r\n", "\n")
}

fn finish_held_call(late: Step) -> List<Text> {
  mail = take_mail("slow", Step.all[Int(late)..])
  [mail].filter_map(it => it) + answer_quickly()
}

// Takes each mail at once, until the server has no more.
fn answer_quickly() -> List<Text> {
  var mails = List<Text>()
  loop {
    listen_at("quick", relay_port)
    mails.push(take_mail("quick", Step.all) else return mails)
  }
}

// Holds up the mail that has just been queued for 20 seconds, and returns all that are then taken.
fn mails_when_slow(late: Step, meanwhile: fn()) -> List<Text> {
  hold_call(late)
  wait(4s)
  meanwhile()
  quick = answer_quickly()
  wait(10s)
  quick + finish_held_call(late)
}

test "a slow relay isn't handed a bird that has been released meanwhile" with scenarios {
  (late, is_released) = (each(Step.greeting, :address), each(false, true))
  play(() => {
    (butcher, al) = (open_shop(), customer("Al", 10, 14))
    take_over_relay()
    deliver(butcher, "A 12")
    butcher.send(confirming_all(butcher))
    mails = mails_when_slow(late, () => if is_released { release_from(al, butcher, :unfit) })
    expect first_lines(mails)
      == if is_released {
        ["We're sorry, but bird A wasn't fit to sell. You keep your place in the queue."]
      } else {
        ["Your turkey is tagged A. It weighs 12.00 lb and costs $51.00."]
      }
  })
}

test "a confirmation that's overtaken by a release doesn't turn into a second cancellation"
    with scenarios {
  play(() => {
    (butcher, al) = (open_shop(), customer("Al", 10, 14))
    take_over_relay()
    deliver(butcher, "A 12")
    butcher.send(confirming_all(butcher))
    mails = mails_when_slow(:greeting, () => release_from(al, butcher, :not_wanted))
    expect first_lines(mails) == ["As you won't be collecting bird A, we've canceled your order."]
  })
}

test "a slow relay isn't handed a place in the queue, once there's another bird" with scenarios {
  play(() => {
    (butcher, al) = (open_shop(), customer("Al", 10, 14))
    deliver(butcher, "A 12 / B 13")
    butcher.send(confirming_all(butcher))
    take_over_relay()
    release_from(al, butcher, :unfit)
    mails = mails_when_slow(:greeting, () => butcher.send(confirming_all(butcher)))
    expect first_lines(mails) == [
      "Your turkey is tagged B. It weighs 13.00 lb and costs $55.25.",
      "We're sorry, but bird A wasn't fit to sell.",
    ]

    expect mails.all(mail => mail.contains("$55.25") and not mail.contains("keep your place"))
  })
}

test "a slow relay isn't handed a question that has been answered meanwhile" with scenarios {
  is_answered = each(false, true)
  play(() => {
    (butcher, al) = (open_shop(), customer("Al", 10, 14))
    take_over_relay()
    deliver(butcher, "A 14.5")
    butcher.send(asking_for(butcher, heavier(1)))
    answering = Server.asking.answer(order_of(al).id, false)
    mails = mails_when_slow(:greeting, () => if is_answered { butcher.send(answering) })
    expect mails.size == if is_answered { 0 } else { 1 }
  })
}

// ## Whatever changes while a mail is on the way

type Held = confirmation | release(Reason) | cancellation | question

type Change =
  | confirm
  | release(Reason)
  | collect
  | shop_cancels
  | customer_cancels
  | answer(is_yes: Bool)
  | widen_range
  | move_pickup
  | raise_price
  | days_pass

type Changes = List<Change> where it.size <= 4

data Story {
  butcher: TestClient,
  al: TestClient,
  price_per_pound: PricePerPound = 4.25,
  is_past_day: Bool = false,
  release_count: Int = 0,
}

// Does nothing if the order is in no state for that change.
fn Story.make(edit self, change: Change) {
  order = order_of(@al)
  match (change, order.stage) {
    (:confirm, :waiting) => {
      deliver(@butcher, "T{@release_count} 12")
      @butcher.send(confirming_all(@butcher))
    }
    (:release(reason), :confirmed) => {
      @release_count += 1
      release_from(@al, @butcher, reason)
    }
    (:collect, :confirmed) => collect_for(@al, @butcher)
    (:shop_cancels, :waiting) => @butcher.send(Server.orders.cancel(Seen.of(order)))
    (:customer_cancels, :waiting) => @al.send(Server.orders.cancel(Seen.of(order)))
    (:answer(is_yes), :waiting) if room.is_open(order.question) =>
      @al.send(Server.asking.answer(order.id, is_yes))
    (:widen_range, :waiting) => change_order(@al, order, it => { it.range = between(9, 14) })
    (:move_pickup, :waiting | :confirmed) if not @is_past_day =>
      change_order(@al, order, it => { it.pickup_day = march(5) })
    (:raise_price, _) => {
      @price_per_pound = 5
      set_price(@butcher, 5)
    }
    (:days_pass, _) if not @is_past_day => {
      @is_past_day = true
      move_clock(240h)
    }
    else => {}
  }
}

// Whatever the mail says has to be so now.
fn Story.check_true(self, mail: Str) {
  order = order_of(@al)
  OrderForm { range, pickup_day, .. } = order.details
  expect mail.contains("your order for {range.lightest} to {range.heaviest} lb")
  if mail.contains("keep your place") { expect order.stage == :waiting }
  if mail.contains("You keep your place") { expect not @is_past_day }
  if mail.contains("canceled") { expect order.stage == :canceled }
  if mail.contains("day has passed") { expect @is_past_day }
  if mail.contains("collect it, on") {
    expect not @is_past_day and mail.contains(", Mar {pickup_day.day}.")
  }

  if mail.contains("is tagged") { expect order.stage == :confirmed and tells_of(order, mail) }
  if mail.contains("Could you take") {
    expect room.is_open(order.question)
    expect mail.contains("up to ${Dollars.units(@price_per_pound.units * 15)}.")
  }
}

fn tells_of(order: ShownOrder, mail: Str) -> Bool {
  order.ticket is some(it)
    and mail.contains("tagged {it.tag}. It weighs {it.weight} lb and costs ${it.price}.")
}

test "each mail is true as the relay gets the last of it, and none that's owed is lost" (
  held: Held,
  late: Step,
  changes: Changes,
) with scenarios {
  set_time_limit(2m)
  play(() => {
    var story = Story { butcher: open_shop(), al: customer("Al", 10, 14) }
    if held is :release(_) { story.make(:confirm) }
    take_over_relay()
    match held {
      :confirmation => story.make(:confirm)
      :release(reason) => story.make(:release(reason))
      :cancellation => story.make(:shop_cancels)
      :question => {
        deliver(story.butcher, "Heavy 14.5")
        story.butcher.send(asking_for(story.butcher, heavier(1)))
      }
    }

    hold_call(late)
    var mails = List<Text>()
    for change in changes {
      story.make(change)
      for mail in answer_quickly() {
        story.check_true(mail)
        mails.push(mail)
      }
    }

    for mail in finish_held_call(late) {
      story.check_true(mail)
      mails.push(mail)
    }

    order = order_of(story.al)
    expect mails.count(mail => mail.contains("bird T")) == story.release_count
    if order.stage == :confirmed { expect mails.any(mail => tells_of(order, mail)) }
    if order.is_canceled_by_shop { expect mails.any(mail => mail.contains("canceled")) }
    if room.is_open(order.question) { expect mails.size == 1 }
  })
}
