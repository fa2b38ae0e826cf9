import calls { Seen }
import test_tabs { css }
import server/scenarios { checkpoint, move_clock, TestClient, wait }
import ../share/releases { Reason }
import ./helpers/actions {
  asking_for, change_order, closing_now, collect_for, confirming_all, customer, deliver,
  give_answer, open_shop, release_from,
}
import ./helpers/books { one_sale, promised_book, usual_book }
import ./helpers/mailbox { first_lines, hold_mail, let_mail_through, mails_to }
import ./helpers/readings { order_of }
import ./helpers/samples { between, form_for, heavier, march }
import ./main { play }
import ./orders
import ./shown_orders { ShownOrder }

test "each customer is mailed about their own order alone" with scenarios {
  play(() => {
    (butcher, ann, bo) = (open_shop(), customer("Ann", 10, 20), customer("Bo", 8, 9))
    _ = butcher.send(Server.orders.write_in(form_for("Cy", 25, 30)))
    since = checkpoint()
    deliver(butcher, "A1 12.34 / A2 26")
    butcher.send(confirming_all(butcher))
    butcher.send(Server.orders.cancel(Seen.of(order_of(bo))))
    wait(1m)
    expect first_lines(mails_to("Ann", since))
      == ["Your turkey is tagged A1. It weighs 12.34 lb and costs $52.45."]
    expect first_lines(mails_to("Bo", since))
      == ["We've canceled your order. If that's a surprise, please call us."]
    expect since.outgoing_calls("MAIL").size == 2

    later = checkpoint()
    release_from(ann, butcher, :mistake)
    wait(1m)
    expect first_lines(mails_to("Ann", later))
      == ["We're sorry, but we confirmed bird A1 by mistake. You keep your place in the queue."]
  })
}

test "each kind of mail has its subject, and ends with the shop and the site" with scenarios {
  (event, subject) = each(
    ("confirmed", "Your turkey is confirmed"),
    ("unfit", "A change to your turkey"),
    ("asked", "A question about your turkey"),
    ("not wanted", "Your turkey order is canceled"),
    ("canceled", "Your turkey order is canceled"),
  )

  play(() => {
    (butcher, al) = (open_shop(), customer("Al", 10, 14))
    deliver(butcher, if event == "asked" { "A 14.5" } else { "A 12" })
    if event is "unfit" | "not wanted" { butcher.send(confirming_all(butcher)) }
    wait(1m)
    since = checkpoint()
    match event {
      "confirmed" => butcher.send(confirming_all(butcher))
      "unfit" => release_from(al, butcher, :unfit)
      "asked" => butcher.send(asking_for(butcher, heavier(1)))
      "not wanted" => release_from(al, butcher, :not_wanted)
      else => butcher.send(Server.orders.cancel(Seen.of(order_of(al))))
    }

    wait(1m)
    [mail] = since.outgoing_calls("MAIL") else panic("one is owed")
    expect mail.header("Subject") == subject
    expect mail.body.ends_with(
      "\nHartley & Daughters\n12 Market Street, 8 am to 5 pm.\nhttps://app.example\n"
    )
  })
}

test "a butcher's edit is on the customer's page, and isn't mailed" with scenarios, test_tabs {
  play(() => {
    (butcher, al, since) = (open_shop(), customer("Al", 10, 14), checkpoint())
    change_order(butcher, order_of(al), it => { it.range = between(10, 18) })
    change_order(butcher, order_of(al), it => { it.pickup_day = march(5) })
    wait(15m)
    expect al.open_tab("/").texts(css(".order dd")) == ["10–18 lb", "Fri, Mar 5", "Al"]
    expect since.outgoing_calls("MAIL").is_empty()
  })
}

test "a mail that's held up doesn't promise a bird that has been released" with scenarios {
  play(() => {
    (butcher, ann) = (open_shop(), customer("Ann", 10, 20))
    deliver(butcher, "A1 12.34")
    hold_mail()
    butcher.send(confirming_all(butcher))
    wait(1m)
    release_from(ann, butcher, :unfit)
    since = let_mail_through(after: 0s)
    sent = first_lines(mails_to("Ann", since))
    expect not sent.is_empty() and sent.all(line => line.contains("bird A1 wasn't fit to sell"))
  })
}

test "a customer is told why they lost a bird, even if they have another by then" with scenarios {
  play(() => {
    (butcher, ann) = one_sale()
    wait(1m)
    hold_mail()
    release_from(ann, butcher, :unfit)
    deliver(butcher, "B1 19")
    butcher.send(confirming_all(butcher))
    since = let_mail_through()
    expect first_lines(mails_to("Ann", since)).sorted() == [
      "We're sorry, but bird A1 wasn't fit to sell.",
      "Your turkey is tagged B1. It weighs 19.00 lb and costs $80.75.",
    ]
  })
}

test "a mail that's held up over a closing doesn't tell of its cancellation" with scenarios {
  play(() => {
    (butcher, ann) = (open_shop(), customer("Ann", 10, 20))
    move_clock(240h)
    hold_mail()
    deliver(butcher, "A1 12.34")
    butcher.send(confirming_all(butcher))
    release_from(ann, butcher, :unfit)
    butcher.send(closing_now(butcher))
    since = let_mail_through()
    expect order_of(ann).is_canceled_by_shop
    expect first_lines(mails_to("Ann", since)) == ["We're sorry, but bird A1 wasn't fit to sell."]
  })
}

// ## Releases after the pickup day

test "a release after the pickup day gives its reason, and asks for a call" with scenarios {
  reason = each(Reason.not_wanted, :unfit, :mistake)
  play(() => {
    (butcher, ann) = one_sale()
    wait(1m)
    move_clock(124h)  // to 13:00 UTC on March 6
    since = checkpoint()
    release_from(ann, butcher, reason)
    wait(1m)
    [mail] = mails_to("Ann", since) else panic("one is owed")
    expect mail.contains(words_for(reason, "A1")) and mail.contains("please call us")
    expect not mail.contains("keep your place")

    // Her order and her page are as they'd be on any other day.
    expect order_of(ann).stage == if reason == :not_wanted { :canceled } else { :waiting }
    expect order_of(ann).release_notice?.contains("keep your place") == (reason != :not_wanted)
  })
}

test "a release on the pickup day still says that the order keeps its place" with scenarios {
  // These are 13:00 UTC on March 4, and the last minutes of that day anywhere.
  later = each(76h, 98h + 55m)
  play(() => {
    (butcher, ann) = one_sale()
    wait(1m)
    move_clock(later)
    since = checkpoint()
    release_from(ann, butcher, :unfit)
    wait(1m)
    expect first_lines(mails_to("Ann", since))
      == ["We're sorry, but bird A1 wasn't fit to sell. You keep your place in the queue."]
    expect not mails_to("Ann", since)[0].contains("call us")
  })
}

// Returns the butcher and Al, who was mailed about bird A. It has been released as unfit at 13:00
// UTC on March 6, and that mail is held up.
fn late_release() -> (TestClient, TestClient) {
  (butcher, al) = (open_shop(), customer("Al", 10, 14))
  deliver(butcher, "A 12")
  butcher.send(confirming_all(butcher))
  wait(1m)
  move_clock(124h - 1m)
  hold_mail()
  release_from(al, butcher, :unfit)
  (butcher, al)
}

test "a late release only gives its reason to someone who has since canceled or collected"
    with scenarios {
  has_canceled = each(true, false)
  play(() => {
    (butcher, al) = late_release()
    if has_canceled {
      al.send(Server.orders.cancel(Seen.of(order_of(al))))
    } else {
      deliver(butcher, "B 13")
      butcher.send(confirming_all(butcher))
      collect_for(al, butcher)
    }

    [mail] = mails_to("Al", let_mail_through()) else panic("one is owed")
    expect mail.starts_with("We're sorry, but bird A wasn't fit to sell.\n\nThis is about")
    expect not mail.contains("call") and not mail.contains("keep your place")
  })
}

test "after a late release and another bird, both mails give that bird and ask for a call"
    with scenarios {
  play(() => {
    (butcher, _) = late_release()
    deliver(butcher, "B 13")
    butcher.send(confirming_all(butcher))
    [release, confirmation] = mails_to("Al", let_mail_through()).sorted() else panic("two are owed")
    expect confirmation.starts_with("""
      Your turkey is tagged B. It weighs 13.00 lb and costs $55.25.
      Your pickup day has passed, so please call us to arrange another, or if you don't want it.
      """)
    expect release == """
      We're sorry, but bird A wasn't fit to sell.
      We've confirmed a bird for you since then.

      {confirmation}
      """
  })
}

// ## Questions

test "each customer who's asked gets one mail, which tells only of their own order" with scenarios {
  play(() => {
    (butcher, _, _, _) = usual_book()
    since = checkpoint()
    butcher.send(asking_for(butcher, heavier(1)))
    wait(15m)
    expect since.outgoing_calls("MAIL").size == 2
    expect mails_to("Ann", since)[0].lines()[..5].join("\n") == """
      You asked for 10–12 lb. Could you take 10–13 lb? At your price today, that would cost up to $55.25.
      Neither answer promises you a bird, and you keep your place in the queue either way.
      Please answer yes or no on your page, at the link below, or call us.

      This is about your order for 10.00 to 12.00 lb.
      """
    expect first_lines(mails_to("Bo", since)) == [
      "You asked for 12–14 lb. Could you take 12–15 lb? At your price today, that would cost up to $63.75.",
    ]
  })
}

test "a question's mail has the price that its order was promised" with scenarios {
  play(() => {
    (butcher, _) = promised_book()
    wait(1m)
    since = checkpoint()
    butcher.send(asking_for(butcher, heavier(4)))
    wait(1m)
    expect first_lines(mails_to("Gus", since)) == [
      "You asked for 57–59 lb. Could you take 57–60 lb? At your price today, that would cost up to $255.00.",
    ]
  })
}

test "a list that's refused mails nobody" with scenarios {
  play(() => {
    (butcher, _, _, _) = usual_book()
    (sending, since) = (asking_for(butcher, heavier(1)), checkpoint())
    deliver(butcher, "D 11")
    expect butcher.post_call(sending).status() == 400
    wait(1m)
    expect since.outgoing_calls("MAIL").is_empty()
  })
}

test "a question that ends while its mail is held up isn't mailed" with scenarios {
  what_ann_does = each("cancels", "answers", "changes her range")
  play(() => {
    (butcher, ann, _, _) = usual_book()
    hold_mail()
    butcher.send(asking_for(butcher, heavier(1)))
    match what_ann_does {
      "cancels" => ann.send(Server.orders.cancel(Seen.of(order_of(ann))))
      "answers" => give_answer(ann, is_yes: false)
      else => change_order(ann, order_of(ann), it => { it.range = between(9, 12) })
    }

    since = let_mail_through()
    expect mails_to("Bo", since).size == 1 and since.outgoing_calls("MAIL").size == 1
  })
}

// ## Whatever becomes of an order

// Each round confirms a bird for the order and releases it, and the relay is down meanwhile or not.
data Round { is_held_up: Bool, reason: Reason }
type Rounds = List<Round> where it.size <= 4

// The pickup day ends as this round begins, or else after the last, unless it's none.
type LateRound = Int where 0 <= it <= 4

type Ending =
  | left_waiting
  | confirmed
  | collected
  | past_sale
  | canceled_by_shop
  | canceled_by_customer
  | closed

table words_for(reason: Reason, tag: Str) -> Text {
  :not_wanted | _ => "won't be collecting bird {tag}"
  :unfit      | _ => "bird {tag} wasn't fit to sell"
  :mistake    | _ => "bird {tag} by mistake"
}

// Lets any mail through that's held up. What it says of the order has to be so now.
fn read_held_mail(order: ShownOrder, is_late: Bool, is_closed: Bool = false) -> List<Text> {
  mails = mails_to("Ann", let_mail_through())
  hold_mail()
  for text in mails {
    if text.contains("You keep your place") { expect order.stage == :waiting and not is_late }
    if text.contains("canceled") { expect order.stage == :canceled }
    expect text.contains("is tagged") == (order.stage == :confirmed)
    if order.stage == :confirmed and order.ticket is some(it) {
      expect text.contains("tagged {it.tag}. It weighs {it.weight} lb and costs ${it.price}.")
    }

    // Once her day has passed, nobody who may still want a turkey is left to wait for it.
    if not is_late { expect not text.contains("day has passed") }
    if is_late and (order.stage is :waiting | :confirmed or order.is_canceled_by_shop) {
      expect text.contains("please call us")
    }

    // She has another order, so she has to be able to tell which is meant.
    expect text.contains("10.00 to 20.00 lb")
  }

  if order.stage == :confirmed or (order.is_canceled_by_shop and not is_closed) {
    expect not mails.is_empty()
  }

  mails
}

test "each release is explained, and no mail is out of date or could mean another order" (
  rounds: Rounds,
  late_round: LateRound?,
  ending: Ending,
) with scenarios {
  set_time_limit(2m)
  play(() => {
    (butcher, ann) = (open_shop(), customer("Ann", 10, 20))
    _ = ann.send(Server.orders.reserve(form_for("Ann", 30, 31)))
    deliver(butcher, "A1 11 / A2 12 / A3 13 / A4 14 / A5 15")
    move_clock(87h)  // to 12 hours before her pickup day has ended everywhere
    hold_mail()
    var mails = List<Text>(), owed = List<Text>(), is_late = false
    for number, round in rounds {
      if number == late_round {
        move_clock(24h)
        is_late = true
      }

      butcher.send(confirming_all(butcher))
      if not round.is_held_up { mails += read_held_mail(order_of(ann), is_late) }
      owed.push(words_for(round.reason, order_of(ann).ticket?.tag else panic("it has a bird")))
      release_from(ann, butcher, round.reason)
      if round.reason == :not_wanted { break }
      if not round.is_held_up { mails += read_held_mail(order_of(ann), is_late) }
    }

    if late_round is not none and not is_late {
      move_clock(24h)
      is_late = true
    }

    if order_of(ann).stage == :waiting {
      if ending is :confirmed | :collected | :past_sale { butcher.send(confirming_all(butcher)) }
      seen = Seen.of(order_of(ann))
      if ending is :collected | :past_sale { collect_for(ann, butcher) }
      if ending is :past_sale | :closed { butcher.send(closing_now(butcher)) }
      if ending == :canceled_by_shop { butcher.send(Server.orders.cancel(seen)) }
      if ending == :canceled_by_customer { ann.send(Server.orders.cancel(seen)) }
    }

    // A closing's cancellation isn't mailed.
    is_closed = ending == :closed and not rounds.any(round => round.reason == :not_wanted)
    mails += read_held_mail(order_of(ann), is_late, is_closed: is_closed)
    expect owed.filter(words => not mails.any(text => text.contains(words))) == []
  })
}
