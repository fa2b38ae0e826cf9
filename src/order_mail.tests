import calls { Seen }
import server/scenarios { Checkpoint, checkpoint, set_peer, wait }
import ./birds { deliver }
import ./counter
import ./main { play }
import ./orders { customer, form_for, order_of }
import ./sales { confirming_all, one_sale }
import ./shop { open_shop }

// The first line of each mail to them.
fn mail_to(name: Str, since: Checkpoint) -> List<Text> {
  since.outgoing_calls("MAIL {name}").map(sent => Text(sent.body.lines()[0]))
}

test "each customer is mailed about their own order alone" with scenarios {
  play(() => {
    (butcher, ann, bo) = (open_shop(), customer("Ann", 10, 20), customer("Bo", 8, 9))
    _ = butcher.send(Server.orders.write_in(form_for("Cy", 25, 30)))
    since = checkpoint()
    deliver(butcher, "A1 12.34 / A2 26")
    butcher.send(confirming_all(butcher))
    butcher.send(Server.orders.cancel(Seen.of(order_of(bo))))
    wait(1m)
    expect mail_to("Ann", since)
      == ["Your turkey is tagged A1. It weighs 12.34 lb and costs $52.45."]
    expect mail_to("Bo", since)
      == ["We've canceled your order. If that's a surprise, please call us."]
    expect since.outgoing_calls("MAIL").size == 2

    later = checkpoint()
    butcher.send(Server.counter.release(Seen.of(order_of(ann)), :mistake))
    wait(1m)
    expect mail_to("Ann", later)
      == ["We're sorry, but we confirmed bird A1 by mistake. You keep your place in the queue."]
  })
}

test "a mail that's held up doesn't promise a bird that has been released" with scenarios {
  play(() => {
    (butcher, ann) = (open_shop(), customer("Ann", 10, 20))
    deliver(butcher, "A1 12.34")
    set_peer("smtp", :down)
    butcher.send(confirming_all(butcher))
    wait(1m)
    butcher.send(Server.counter.release(Seen.of(order_of(ann)), :unfit))
    since = checkpoint()
    set_peer("smtp", :ok)
    wait(15m)
    sent = mail_to("Ann", since)
    expect not sent.is_empty() and sent.all(line => line.contains("bird A1 wasn't fit to sell"))
  })
}

test "a customer is told why they lost a bird, even if they have another by then" with scenarios {
  play(() => {
    (butcher, ann) = one_sale()
    wait(1m)
    set_peer("smtp", :down)
    butcher.send(Server.counter.release(Seen.of(order_of(ann)), :unfit))
    deliver(butcher, "B1 19")
    butcher.send(confirming_all(butcher))
    wait(1m)
    since = checkpoint()
    set_peer("smtp", :ok)
    wait(15m)
    expect mail_to("Ann", since).sorted() == [
      "We're sorry, but bird A1 wasn't fit to sell.",
      "Your turkey is tagged B1. It weighs 19.00 lb and costs $80.75.",
    ]
  })
}
