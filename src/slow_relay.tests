// The scenes' own relay can only be slow once it has the whole mail. These play the relay by hand,
// so that an order can change while its mail is on the way.
import server/scenarios { close, listen_at, start, wait, write_bytes }
import ./asking { asking_for, heavier }
import ./birds { deliver }
import ./main { play }
import ./orders { customer, order_of }
import ./sales { confirming_all, release_from }
import ./shop { open_shop }

const relay_port = 2525

// What a relay answers before it's given a mail, in order.
table Step | answer: Str {
  greeting | "220 relay"
  hello    | "250 relay"
  sender   | "250 ok"
  address  | "250 ok"
  go_ahead | "354 go ahead"
}

// Call this once everyone has joined, since their codes come by the scenes' own relay.
fn take_over_relay() {
  wait(5s)
  listen_at("slow", relay_port)
  start(["SMTP=127.0.0.1:{relay_port}"])
}

// Returns what the server sends next, or none if it hasn't called.
fn say(connection: Str, answer: Str) -> Text? {
  reply = write_bytes(connection, "{answer}\r\n".bytes, 5s)
  if reply.end is :refused { none } else { reply.bytes().utf8_lossy() }
}

// Takes the server's next call, and keeps it waiting for this step's answer.
fn hold_call(late: Step) {
  expect write_bytes("slow", [], 1s).end is not :refused
  for step in Step.all[..Int(late)] { _ = say("slow", step.answer) }
}

// Gives the rest of the answers, and returns the mail's text if the server completed it.
fn take_mail(connection: Str, steps: [Step]) -> Text? {
  var heard = ""
  for step in steps { heard = try say(connection, step.answer) }
  mail = try heard.strip_suffix("\r\n.\r\n")
  _ = say(connection, "250 taken")
  (try mail.cut_text("\r\n\r\n").1).replace("=\r\n", "").replace("\r\n", "\n")
}

fn finish_held_call(late: Step) -> List<Text> {
  mail = take_mail("slow", Step.all[Int(late)..])
  [mail].filter_map(it => it) + answer_quickly()
}

// Takes each mail at once, until the server has no more.
fn answer_quickly() -> List<Text> {
  var mails = List<Text>()
  loop {
    listen_at("quick", relay_port)
    mails.push(take_mail("quick", Step.all) else return mails)
  }
}

// Holds up the mail that has just been queued for 20 seconds, and returns all that are then taken.
fn mails_when_slow(late: Step, meanwhile: fn()) -> List<Text> {
  hold_call(late)
  wait(4s)
  meanwhile()
  quick = answer_quickly()
  wait(10s)
  quick + finish_held_call(late)
}

fn first_lines(mails: [Text]) -> List<Text> { mails.map(mail => Text(mail.lines()[0])) }

test "a slow relay isn't handed a bird that has been released meanwhile" with scenarios {
  (late, is_released) = (each(Step.greeting, :address), each(false, true))
  play(() => {
    (butcher, al) = (open_shop(), customer("Al", 10, 14))
    take_over_relay()
    deliver(butcher, "A 12")
    butcher.send(confirming_all(butcher))
    mails = mails_when_slow(late, () => if is_released { release_from(al, butcher, :unfit) })
    expect first_lines(mails)
      == if is_released {
        ["We're sorry, but bird A wasn't fit to sell. You keep your place in the queue."]
      } else {
        ["Your turkey is tagged A. It weighs 12.00 lb and costs $51.00."]
      }
  })
}

test "a slow relay isn't handed a place in the queue, once there's another bird" with scenarios {
  play(() => {
    (butcher, al) = (open_shop(), customer("Al", 10, 14))
    deliver(butcher, "A 12 / B 13")
    butcher.send(confirming_all(butcher))
    take_over_relay()
    release_from(al, butcher, :unfit)
    mails = mails_when_slow(:greeting, () => butcher.send(confirming_all(butcher)))
    expect first_lines(mails) == [
      "Your turkey is tagged B. It weighs 13.00 lb and costs $55.25.",
      "We're sorry, but bird A wasn't fit to sell.",
    ]

    expect mails.all(mail => mail.contains("$55.25") and not mail.contains("keep your place"))
  })
}

test "a slow relay isn't handed a question that has been answered meanwhile" with scenarios {
  is_answered = each(false, true)
  play(() => {
    (butcher, al) = (open_shop(), customer("Al", 10, 14))
    take_over_relay()
    deliver(butcher, "A 14.5")
    butcher.send(asking_for(butcher, heavier(1)))
    answering = Server.asking.answer(order_of(al).id, false)
    mails = mails_when_slow(:greeting, () => if is_answered { butcher.send(answering) })
    expect mails.size == if is_answered { 0 } else { 1 }
  })
}
