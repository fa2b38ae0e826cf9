// Tells a customer by mail when the shop confirms or releases their bird, cancels their order, or
// asks them for more room.
import error
import json { Json }
import messages
import smtp
import server/backend { Tx }
import server/jobs
import server/mail
import server/rules
import ../share/releases { Reason }
import ../share/wording
import ./mail_settings
import ./rows { Order, Release }
import ./shown_orders { Ticket }
import ./state { database, State }

data Updates {}
Updates is jobs.Queue { name = "order_updates" }

// An order keeps only its last release, so each one's job has to hold what's to be said of it.
data Released { order_id: Text, tag: Text, reason: Reason }
Released is Json { is_saved = true }

data Releases {}

Releases is jobs.Queue {
  name = "order_releases"
  Value = Released
}

data Questions {}
Questions is jobs.Queue { name = "order_questions" }

type Topic = update | release(Released) | question

data News { subject: Text, text: Text }
data Letter { to: Text, subject: Text, text: Text }

const canceled_subject = "Your turkey order is canceled"

// A job holds only the order's id, so a mail that's been held up never tells of a bird that has
// since been released.
pub fn queue(edit tx: Tx, order_id: Str) { Updates {}.add(edit tx, "shop", order_id) }

pub fn queue_release(edit tx: Tx, order_id: Str, tag: Str, reason: Reason) {
  Releases {}.add(edit tx, "shop", Released { order_id, tag, reason })
}

pub fn queue_question(edit tx: Tx, order_id: Str) { Questions {}.add(edit tx, "shop", order_id) }

// The first version queued a release as an update. This gives each one that's unsent a job of its
// own, so call it before serving, while the order's last release is still that one.
pub fn upgrade_queue() {
  database.change(rules.no_caller(), (db, tx) => {
    var has_upgraded = false
    for job in take_updates(edit tx) {
      release = early_release(db, job.value)
      if release is some(early) and job.added_at <= early.at {
        // The release's own job has its time. An older one could only repeat a later job's mail.
        if job.added_at == early.at { queue_release(edit tx, job.value, early.tag, early.reason) }
        has_upgraded = true
      } else {
        queue(edit tx, job.value)
      }
    }

    // Otherwise each restart would give the jobs another three days.
    if not has_upgraded { tx.rollback() }
  })
}

// A queue only shows its first job, so they have to be taken out to be read.
fn take_updates(edit tx: Tx) -> List<jobs.Job<Text>> {
  var taken = List<jobs.Job<Text>>()
  while Updates {}.first_for(tx, "shop") is some(job) {
    Updates {}.cancel(edit tx, job)
    taken.push(job)
  }

  taken
}

// Only the early versions saved a release without its price.
fn early_release(db: State, order_id: Str) -> Release? {
  release = try db.orders.get(order_id)?.last_release
  if release.price_per_pound is none { release } else { none }
}

// These run until the server stops.
pub fn send_updates() {
  Updates {}.run_calls(database, :one_peer, job => send(job.value, :update))
}

pub fn send_releases() {
  Releases {}.run_calls(database, :one_peer, job => send(job.value.order_id, :release(job.value)))
}

pub fn send_questions() {
  Questions {}.run_calls(database, :one_peer, job => send(job.value, :question))
}

// The relay may be slow, so the letter is written again just before its last line is sent. If it
// has changed, the relay discards what it has, and the job starts over.
fn send(order_id: Str, topic: Topic) {
  letter = letter_now(order_id, topic) else return
  mailer = mail_settings.mailer()
  address =
    smtp.Address.parse_international(letter.to) else fail jobs.give_up(error.other("bad address"))
  message = smtp.Mail {
    sender: smtp.Mailbox { name: "", address: mailer.sender },
    to: [smtp.Mailbox { name: "", address }],
    subject: letter.subject,
    text: letter.text,
  }

  var has_changed = false
  verdict = mail.try_send_smtp_if(mailer.relay, "", message, () => {
    has_changed = letter_now(order_id, topic) != letter
    not has_changed
  })

  if has_changed { fail jobs.again_in(0s) }
  jobs.require_sent(verdict)
}

// Returns none if no mail is owed, as things stand.
fn letter_now(order_id: Str, topic: Topic) -> Letter? {
  db = database.state()
  order = db.orders.get(order_id) else panic("orders are never removed")
  account = try database.members().get(try order.customer_id)
  if account.disabled { return none }

  ticket = shown_orders.ticket_for(db, order_id)
  news = with Intl = messages.English {} {
    match topic {
      :update => try news_of(order, ticket)
      :release(lost) => news_of_release(lost, order, ticket)
      :question => try news_of_question(db, order_id, order)
    }
  }

  about = "This is about your order for {order.range.lightest} to {order.range.heaviest} lb."
  signature = "{db.shop?.name else ""}\n{db.shop?.directions else ""}\n{mail_settings.site_url()}"
  Letter {
    to: account.name,
    subject: news.subject,
    text: "{news.text}\n\n{about}\n\n{signature}\n",
  }
}

// Mails can arrive in any order, so this also says if the order has a bird again.
fn news_of_release(lost: Released, order: Order, ticket: Ticket?) -> News {
  subject = if lost.reason == :not_wanted { canceled_subject } else { "A change to your turkey" }
  is_late = order.is_past_its_day(Clock.now())
  if ticket is none and order.canceled_by is none and not is_late {
    return News { subject, text: releases.explain(lost.reason, lost.tag) }
  }

  var text = releases.what_happened(lost.reason, lost.tag)
  if ticket is not none and news_of(order, ticket) is some(since) {
    text += "\nWe've confirmed a bird for you since then.\n\n{since.text}"
  }

  // A closing cancels such an order with no mail, so this may be the last that they hear.
  if ticket is none and order.canceled_by != :customer and is_late {
    text += "\nYour pickup day has passed, so please call us about your order."
  }

  News { subject, text }
}

// An order that's waiting again has no news, since its release has a mail of its own.
fn news_of(order: Order, ticket: Ticket?) -> News? {
  if ticket is some(bird) {
    if bird.collected_at is not none { return none }
    pickup = if order.is_past_its_day(Clock.now()) {
      "Your pickup day has passed, so please call us to arrange another, or if you don't want it."
    } else {
      "Please pay when you collect it, on {wording.day(order.pickup_day)}."
    }

    text = "Your turkey is tagged {bird.tag}. It weighs {bird.weight} lb and costs ${bird.price}.\n"
      + pickup
    return News { subject: "Your turkey is confirmed", text }
  }

  // A job from before a closing or a release mustn't tell of what that canceled.
  if order.canceled_by != :shop or order.last_release?.reason == :not_wanted { return none }
  News {
    subject: canceled_subject,
    text: "We've canceled your order. If that's a surprise, please call us.",
  }
}

fn news_of_question(db: State, order_id: Str, order: Order) -> News? {
  question = try order.open_question()
  per_pound = db.price_per_pound_for(order_id) catch _ { panic("a shop with orders is set up") }
  text = question.paragraphs(per_pound).map(pieces => pieces.map(it => it.text).join("")).join("\n")
  News {
    subject: "A question about your turkey",
    text: "{text}\nPlease answer yes or no on your page, at the link below, or call us.",
  }
}
