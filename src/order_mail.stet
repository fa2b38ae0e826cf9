// Tells a customer by mail when the shop confirms or releases their bird, or cancels their order.
import error
import smtp
import server/backend { Tx }
import server/jobs
import server/mail
import ../share/releases
import ./mail_settings
import ./rows { Order }
import ./state { database, State }

data Updates {}
Updates is jobs.Queue { name = "order_updates" }

data News { subject: Text, text: Text }

// A job holds only the order's id, so a mail that's been held up never tells of a bird that has
// since been released.
pub fn queue(edit tx: Tx, order_id: Str) { Updates {}.add(edit tx, "shop", order_id) }

// Runs until the server stops.
pub fn send_queued() {
  Updates {}.run_calls(database, :one_peer, job => send(job.value))
}

fn send(order_id: Str) {
  db = database.state()
  order = db.orders.get(order_id) else return
  account = database.members().get(order.customer_id else return) else return
  news = news_of(db, order_id, order) else return
  if account.disabled { return }

  mailer = mail_settings.mailer()
  address = smtp.Address.parse_international(account.name)
    else fail jobs.give_up(error.other("bad address"))
  message = smtp.Mail {
    sender: smtp.Mailbox { name: "", address: mailer.sender },
    to: [smtp.Mailbox { name: "", address }],
    subject: news.subject,
    text: "{news.text}\n\n{db.shop?.name else ""}\n{db.shop?.directions else ""}\n{mail_settings.site_url()}\n",
  }

  with mail.Transport = mailer.relay { jobs.require_sent(mail.try_send("", message)) }
}

fn news_of(db: State, order_id: Str, order: Order) -> News? {
  if db.bird_for(order_id) is some((tag, bird)) and bird.sale is some(sale) {
    if sale.collected_at is not none { return none }
    text = "Your turkey is tagged {tag}. It weighs {bird.weight} lb and costs ${sale.price}.\n"
      + "Please pay when you collect it, on {order.pickup_day}."
    return News { subject: "Your turkey is confirmed", text }
  }

  if order.canceled_by == :customer { return none }
  if order.canceled_by == :shop {
    return News {
      subject: "Your turkey order is canceled",
      text: "We've canceled your order. If that's a surprise, please call us.",
    }
  }

  release = try order.last_release
  News { subject: "A change to your turkey", text: releases.explain(release.reason, release.tag) }
}
