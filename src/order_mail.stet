// Queues and sends the mail about an order. letters.stet says which is owed, and words it.
import error
import json { Json }
import smtp
import server/backend { Tx }
import server/jobs
import server/mail
import ../share/releases { Reason }
import ./letters { Letter, Topic }
import ./mail_settings
import ./state { database }

// A job holds only the order's id, so a mail that's been held up never tells of a bird that has
// since been released. Saved jobs are found by the queue's name, so that can't change.
pub data ConfirmationsAndCancellations {}
pub ConfirmationsAndCancellations is jobs.Queue { name = "order_updates" }

// An order keeps only its last release, so each one's job has to hold what's to be said of it.
data Released { order_id: Text, tag: Text, reason: Reason }
Released is Json { is_saved = true }

data Releases {}

Releases is jobs.Queue {
  name = "order_releases"
  Value = Released
}

data Questions {}
Questions is jobs.Queue { name = "order_questions" }

// Every job has this owner, so they all wait in one line.
pub const job_owner = "shop"

pub fn queue_confirmation_or_cancellation(edit tx: Tx, order_id: Str) {
  ConfirmationsAndCancellations {}.add(edit tx, job_owner, order_id)
}

pub fn queue_release(edit tx: Tx, order_id: Str, tag: Str, reason: Reason) {
  Releases {}.add(edit tx, job_owner, Released { order_id, tag, reason })
}

pub fn queue_question(edit tx: Tx, order_id: Str) { Questions {}.add(edit tx, job_owner, order_id) }

// These run until the server stops.
pub fn send_confirmations_and_cancellations() {
  ConfirmationsAndCancellations {}.run_calls(database, :one_peer, job => {
    send(job.value, :confirmation_or_cancellation)
  })
}

pub fn send_releases() {
  Releases {}.run_calls(database, :one_peer, job => {
    Released { order_id, tag, reason } = job.value
    send(order_id, :release(tag, reason))
  })
}

pub fn send_questions() {
  Questions {}.run_calls(database, :one_peer, job => send(job.value, :question))
}

// The relay may be slow, so the letter is written again just before its last line is sent. If it
// has changed, the relay discards what it has, and the job starts over.
fn send(order_id: Str, topic: Topic) {
  (to, letter) = mail_now(order_id, topic) else return
  mailer = mail_settings.mailer()
  address = smtp.Address.parse_international(to) else fail jobs.give_up(error.other("bad address"))
  message = smtp.Mail {
    sender: smtp.Mailbox { name: "", address: mailer.sender },
    to: [smtp.Mailbox { name: "", address }],
    subject: letter.subject,
    text: letter.text,
  }

  var has_changed = false
  verdict = mail.try_send_smtp_if(mailer.relay, "", message, () => {
    has_changed = mail_now(order_id, topic) != (to, letter)
    not has_changed
  })

  if has_changed { fail jobs.again_in(0s) }
  jobs.require_sent(verdict)
}

// Returns the customer's address and their letter, or none if they can't be mailed or none is owed.
fn mail_now(order_id: Str, topic: Topic) -> (Text, Letter)? {
  db = database.state()
  order = db.orders.get(order_id) else panic("orders are never removed")
  account = try database.members().get(try order.customer_id)
  if account.disabled { return none }
  (account.name, try letters.letter_for(db, order_id, order, topic, Clock.now()))
}
