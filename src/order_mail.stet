// Tells a customer by mail when the shop confirms or releases their bird, cancels their order, or
// asks them for more room.
import error
import json { Json }
import smtp
import server/backend { Tx }
import server/jobs
import server/mail
import server/rules
import ../share/releases { Reason }
import ./letters { Letter, Topic }
import ./mail_settings
import ./rows { Release }
import ./state { database, State }

data Updates {}
Updates is jobs.Queue { name = "order_updates" }

// An order keeps only its last release, so each one's job has to hold what's to be said of it.
data Released { order_id: Text, tag: Text, reason: Reason }
Released is Json { is_saved = true }

data Releases {}

Releases is jobs.Queue {
  name = "order_releases"
  Value = Released
}

data Questions {}
Questions is jobs.Queue { name = "order_questions" }

// A job holds only the order's id, so a mail that's been held up never tells of a bird that has
// since been released.
pub fn queue(edit tx: Tx, order_id: Str) { Updates {}.add(edit tx, "shop", order_id) }

pub fn queue_release(edit tx: Tx, order_id: Str, tag: Str, reason: Reason) {
  Releases {}.add(edit tx, "shop", Released { order_id, tag, reason })
}

pub fn queue_question(edit tx: Tx, order_id: Str) { Questions {}.add(edit tx, "shop", order_id) }

// The first version queued a release as an update. This gives each one that's unsent a job of its
// own, so call it before serving, while the order's last release is still that one.
pub fn upgrade_queue() {
  database.change(rules.no_caller(), (db, tx) => {
    var has_upgraded = false
    for job in take_updates(edit tx) {
      release = early_release(db, job.value)
      if release is some(early) and job.added_at <= early.at {
        // The release's own job has its time. An older one could only repeat a later job's mail.
        if job.added_at == early.at { queue_release(edit tx, job.value, early.tag, early.reason) }
        has_upgraded = true
      } else {
        queue(edit tx, job.value)
      }
    }

    // Otherwise each restart would give the jobs another three days.
    if not has_upgraded { tx.rollback() }
  })
}

// A queue only shows its first job, so they have to be taken out to be read.
fn take_updates(edit tx: Tx) -> List<jobs.Job<Text>> {
  var taken = List<jobs.Job<Text>>()
  while Updates {}.first_for(tx, "shop") is some(job) {
    Updates {}.cancel(edit tx, job)
    taken.push(job)
  }

  taken
}

// Only the early versions saved a release without its price.
fn early_release(db: State, order_id: Str) -> Release? {
  release = try db.orders.get(order_id)?.last_release
  if release.price_per_pound is none { release } else { none }
}

// These run until the server stops.
pub fn send_updates() {
  Updates {}.run_calls(database, :one_peer, job => send(job.value, :confirmation_or_cancellation))
}

pub fn send_releases() {
  Releases {}.run_calls(database, :one_peer, job => {
    Released { order_id, tag, reason } = job.value
    send(order_id, :release(tag, reason))
  })
}

pub fn send_questions() {
  Questions {}.run_calls(database, :one_peer, job => send(job.value, :question))
}

// The relay may be slow, so the letter is written again just before its last line is sent. If it
// has changed, the relay discards what it has, and the job starts over.
fn send(order_id: Str, topic: Topic) {
  (to, letter) = mail_now(order_id, topic) else return
  mailer = mail_settings.mailer()
  address = smtp.Address.parse_international(to) else fail jobs.give_up(error.other("bad address"))
  message = smtp.Mail {
    sender: smtp.Mailbox { name: "", address: mailer.sender },
    to: [smtp.Mailbox { name: "", address }],
    subject: letter.subject,
    text: letter.text,
  }

  var has_changed = false
  verdict = mail.try_send_smtp_if(mailer.relay, "", message, () => {
    has_changed = mail_now(order_id, topic) != (to, letter)
    not has_changed
  })

  if has_changed { fail jobs.again_in(0s) }
  jobs.require_sent(verdict)
}

// Returns the customer's address and their letter, or none if they can't be mailed or none is owed.
fn mail_now(order_id: Str, topic: Topic) -> (Text, Letter)? {
  db = database.state()
  order = db.orders.get(order_id) else panic("orders are never removed")
  account = try database.members().get(try order.customer_id)
  if account.disabled { return none }
  (account.name, try letters.letter_for(db, order_id, order, topic, Clock.now()))
}
