// The first version (bc6905c) had one queue for all of an order's mail. That queue now carries only
// confirmations and cancellations, so a release that was left unsent there has to be moved.
import server/backend { Tx }
import server/jobs { Job, Queue }
import server/rules
import ./order_mail { ConfirmationsAndCancellations, job_owner }
import ./rows { Release }
import ./state { database, State }

// Call this before serving, while each order's last release is still the one that was left.
pub fn requeue_early_releases() {
  database.change(rules.no_caller(), (db, tx) => {
    unsent = take_all_jobs(edit tx).map(job => (job.value, kind_of(db, job)))

    // This puts the jobs back as they were. Adding them again would give each another three days.
    if unsent.all(((_, kind)) => kind is :confirmation_or_cancellation) { return tx.rollback() }

    for (order_id, kind) in unsent {
      match kind {
        :confirmation_or_cancellation =>
          order_mail.queue_confirmation_or_cancellation(edit tx, order_id)
        :release(early) => order_mail.queue_release(edit tx, order_id, early.tag, early.reason)
        :overtaken => {}
      }
    }
  })
}

// A queue only shows its first job, so they have to be taken out to be read.
fn take_all_jobs(edit tx: Tx) -> List<Job<Text>> {
  var taken = List<Job<Text>>()
  while ConfirmationsAndCancellations {}.first_for(tx, job_owner) is some(job) {
    ConfirmationsAndCancellations {}.cancel(edit tx, job)
    taken.push(job)
  }

  taken
}

type JobKind =
  | confirmation_or_cancellation
  | release(Release)
  | overtaken  // It's older than an early release, and could only repeat a later job's mail.

// Only the early versions saved a release without its price, and its own job has its time.
fn kind_of(db: State, job: Job<Text>) -> JobKind {
  if db.orders.get(job.value)?.last_release is some(release) and release.price_per_pound is none {
    if job.added_at == release.at { return :release(release) }
    if job.added_at < release.at { return :overtaken }
  }

  :confirmation_or_cancellation
}
