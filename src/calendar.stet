// The shop has no time zone, so the server counts a day as passed once it has ended everywhere.
import time

// No time zone is more than 12 hours behind UTC, so the shop's own today is never before this.
pub fn earliest_today(now: Moment) -> time.Date { time.date(now - 12h) }
