// Which days have passed. The shop has no time zone, so a day only has once it's ended everywhere.
import time

// No time zone is more than 12 hours behind UTC, so the shop's own today is never before this.
pub fn earliest_today(now: Moment) -> time.Date { time.date(now - 12h) }
