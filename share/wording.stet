// How the page and the mail write weights, money and days.
import locale
import time
import ./measures { Dollars, Pounds, WeightRange }
import ./shop_details { PickupDays }

pub fn money(amount: Dollars) -> Text { locale.money(amount, "USD") }

pub fn days(pickup: PickupDays) -> Text {
  first = locale.date(pickup.first, :month_and_day)
  if pickup.first == pickup.last { return first }
  "{first} to {locale.date(pickup.last, :month_and_day)}"
}

pub fn day(date: time.Date) -> Text {
  "{locale.date(date, :short_weekday)}, {locale.date(date, :month_and_day)}"
}

// Past sales pile up from year to year, so theirs is given too.
pub fn pickup_day(date: time.Date, is_past_sale: Bool) -> Text {
  if is_past_sale { "{locale.date(date, :short_weekday)}, {locale.date(date)}" } else { day(date) }
}

pub fn weight(pounds: Pounds) -> Text { "{pounds} lb" }

pub fn range(wanted: WeightRange) -> Text { "{short(wanted.lightest)}–{short(wanted.heaviest)} lb" }

// Leaves off the zeros that end a weight's decimals.
pub fn short(pounds: Pounds) -> Text {
  (whole, hundredths) = (pounds.units / 100, pounds.units % 100)
  if hundredths == 0 { return "{whole}" }
  if hundredths % 10 == 0 { "{whole}.{hundredths / 10}" } else { "{pounds}" }
}

expect short(20) == "20" and short(12.5) == "12.5" and short(12.05) == "12.05"

// How far a weight is outside a range that doesn't accept it.
pub fn miss(wanted: WeightRange, pounds: Pounds) -> Text {
  side = if pounds < wanted.lightest { "under" } else { "over" }
  "{short(wanted.distance_to(pounds))} lb {side}"
}
