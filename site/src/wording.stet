// How the page writes money and days.
import locale
import ../../share/measures { Dollars }
import ../../share/shop_details { PickupDays }

pub fn money(amount: Dollars) -> Text { locale.money(amount, "USD") }

pub fn days(pickup: PickupDays) -> Text {
  first = locale.date(pickup.first, :month_and_day)
  if pickup.first == pickup.last { return first }
  "{first} to {locale.date(pickup.last, :month_and_day)}"
}
