// What the shop tells everyone. A form shows the message that follows each `where`.
import json { Json }
import time
import ./measures { PricePerPound }

pub type ShopName = Text
  where not it.is_blank() and it.char_count() <= 40, "Enter a name of up to 40 characters."

pub type Directions = Text where it.char_count() <= 300, "Keep this to 300 characters."

pub data PickupDays { first: time.Date, last: time.Date }
  where 0 <= time.days_between(first, last) < 31, "Pickup has to last from 1 to 31 days."

pub data Shop {
  name: ShopName,
  price_per_pound: PricePerPound,
  pickup: PickupDays,
  directions: Directions = "",
  is_taking_orders: Bool = true,
}

// Every field is sent to visitors, so nothing private belongs in a Shop.
pub Shop is Json

// The days that an order can still be placed for.
pub fn PickupDays.left_on(self, today: time.Date) -> List<time.Date> {
  @first.through(@last).filter(day => day >= today)
}
