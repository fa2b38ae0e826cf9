// Plain values, for tests with or without a server.
import time
import ../../share/measures { Weight, WeightRange }
import ../../share/room { Amount, Room }
import ../../share/shop_details { PickupDays, Shop }
import ../shown_orders { OrderForm }

pub fn between(lightest: Weight, heaviest: Weight) -> WeightRange {
  WeightRange { lightest, heaviest }
}

// A scene starts on Monday, March 1.
pub fn march(day: Int) -> time.Date { time.Date.of(2027, 3, day) else panic("no such day") }

pub fn sample_shop() -> Shop {
  Shop {
    name: "Hartley & Daughters",
    price_per_pound: 4.25,
    pickup: PickupDays { first: march(3), last: march(5) },
    directions: "12 Market Street, 8 am to 5 pm.",
  }
}

pub fn form_for(name: Str, lightest: Weight, heaviest: Weight) -> OrderForm {
  OrderForm { range: between(lightest, heaviest), pickup_day: march(4), name, phone: "555-0100" }
}

pub fn heavier(amount: Amount) -> Room { Room { direction: :heavier, amount } }
pub fn lighter(amount: Amount) -> Room { Room { direction: :lighter, amount } }
