import time
import server/scenarios { TestClient, move_clock }
import ../share/measures { Weight }
import ../share/shop_details { PickupDays, Shop }
import ./account { joined, signed_in }
import ./birds { deliver }
import ./board { proposed }
import ./counter { collect_for }
import ./main { play }
import ./orders { form_for, OrderForm }
import ./sales { bird_of, confirming_all }
import ./shop { sample_shop, set_shop }

fn november(day: Int) -> time.Date { time.Date.of(2027, 11, day) else panic("no such day") }
fn december(day: Int) -> time.Date { time.Date.of(2027, 12, day) else panic("no such day") }

fn set_pickup(owner: TestClient, first: time.Date, last: time.Date) {
  set_shop(owner, Shop { ..sample_shop(), pickup: PickupDays { first, last } })
}

fn customer_for(
  pickup_day: time.Date,
  name: Str,
  lightest: Weight,
  heaviest: Weight,
) -> TestClient {
  client = joined(name)
  details = OrderForm { ..form_for(name, lightest, heaviest), pickup_day }
  _ = client.send(Server.orders.reserve(details))
  client
}

// Returns the shop's owner, on November 20.
fn open_in_november() -> TestClient {
  move_clock(24h * 264)
  owner = signed_in("admin")
  set_pickup(owner, november(22), november(24))
  owner
}

// Goes on to December 1, and returns Ann, Bo and Cy. Ann has collected bird 1, bird 2 is spare, Bo
// went without, and Cy has ordered for the next holiday.
fn run_first_holiday(owner: TestClient) -> (TestClient, TestClient, TestClient) {
  (ann, bo) = (customer_for(november(24), "Ann", 10, 12), customer_for(november(24), "Bo", 20, 22))
  deliver(owner, "1 11 / 2 15")
  owner.send(confirming_all(owner))
  collect_for(ann, owner)
  move_clock(24h * 11)
  set_pickup(owner, december(22), december(24))
  (ann, bo, customer_for(december(23), "Cy", 20, 22))
}

// Does all that an owner can to put a holiday behind them, which so far is nothing.
pub fn end_holiday(_owner: TestClient) {}

test "the last holiday doesn't spoil the next" with scenarios {
  play(() => {
    owner = open_in_november()
    (ann, _, _) = run_first_holiday(owner)
    end_holiday(owner)
    deliver(owner, "1 21 / 2 13")
    expect proposed(owner) == ["Cy 1"] and bird_of(ann) == "1 11.00 lb $46.75"
  })
}
