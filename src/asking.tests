import server/scenarios { TestClient, anonymous, move_clock }
import ../share/measures { Pounds }
import ../share/room { Amount }
import ../share/wording
import ./birds { deliver }
import ./board { proposed }
import ./main { play }
import ./orders { between, customer, form_for }
import ./shop { open_shop }

pub fn heavier(amount: Amount) -> Room { Room { direction: :heavier, amount } }
pub fn lighter(amount: Amount) -> Room { Room { direction: :lighter, amount } }

// Returns the butcher, Ann, Bo and Cy. Bo is proposed A, Cy is proposed C, and Ann is left over.
pub fn usual_book() -> (TestClient, TestClient, TestClient, TestClient) {
  butcher = open_shop()
  (ann, bo, cy) = (customer("Ann", 10, 12), customer("Bo", 12, 14), customer("Cy", 20, 22))
  deliver(butcher, "A 12.5 / B 14.8 / C 21")
  (butcher, ann, bo, cy)
}

// Each order that would be asked, as in "Ann 10–13 lb".
pub fn listed(butcher: TestClient, room: Room) -> List<Text> {
  butcher.send(Server.asking.preview(room)).listed
    .map(it => "{it.order.details.name} {wording.range(it.wider)}")
}

// How many are left over now, and how many would be after every yes.
pub fn left_over_counts(butcher: TestClient, room: Room) -> (Int, Int) {
  plan = butcher.send(Server.asking.preview(room)).plan
  (plan.left_over_now, plan.left_over_after)
}

test "one end of a range moves, and stops at 2 or 60 lb" {
  expect heavier(1.5).widen(between(10, 12.25)) == between(10, 13.75)
  expect lighter(1.5).widen(between(10, 12.25)) == between(8.5, 12.25)
  expect heavier(4).widen(between(57, 59)) == between(57, 60)
  expect lighter(4).widen(between(3, 5)) == between(2, 5)
}

test "only those whose yes is needed are listed" with scenarios {
  play(() => {
    (butcher, _, _, _) = usual_book()
    expect listed(butcher, heavier(0.5)) == [] and left_over_counts(butcher, heavier(0.5)) == (1, 1)
    expect listed(butcher, heavier(3)) == ["Ann 10–15 lb"]
    expect listed(butcher, heavier(1)) == ["Ann 10–13 lb", "Bo 12–15 lb"]
    expect left_over_counts(butcher, heavier(1)) == (1, 0)
    expect listed(butcher, lighter(4)) == []
  })
}

test "of those proposed a bird, the newest is the one that's asked" with scenarios {
  play(() => {
    butcher = open_shop()
    for (name, heaviest) in [("Di", 14), ("Ed", 14), ("Flo", 12)] {
      _ = butcher.send(Server.orders.write_in(form_for(name, 10, Pounds.units(heaviest * 100))))
    }

    deliver(butcher, "A 11 / B 11.5 / C 15")
    expect proposed(butcher) == ["Di A", "Ed B"] and listed(butcher, heavier(1)) == ["Ed 10–15 lb"]
  })
}

test "nobody is listed once their pickup day has ended everywhere" with scenarios {
  play(() => {
    (butcher, _, _, _) = usual_book()
    move_clock(98h + 59m)  // to 11:59 UTC on March 5
    expect listed(butcher, heavier(1)).size == 2
    move_clock(1m)
    expect listed(butcher, heavier(1)) == []
  })
}

test "only a butcher sees a list, and only for 0.5 to 4 lb in half pounds" with scenarios {
  play(() => {
    (butcher, ann, _, _) = usual_book()
    expect ann.post_call(Server.asking.preview(heavier(1))).status() == 403
    expect anonymous().post_call(Server.asking.preview(heavier(1))).status() == 401
    for (amount, status) in [("0", 400), ("0.75", 400), ("4.5", 400), ("0.5", 200), ("4", 200)] {
      body = `{"room": {"direction": "heavier", "amount": ` + amount + "}}"
      expect butcher.post("/_calls/asking/preview", body).status() == status
    }
  })
}
