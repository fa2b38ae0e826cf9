// The books that scenes in several files start from.
import server/scenarios { TestClient }
import ./actions {
  asking_for, confirming_all, customer, deliver, open_shop, release_from, set_price,
}
import ./samples { heavier }

// Returns the butcher and Ann, for whom bird A1 has been confirmed.
pub fn one_sale() -> (TestClient, TestClient) {
  (butcher, ann) = (open_shop(), customer("Ann", 10, 20))
  deliver(butcher, "A1 12.34")
  butcher.send(confirming_all(butcher))
  (butcher, ann)
}

// Returns the butcher, Ann, Bo and Cy. Bo is proposed A, Cy is proposed C, and Ann is left over.
pub fn usual_book() -> (TestClient, TestClient, TestClient, TestClient) {
  butcher = open_shop()
  (ann, bo, cy) = (customer("Ann", 10, 12), customer("Bo", 12, 14), customer("Cy", 20, 22))
  deliver(butcher, "A 12.5 / B 14.8 / C 21")
  (butcher, ann, bo, cy)
}

// The usual book, once Ann has been asked for 10–13 lb and Bo for 12–15 lb.
pub fn asked_book() -> (TestClient, TestClient, TestClient, TestClient) {
  (butcher, ann, bo, cy) = usual_book()
  butcher.send(asking_for(butcher, heavier(1)))
  (butcher, ann, bo, cy)
}

// Returns the butcher and Gus, who was promised $4.25 a pound. It's now $9, and bird G is 60 lb.
pub fn promised_book() -> (TestClient, TestClient) {
  (butcher, gus) = (open_shop(), customer("Gus", 57, 59))
  deliver(butcher, "F 58")
  butcher.send(confirming_all(butcher))
  set_price(butcher, 9)
  release_from(gus, butcher, :unfit)
  deliver(butcher, "G 60")
  (butcher, gus)
}
