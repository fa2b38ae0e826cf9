// What people do in a scene, by calling the server. Unless it's given an order, a helper acts on
// the customer's first. One that's named like `confirming_all` only returns its call, so that a
// scene can send that late, twice or as someone else.
import calls { Edit, ExportCall, Seen }
import server/scenarios { TestClient }
import ../../share/delivery
import ../../share/measures { PricePerPound, Weight }
import ../../share/releases { Reason }
import ../../share/room { Room }
import ../../share/shop_details { Shop }
import ../asking
import ../birds
import ../board
import ../closing
import ../counter
import ../orders
import ../sales { Pairing }
import ../shop
import ../shown_orders { OrderForm, ShownOrder }
import ./accounts { joined, signed_in }
import ./readings { order_of }
import ./samples { form_for, sample_shop }

// Sets up the shop, and returns its butcher.
pub fn open_shop() -> TestClient {
  butcher = signed_in("owner")
  set_shop(butcher, sample_shop())
  butcher
}

pub fn set_shop(butcher: TestClient, wanted: Shop) {
  _ = butcher.send(Server.shop.save(Edit.of(butcher.send(Server.shop.details()), some(wanted))))
}

pub fn set_price(butcher: TestClient, price_per_pound: PricePerPound) {
  set_shop(butcher, Shop { ..sample_shop(), price_per_pound })
}

// Has someone join and reserve a turkey.
pub fn customer(name: Str, lightest: Weight, heaviest: Weight) -> TestClient {
  client = joined(name)
  _ = client.send(Server.orders.reserve(form_for(name, lightest, heaviest)))
  client
}

pub fn change_order(client: TestClient, seen: ShownOrder, make_edit: fn(edit OrderForm)) {
  var wanted = copy seen.details
  make_edit(edit wanted)
  _ = client.send(Server.orders.change(seen.id, Edit.of(seen.details, wanted)))
}

// Enters birds that are written as in "A1 14.2 / A2 9".
pub fn deliver(butcher: TestClient, list: Str) {
  pasted = delivery.read_list(list.replace("/", "\n"))
  expect pasted.problems.is_empty()
  butcher.send(Server.birds.receive(pasted.arrivals))
}

// The call that sends the list, as it stands now.
pub fn asking_for(butcher: TestClient, room: Room) -> ExportCall<()> {
  Server.asking.send(Seen.of(butcher.send(Server.asking.preview(room)).plan))
}

pub fn give_answer(client: TestClient, is_yes: Bool) {
  client.send(Server.asking.answer(order_of(client).id, is_yes))
}

// The call that confirms the whole proposal, as it stands now.
pub fn confirming_all(butcher: TestClient) -> ExportCall<()> {
  pairs = butcher.send(Server.board.current()).proposed
  Server.sales.confirm(Seen.of(pairs.map(it => Pairing { order_id: it.order.id, offer: it.offer })))
}

pub fn release_from(client: TestClient, butcher: TestClient, reason: Reason) {
  butcher.send(Server.counter.release(Seen.of(order_of(client)), reason))
}

pub fn collect_for(client: TestClient, butcher: TestClient) {
  butcher.send(Server.counter.collect(Seen.of(order_of(client))))
}

// The call that closes the holiday, with the figures as they stand now.
pub fn closing_now(owner: TestClient, removes_unconfirmed: Bool = true) -> ExportCall<()> {
  Server.closing.close(Seen.of(owner.send(Server.closing.figures())), removes_unconfirmed)
}
