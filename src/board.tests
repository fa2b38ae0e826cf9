import calls { Seen }
import server/scenarios { TestClient }
import ./birds { deliver }
import ./main { play }
import ./orders { between, change_order, customer, order_of }
import ./shop { open_shop }

// Each proposed pair, as in "Ann A1".
pub fn proposed(butcher: TestClient) -> List<Text> {
  butcher.send(Server.board.current()).proposed.map(it => "{it.order.details.name} {it.offer.tag}")
}

// Each order that's left over, between its nearest spare birds, as in "A1 Ann -".
pub fn left_over(butcher: TestClient) -> List<Text> {
  butcher.send(Server.board.current()).left_over.map(it => {
    "{it.lighter?.tag else "-"} {it.order.details.name} {it.heavier?.tag else "-"}"
  })
}

test "the nearest weights leave out the birds that are proposed to others" with scenarios {
  play(() => {
    butcher = open_shop()
    _ = (customer("Ann", 10, 12), customer("Bo", 13, 15), customer("Cy", 22, 24))
    expect left_over(butcher) == ["- Ann -", "- Bo -", "- Cy -"]
    deliver(butcher, "A1 20 / A2 11.9 / A3 8 / A4 9.5 / A5 15.01")
    expect proposed(butcher) == ["Ann A2"]
    expect left_over(butcher) == ["A4 Bo A5", "A1 Cy -"]
  })
}

test "an order keeps its place when it's changed, and gives it up when it's canceled"
    with scenarios {
  play(() => {
    (butcher, ann, _) = (open_shop(), customer("Ann", 10, 12), customer("Bo", 13, 15))
    deliver(butcher, "A1 14")
    expect proposed(butcher) == ["Bo A1"]
    change_order(ann, order_of(ann), it => { it.range = between(10, 20) })
    expect proposed(butcher) == ["Ann A1"]
    ann.send(Server.orders.cancel(Seen.of(order_of(ann))))
    expect proposed(butcher) == ["Bo A1"] and left_over(butcher).is_empty()
  })
}
