// What a scene reads back from the server or the page, in a form that's short to compare.
import test_tabs { BrowserTab, css }
import server/scenarios { TestClient }
import ../birds
import ../board
import ../orders
import ../shown_orders { ShownOrder }

pub fn order_of(client: TestClient) -> ShownOrder { copy client.send(Server.orders.mine())[0] }

// The bird on a customer's first order, as in "A1 12.34 lb $52.45".
pub fn bird_of(client: TestClient) -> Text {
  ticket = order_of(client).ticket else return "no bird"
  "{ticket.tag} {ticket.weight} lb ${ticket.price}"
}

pub fn stock(butcher: TestClient) -> List<Text> {
  butcher.send(Server.birds.list()).map(bird => "{bird.tag} {bird.weight}")
}

pub fn delivery_of(butcher: TestClient, tag: Str) -> Text {
  butcher.send(Server.birds.list()).first_where(it => it.tag == tag)?.delivery_id
    else "no such bird"
}

// Each proposed pair, as in "Ann A1".
pub fn proposed(butcher: TestClient) -> List<Text> {
  butcher.send(Server.board.current()).proposed.map(it => "{it.order.details.name} {it.offer.tag}")
}

// Each order that's left over, between its nearest spare birds, as in "A1 Ann -".
pub fn left_over(butcher: TestClient) -> List<Text> {
  butcher.send(Server.board.current()).left_over.map(it => {
    "{it.lighter?.tag else "-"} {it.order.details.name} {it.heavier?.tag else "-"}"
  })
}

// The cells in one column of the screen's table, counting from 1.
pub fn column(tab: BrowserTab, number: Int) -> List<Text> {
  tab.texts(css("tbody tr > :nth-child({number})"))
}
