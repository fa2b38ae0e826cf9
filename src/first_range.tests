// What's proposed after a yes to more room. The price is $4.25 a pound.
import calls { Seen }
import test_tabs { css }
import server/scenarios { TestClient, kill, start, wait }
import ./asking
import ./birds
import ./helpers/actions {
  asking_for, change_order, confirming_all, customer, deliver, give_answer, open_shop, release_from,
  set_price,
}
import ./helpers/readings { bird_of, column, order_of }
import ./helpers/samples { between, heavier, lighter }
import ./main { play }
import ./sales { Pairing }
import ./board

// Returns the butcher and Ed, who wants 14–16 lb and has been asked for 13–16 lb to reach bird F.
fn ed_is_asked() -> (TestClient, TestClient) {
  (butcher, ed) = (open_shop(), customer("Ed", 14, 16))
  deliver(butcher, "F 13.5")
  butcher.send(asking_for(butcher, lighter(1)))
  (butcher, ed)
}

fn eds_book() -> (TestClient, TestClient) {
  (butcher, ed) = ed_is_asked()
  give_answer(ed, is_yes: true)
  (butcher, ed)
}

// Each proposed pair, as in "Ed F $57.38", with the lightest bird first.
fn offers(butcher: TestClient) -> List<Text> {
  butcher.send(Server.board.current()).proposed
    .map(it => "{it.order.details.name} {it.offer.tag} ${it.offer.price}")
}

fn spare(butcher: TestClient) -> List<Text> {
  butcher.send(Server.birds.list()).filter(it => it.status == :spare).map(it => it.tag)
}

test "the lightest bird in a first range is proposed once there is one, whoever gave the yes"
    with scenarios {
  is_by_butcher = each(false, true)
  play(() => {
    (butcher, ed) = ed_is_asked()
    (if is_by_butcher { butcher } else { ed }).send(Server.asking.answer(order_of(ed).id, true))
    answered = order_of(ed)
    expect offers(butcher) == ["Ed F $57.38"]
    deliver(butcher, "G 15 / H 14")
    expect offers(butcher) == ["Ed H $59.50"] and spare(butcher) == ["F", "G"]
    kill()
    start([])
    expect offers(butcher) == ["Ed H $59.50"] and spare(butcher) == ["F", "G"]
    expect order_of(ed) == answered

    butcher.send(confirming_all(butcher))
    expect bird_of(ed) == "H 14.00 lb $59.50"
    expect order_of(ed).details == answered.details and order_of(ed).question == answered.question
  })
}

test "a bird in the extra room can't be confirmed from an old screen, but can be picked"
    with scenarios {
  play(() => {
    (butcher, ed) = eds_book()
    confirming_f = confirming_all(butcher)
    deliver(butcher, "G 15")
    expect offers(butcher) == ["Ed G $63.75"]
    expect butcher.send(confirming_f) fails e and e.message.starts_with("The proposal has changed")

    pick = copy butcher.send(Server.sales.picks(order_of(ed).id))[0]
    butcher.send(Server.sales.confirm_spare(Seen.of(pick), false))
    expect bird_of(ed) == "F 13.50 lb $57.38" and order_of(ed).details.range == between(13, 16)
  })
}

test "a first range takes a bird from another order, and either can be confirmed alone"
    with scenarios {
  confirmed = each(0, 1)
  play(() => {
    ((butcher, _), _) = (eds_book(), customer("Jo", 13, 16))
    deliver(butcher, "G 15")
    wanted: List<Text> = ["Jo F $57.38", "Ed G $63.75"]
    expect offers(butcher) == wanted

    row = copy butcher.send(Server.board.current()).proposed[confirmed]
    pairing = Pairing { order_id: row.order.id, offer: row.offer }
    butcher.send(Server.sales.confirm(Seen<List<Pairing>>.of([pairing])))
    expect offers(butcher) == [wanted[1 - confirmed]]
  })
}

// Returns the butcher. Ed and Flo have both gone from 14–16 lb to 13–16 lb, and then G has come.
fn two_want_one_bird() -> TestClient {
  (butcher, ed, flo) = (open_shop(), customer("Ed", 14, 16), customer("Flo", 14, 16))
  deliver(butcher, "F 13.5 / K 13.2")
  butcher.send(asking_for(butcher, lighter(1)))
  give_answer(flo, is_yes: true)
  give_answer(ed, is_yes: true)
  deliver(butcher, "G 15")
  butcher
}

test "if two first ranges want one bird, the older order gets it, whoever answered first"
    with scenarios {
  play(() => {
    butcher = two_want_one_bird()
    expect offers(butcher) == ["Flo K $56.10", "Ed G $63.75"] and spare(butcher) == ["F"]
  })
}

test "someone who went heavier is given their first range too" with scenarios {
  play(() => {
    (butcher, ann) = (open_shop(), customer("Ann", 10, 12))
    deliver(butcher, "A 12.5")
    butcher.send(asking_for(butcher, heavier(1)))
    give_answer(ann, is_yes: true)
    _ = customer("Bo", 11, 12.5)
    deliver(butcher, "B 11.5")
    expect offers(butcher) == ["Ann B $48.88", "Bo A $53.13"]
  })
}

test "a first range counts only while the range is the one that was agreed to" with scenarios {
  play(() => {
    (butcher, ed) = eds_book()
    deliver(butcher, "G 15")
    change_order(ed, order_of(ed), it => { it.note = "Boned" })
    expect offers(butcher) == ["Ed G $63.75"]
    change_order(ed, order_of(ed), it => { it.range = between(13, 17) })
    expect offers(butcher) == ["Ed F $57.38"]
    change_order(ed, order_of(ed), it => { it.range = between(13, 16) })
    expect offers(butcher) == ["Ed G $63.75"]
  })
}

test "a range that was widened by an edit has no first range" with scenarios {
  play(() => {
    (butcher, kit) = (open_shop(), customer("Kit", 14, 16))
    deliver(butcher, "F 13.5 / G 15")
    change_order(kit, order_of(kit), it => { it.range = between(13, 16) })
    expect offers(butcher) == ["Kit F $57.38"]
  })
}

test "nor has one that was edited to what was asked, after a no or no answer" with scenarios {
  has_said_no = each(false, true)
  play(() => {
    (butcher, ed) = ed_is_asked()
    if has_said_no { give_answer(ed, is_yes: false) }
    change_order(ed, order_of(ed), it => { it.range = between(13, 16) })
    deliver(butcher, "G 15")
    expect offers(butcher) == ["Ed F $57.38"]
  })
}

test "a first range outlasts a release, and so does the promised price" with scenarios {
  play(() => {
    (butcher, ed) = eds_book()
    butcher.send(confirming_all(butcher))
    release_from(ed, butcher, :mistake)
    set_price(butcher, 5)
    deliver(butcher, "G 15")
    expect offers(butcher) == ["Ed G $63.75"] and order_of(ed).details.range == between(13, 16)
  })
}

// ## Through the page

const mark = "extra room first range 14–16 lb"

test "Matching marks a bird in the extra room, and Ed sees nothing of it"
    with scenarios, test_tabs {
  play(() => {
    (butcher, ed) = eds_book()
    (tab, eds_screen) = (butcher.open_tab("/matching"), ed.open_tab("/").screen())
    expect column(tab, 2) == ["13–16 lb"] and column(tab, 3) == ["F {mark}"]
    deliver(butcher, "G 15 / H 14")
    wait(5s)
    expect column(tab, 3) == ["H"] and column(tab, 5) == ["$59.50"]
    expect ed.open_tab("/").screen() == eds_screen and not eds_screen.contains("14–16")

    change_order(ed, order_of(ed), it => { it.range = between(13, 17) })
    wait(5s)
    expect column(tab, 3) == ["F"]
  })
}

test "only an order that's outside its own first range is marked" with scenarios, test_tabs {
  play(() => {
    butcher = two_want_one_bird()
    _ = customer("Jo", 13, 16)
    tab = butcher.open_tab("/matching")
    expect tab.texts(css(".customer")) == ["Flo", "Jo", "Ed"]
    expect column(tab, 3) == ["K {mark}", "F", "G"]
  })
}

test "a bird over a first range is marked too" with scenarios, test_tabs {
  play(() => {
    (butcher, ann) = (open_shop(), customer("Ann", 10, 12))
    deliver(butcher, "A 12.5")
    butcher.send(asking_for(butcher, heavier(1)))
    give_answer(ann, is_yes: true)
    expect column(butcher.open_tab("/matching"), 3) == ["A extra room first range 10–12 lb"]
  })
}

test "a butcher swaps to a bird in the extra room with no tick" with scenarios, test_tabs {
  play(() => {
    (butcher, ed) = eds_book()
    deliver(butcher, "G 15")
    tab = butcher.open_tab("/matching")
    tab.click("Swap the bird for Ed")
    expect tab.count(css("dialog input[type=checkbox]")) == 0
    tab.click("Confirm this bird")
    expect bird_of(ed) == "F 13.50 lb $57.38"
  })
}
