import test_tabs { css }
import server/scenarios { wait }
import ./helpers/accounts { joined }
import ./helpers/actions { customer, deliver, open_shop }
import ./helpers/books { one_sale }
import ./helpers/readings { column, delivery_of, stock }
import ./main { play }

test "a delivery that repeats a tag is refused whole, however it's spelled" with scenarios {
  play(() => {
    butcher = open_shop()
    deliver(butcher, "A1 14.2")
    again: List<Arrival> = [Arrival { tag: "A2", weight: 9 }, Arrival { tag: "a1", weight: 20 }]
    expect butcher.send(Server.birds.receive(again)) fails e
      and e.message == "Tag A1 is already in the book, so nothing was added."
    expect deliver(butcher, "B1 9 / B1 10") fails e and e.message.contains("B1 is listed twice")
    expect deliver(butcher, "") fails e and e.message == "Enter from 1 to 500 birds at a time."
    expect stock(butcher) == ["A1 14.20"]
  })
}

test "a delivery has up to 500 birds" with scenarios {
  play(() => {
    (butcher, arrivals) =
      (open_shop(), List.filled_by(501, i => Arrival { tag: "T{i}", weight: 12 }))
    expect butcher.send(Server.birds.receive(arrivals)) fails e
      and e.message == "Enter from 1 to 500 birds at a time."
    butcher.send(Server.birds.receive(arrivals[..500]))
    expect stock(butcher).size == 500
  })
}

test "a bird is reweighed or removed only by a butcher who has seen its weight" with scenarios {
  play(() => {
    (butcher, ann) = (open_shop(), joined("Ann"))
    deliver(butcher, "A1 41.2 / A2 9")
    delivery_id = delivery_of(butcher, "A1")
    reweighing = Server.birds.reweigh("A1", delivery_id, Edit<Weight>.of(41.2, 14.2))
    expect ann.send(reweighing) fails e and e.kind is :forbidden
    expect deliver(ann, "A3 9") fails e and e.kind is :forbidden

    _ = butcher.send(reweighing)
    expect butcher.send(Server.birds.remove("A1", delivery_id, Seen<Weight>.of(41.2))) fails e
      and e.code == "changed_elsewhere"
    butcher.send(Server.birds.remove("A2", delivery_id, Seen<Weight>.of(9)))
    expect stock(butcher) == ["A1 14.20"]
  })
}

// ## Through the page

test "a butcher enters birds one at a time, and corrects them" with scenarios, test_tabs {
  play(() => {
    butcher = open_shop()
    tab = butcher.open_tab("/birds")
    expect tab.is_visible("No birds have arrived yet.")
    for (tag, weight) in [("a1", "41.2"), ("a2", "9"), ("A2", "10")] {
      tab.type("Tag number", tag)
      tab.type("Weight (lb)", weight)
      tab.click("Add bird")
    }

    expect tab.is_visible("Tag A2 is already in the book, so nothing was added.")
    tab.click("Correct A1")
    tab.type("Right weight (lb)", "14.2")
    tab.click("Save")
    tab.click("Correct A2")
    tab.click("Remove this bird")
    expect stock(butcher) == ["A1 14.20"]
  })
}

test "a pasted list is added once every line can be read" with scenarios, test_tabs {
  play(() => {
    butcher = open_shop()
    tab = butcher.open_tab("/birds")
    tab.click("Paste a list")
    tab.type("Tags and weights", "A1\t14.2\nA2\t95")
    expect tab.is_visible("Line 2: a bird weighs from 2 to 60 lb.") and tab.is_disabled("Add them")
    tab.type("Tags and weights", "A1\t14.2\nA2\t9.5")
    expect tab.is_visible("2 birds, 23.70 lb in all")
    tab.click("Add them")
    expect stock(butcher) == ["A1 14.20", "A2 9.50"]
  })
}

test "the table and the chart show what has become of each bird" with scenarios, test_tabs {
  play(() => {
    ((butcher, _), _) = (one_sale(), customer("Bo", 14, 15))
    wait(1m)
    deliver(butcher, "B1 12.99 / B2 14 / B3 12")
    tab = butcher.open_tab("/birds")
    expect column(tab, 1) == ["B1", "B2", "B3", "A1"]
    expect column(tab, 2) == ["12.99 lb", "14.00 lb", "12.00 lb", "12.34 lb"]
    expect column(tab, 3) == ["Spare", "Proposed", "Spare", "Confirmed"]
    expect column(tab, 4) == ["", "Bo", "", "Ann"]
    expect not tab.is_visible("Correct A1")

    expect tab.texts(css(".legend li")) == ["0 collected", "1 confirmed", "1 proposed", "2 spare"]
    expect tab.texts(css(".pound")) == ["12", "13", "14"]
    expect tab.texts(css(".count")) == ["3", "1"]
    expect tab.attribute(css(".bars .spare"), "aria-label") == "2 spare"
    expect tab.attribute(css(".bars .spare"), "style") == "height: 4rem;"
    expect tab.attribute(css(".bars .proposed"), "style") == "height: 2rem;"
  })
}
