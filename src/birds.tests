import server/scenarios { TestClient }
import ./account { joined }
import ./main { play }
import ./shop { open_shop }

// Enters birds that are written as in "A1 14.2 / A2 9".
pub fn deliver(butcher: TestClient, birds: Str) {
  pasted = delivery.read_list(birds.replace("/", "\n"))
  expect pasted.problems.is_empty()
  butcher.send(Server.birds.receive(pasted.arrivals))
}

fn stock(butcher: TestClient) -> List<Text> {
  butcher.send(Server.birds.list()).map(bird => "{bird.tag} {bird.weight}")
}

test "a delivery that repeats a tag is refused whole, however it's spelled" with scenarios {
  play(() => {
    butcher = open_shop()
    deliver(butcher, "A1 14.2")
    again: List<Arrival> = [Arrival { tag: "A2", weight: 9 }, Arrival { tag: "a1", weight: 20 }]
    expect butcher.send(Server.birds.receive(again)) fails e
      and e.message == "Tag A1 is already in the book, so nothing was added."
    expect deliver(butcher, "B1 9 / B1 10") fails e and e.message.contains("B1 is listed twice")
    expect deliver(butcher, "") fails e and e.message == "Enter from 1 to 500 birds at a time."
    expect stock(butcher) == ["A1 14.20"]
  })
}

test "a bird is reweighed or removed only by a butcher who has seen its weight" with scenarios {
  play(() => {
    (butcher, ann) = (open_shop(), joined("Ann"))
    deliver(butcher, "A1 41.2 / A2 9")
    reweighing = Server.birds.reweigh("A1", Edit<Weight>.of(41.2, 14.2))
    expect ann.send(reweighing) fails e and e.kind is :forbidden
    expect deliver(ann, "A3 9") fails e and e.kind is :forbidden

    _ = butcher.send(reweighing)
    expect butcher.send(Server.birds.remove("A1", Seen<Weight>.of(41.2))) fails e
      and e.code == "changed_elsewhere"
    butcher.send(Server.birds.remove("A2", Seen<Weight>.of(9)))
    expect stock(butcher) == ["A1 14.20"]
  })
}
