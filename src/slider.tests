// The order form's slider, beside the two weights that can also be typed.
import test_tabs { BrowserTab }
import server/scenarios
import ./account { joined }
import ./birds { deliver }
import ./main { play }
import ./orders { between, customer }
import ./shop { open_shop }
import ./board

fn weights(tab: BrowserTab) -> (Text, Text) {
  (tab.value("Lightest (lb)"), tab.value("Heaviest (lb)"))
}

fn thumbs(tab: BrowserTab) -> (Text, Text) { (tab.value("Minimum"), tab.value("Maximum")) }

fn reserve(tab: BrowserTab) {
  tab.type("Pickup day", "2027-03-04")
  tab.type("Name for pickup", "Ann")
  tab.type("Phone", "555-0100")
  tab.click("Reserve")
}

test "a typed weight is saved, though the other end's thumb is then moved"
    with scenarios, test_tabs {
  form = each("a new order", "Change", "Take an order")
  play(() => {
    butcher = open_shop()
    tab = match form {
      "a new order" => joined("Ann").open_tab("/")
      "Change" => customer("Ann", 12, 16).open_tab("/")
      else => butcher.open_tab("/orders")
    }

    if form != "a new order" { tab.click(form) }
    tab.type("Lightest (lb)", "20")
    tab.type("Maximum", "24")
    expect thumbs(tab) == ("20", "24")
    if form == "Change" { tab.click("Save") } else { reserve(tab) }

    deliver(butcher, "A 8 / B 22")
    row = copy butcher.send(Server.board.current()).proposed[0]
    expect row.order.details.range == between(20, 24)
    expect row.offer.tag == "B" and row.offer.price == 93.50
  })
}

test "a thumb leaves the other weight as it was typed" with scenarios, test_tabs {
  (field, typed, thumb, position, left) = each(
    ("Heaviest (lb)", "10", "Minimum", "8", ("8.00", "10")),
    ("Lightest (lb)", "20.5", "Maximum", "24", ("20.5", "24.00")),
    ("Lightest (lb)", "", "Maximum", "18", ("", "18.00")),
  )

  play(() => {
    (_, tab) = (open_shop(), joined("Ann").open_tab("/"))
    tab.type(field, typed)
    tab.type(thumb, position)
    expect weights(tab) == (Text(left.0), Text(left.1))
  })
}

test "a lightest weight that's typed above the heaviest is refused" with scenarios, test_tabs {
  play(() => {
    (butcher, tab) = (open_shop(), joined("Ann").open_tab("/"))
    tab.type("Lightest (lb)", "20")
    reserve(tab)
    expect tab.is_visible("The lightest can't be more than the heaviest.")
    expect butcher.send(Server.orders.book()).is_empty()
  })
}
