// The order form's slider, beside the two weights that can also be typed.
import test_tabs { BrowserTab }
import server/scenarios
import ./helpers/accounts { joined }
import ./helpers/actions { customer, deliver, open_shop }
import ./helpers/samples { between }
import ./main { play }
import ./orders
import ./board

fn weights(tab: BrowserTab) -> (Text, Text) {
  (tab.value("Lightest (lb)"), tab.value("Heaviest (lb)"))
}

fn thumbs(tab: BrowserTab) -> (Text, Text) { (tab.value("Minimum"), tab.value("Maximum")) }

fn reserve(tab: BrowserTab) {
  tab.type("Pickup day", "2027-03-04")
  tab.type("Name for pickup", "Ann")
  tab.type("Phone", "555-0100")
  tab.click("Reserve")
}

test "a typed weight is saved, though the other end's thumb is then moved"
    with scenarios, test_tabs {
  form = each("a new order", "Change", "Take an order")
  play(() => {
    butcher = open_shop()
    tab = match form {
      "a new order" => joined("Ann").open_tab("/")
      "Change" => customer("Ann", 12, 16).open_tab("/")
      else => butcher.open_tab("/orders")
    }

    if form != "a new order" { tab.click(form) }
    tab.type("Lightest (lb)", "20")
    tab.type("Maximum", "24")
    expect thumbs(tab) == ("20", "24")
    if form == "Change" { tab.click("Save") } else { reserve(tab) }

    deliver(butcher, "A 8 / B 22")
    row = copy butcher.send(Server.board.current()).proposed[0]
    expect row.order.details.range == between(20, 24)
    expect row.offer.tag == "B" and row.offer.price == 93.50
  })
}

test "a thumb leaves the other weight as it was typed" with scenarios, test_tabs {
  (field, typed, thumb, position, left) = each(
    ("Heaviest (lb)", "10", "Minimum", "8", ("8.00", "10")),
    ("Lightest (lb)", "20.5", "Maximum", "24", ("20.5", "24.00")),
    ("Lightest (lb)", "", "Maximum", "18", ("", "18.00")),
  )

  play(() => {
    (_, tab) = (open_shop(), joined("Ann").open_tab("/"))
    tab.type(field, typed)
    tab.type(thumb, position)
    expect weights(tab) == (Text(left.0), Text(left.1))
  })
}

test "a typed weight outlasts an empty field and a move of each thumb" with scenarios, test_tabs {
  play(() => {
    (_, tab) = (open_shop(), joined("Ann").open_tab("/"))
    tab.type("Lightest (lb)", "")
    tab.type("Maximum", "18")
    tab.type("Heaviest (lb)", "20.5")
    tab.type("Minimum", "10")
    expect weights(tab) == ("10.00", "20.5") and thumbs(tab) == ("10", "21")
  })
}

test "a lightest weight that's typed above the heaviest is refused" with scenarios, test_tabs {
  play(() => {
    (butcher, tab) = (open_shop(), joined("Ann").open_tab("/"))
    tab.type("Lightest (lb)", "20")
    reserve(tab)
    expect tab.is_visible("The lightest can't be more than the heaviest.")
    expect butcher.send(Server.orders.book()).is_empty()
  })
}

// ## Any mix of typing and sliding

type End = lightest | heaviest
type Notch = Int where 6 <= it <= 32

// These go past both the slider's ends and the limits of a weight.
type Tenths = Int where 0 <= it <= 650

type Step = type_weight(End, Tenths) | empty(End) | type_word(End) | slide(End, Notch)
type Steps = List<Step> where it.size <= 12

// What a field should show, and the weight that it then holds.
data Entry { text: Text, tenths: Int? }

fn field_for(end: End) -> Str {
  if end == :lightest { "Lightest (lb)" } else { "Heaviest (lb)" }
}

fn thumb_for(end: End) -> Str {
  if end == :lightest { "Minimum" } else { "Maximum" }
}

fn position_of(tab: BrowserTab, end: End) -> Int {
  tab.value(thumb_for(end)).to_int() else panic("a thumb is on a whole pound")
}

// Returns the end that was acted on, and what was entered there, if anything.
fn take_step(tab: BrowserTab, step: Step) -> (End, Entry?) {
  (end, entry) = match step {
    :type_weight(end, tenths) => (end, Entry { text: "{tenths / 10}.{tenths % 10}", tenths })
    :empty(end) => (end, Entry { text: "", tenths: none })
    :type_word(end) => (end, Entry { text: "big", tenths: none })
    :slide(end, wanted) => {
      // A thumb stops when it meets the other.
      (low, high) = (position_of(tab, :lightest), position_of(tab, :heaviest))
      reached = if end == :lightest { min(wanted, high) } else { max(wanted, low) }
      if reached == position_of(tab, end) { return (end, none) }
      tab.type(thumb_for(end), "{reached}")
      return (end, Entry { text: "{reached}.00", tenths: reached * 10 })
    }
  }

  tab.type(field_for(end), entry.text)
  (end, entry)
}

test "each field holds what was last entered at its own end, and the thumbs show any range" (
  steps: Steps,
) with scenarios, test_tabs {
  set_time_limit(2m)
  play(() => {
    (_, tab) = (open_shop(), joined("Ann").open_tab("/"))
    var lightest = Entry { text: "12.00", tenths: 120 }
    var heaviest = Entry { text: "16.00", tenths: 160 }
    for step in steps {
      if take_step(tab, step) is (end, some(entry)) {
        if end == :lightest { lightest = entry } else { heaviest = entry }
      }

      expect weights(tab) == (lightest.text, heaviest.text)
      if (lightest.tenths, heaviest.tenths) is (some(low), some(high))
          and 20 <= low <= high <= 600 {
        expect thumbs(tab) == (nearest_notch(low), nearest_notch(high))
      }
    }
  })
}

fn nearest_notch(tenths: Int) -> Text { "{((tenths + 5) / 10).clamp(6, 32)}" }
