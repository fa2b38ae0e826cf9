import test_tabs { css, open_tab }
import server/scenarios
import ./helpers/accounts { joined, signed_in }
import ./helpers/actions { open_shop, set_shop }
import ./helpers/samples { sample_shop }
import ./main { play }

test "a butcher sets up the shop, and a visitor sees its details" with scenarios, test_tabs {
  play(() => {
    visitor = open_tab("/", browser: "phone")
    expect visitor.is_visible("The order book isn't open yet.")

    tab = signed_in("owner").open_tab("/shop")
    tab.type("Shop name", "Hartley's")
    tab.type("Price per pound ($)", "4.25")
    tab.type("First pickup day", "2027-03-05")
    tab.type("Last pickup day", "2027-03-03")
    tab.click("Save")
    expect tab.is_visible("Pickup has to last from 1 to 31 days.")
    tab.type("Last pickup day", "2027-03-06")
    tab.click("Save")

    visitor.reload()
    expect visitor.texts(css("h1")) == ["Hartley's"]
    expect visitor.texts(css("dd")) == ["$4.25 a pound", "Mar 5 to Mar 6"]
    expect not visitor.is_visible("We've stopped taking orders online.")
  })
}

test "pickup lasts from 1 to 31 days" with scenarios, test_tabs {
  (last_day, is_refused, shown) = each(
    ("2027-04-04", true, "Mar 3 to Mar 5"),
    ("2027-04-03", false, "Mar 4 to Apr 3"),
    ("2027-03-04", false, "Mar 4"),
  )

  play(() => {
    tab = open_shop().open_tab("/shop")
    tab.type("First pickup day", "2027-03-04")
    tab.type("Last pickup day", last_day)
    tab.click("Save")
    expect tab.is_visible("Pickup has to last from 1 to 31 days.") == is_refused
    expect open_tab("/", browser: "phone").texts(css("dd"))[1] == shown
  })
}

test "a customer can't change the shop, and a butcher can't erase it" with scenarios {
  play(() => {
    butcher = open_shop()
    expect set_shop(joined("ann"), sample_shop()) fails e and e.kind is :forbidden
    expect butcher.send(Server.shop.save(Edit.of(some(sample_shop()), none))) fails e
      and e.message == "Fill in the shop's details."
  })
}
