// Follows "Try it" in README.md, a step at a time.
import test_tabs { BrowserTab, css, open_tab }
import server/scenarios { checkpoint, wait }
import ./helpers/accounts { sign_in_by_form }
import ./helpers/mailbox { first_lines, mailed_code, mails_to }
import ./helpers/readings { column }
import ./main { play }

const tomorrow = "2027-03-02"

fn fill_in_order(tab: BrowserTab, lightest: Str, heaviest: Str, phone: Str) {
  tab.type("Lightest (lb)", lightest)
  tab.type("Heaviest (lb)", heaviest)
  tab.type("Pickup day", tomorrow)
  tab.type("Phone", phone)
}

test "the README's example runs as it's shown" with scenarios, test_tabs {
  play(() => {
    office = open_tab("/")
    sign_in_by_form(office, "owner", "a-password")
    office.type("Shop name", "Hartley's")
    office.type("Price per pound ($)", "4.25")
    office.type("First pickup day", tomorrow)
    office.type("Last pickup day", tomorrow)
    office.click("Save")

    (home, since) = (open_tab("/", browser: "private"), checkpoint())
    home.click("Create an account")
    home.type("Email", "al@example.com")
    home.type("Name", "Al")
    home.type("Password", "a-password")
    home.click("Join")
    home.type("Code", mailed_code("al", since))
    home.click("Join")
    fill_in_order(home, "10", "14", "555-0100")
    home.click("Reserve")

    office.click("Orders")
    office.click("Take an order")
    fill_in_order(office, "20", "22", "555-0142")
    office.type("Name for pickup", "Bo")
    office.click("Reserve")

    office.click("Birds")
    for (tag, weight) in [("A", "12"), ("B", "22.5")] {
      office.type("Tag number", tag)
      office.type("Weight (lb)", weight)
      office.click("Add bird")
    }

    office.click("Matching")
    expect office.texts(css(".customer")) == ["Al"]
    expect column(office, 3) == ["A"] and column(office, 5) == ["$51.00"]
    office.click("Left over (1)")
    expect office.texts(css(".customer")) == ["Bo"]
    expect column(office, 4) == ["22.50 lb B 0.5 lb over"]

    later = checkpoint()
    office.click("Confirm all")
    office.click("Yes, confirm")
    wait(15s)
    expect home.texts(css(".ticket > *"))
      == ["Your tag", "A", "12.00 lb at $4.25 a pound", "$51.00"]
    expect first_lines(mails_to("al", later))
      == ["Your turkey is tagged A. It weighs 12.00 lb and costs $51.00."]
  })
}
