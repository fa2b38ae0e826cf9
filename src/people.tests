import test_tabs { open_tab }
import server/scenarios { anonymous, checkpoint }
import ./helpers/accounts { id_of, invited, signed_in }
import ./helpers/mailbox { mailed_code }
import ./helpers/readings { column }
import ./main { play }
import ./reset

test "an owner invites someone as a butcher, demotes them, and disables them"
    with scenarios, test_tabs {
  play(() => {
    (office, since) = (signed_in("owner").open_tab("/account"), checkpoint())
    office.click("People")
    office.type("Their name", "ann")
    office.type("Their email", "ann@example.com")
    office.type("Their role", "butcher")
    office.click("Invite")
    anonymous().send(Server.reset.set_password(mailed_code("ann", since), "a-password"))

    ann = signed_in("ann")
    expect ann.send(Server.people.list()).size == 2
    office.click("Make ann@example.com customer")
    expect ann.send(Server.people.list()) fails e and e.kind is :forbidden
    office.click("Disable ann@example.com")
    expect ann.send(Server.people.list()) fails e and e.kind is :signed_out
  })
}

test "an invitation that's deleted leaves the list, and its link is refused"
    with scenarios, test_tabs {
  play(() => {
    (office, since) = (signed_in("owner").open_tab("/people"), checkpoint())
    office.type("Their name", "Di")
    office.type("Their email", "di@example.com")
    office.type("Their role", "butcher")
    office.click("Invite")
    code = mailed_code("di", since)
    expect column(office, 1) == ["Owner", "Di"]
    office.click("Delete di@example.com")
    expect column(office, 1) == ["Owner"]

    tab = open_tab("/reset#{code}", browser: "phone")
    tab.type("Password", "a-password")
    tab.click("Set password")
    expect tab.is_visible("This link has been used or has expired.")
  })
}

test "a butcher can't give a role, or change another butcher or an owner" with scenarios {
  play(() => {
    ((ann, _), _) = (invited("ann", :butcher), invited("bo", :butcher))
    inviting = Server.people.invite("cy", "cy@example.com", :butcher)
    expect ann.send(inviting) fails e and e.kind is :forbidden
    for person in ann.send(Server.people.list()) {
      expect ann.send(Server.people.set_disabled(person.id, true)) fails e and e.kind is :forbidden
    }
  })
}

test "an owner can disable another, even the first, but not themselves" with scenarios {
  play(() => {
    ((ann, ann_id), first) = (invited("ann", :owner), signed_in("owner"))
    ann.send(Server.people.set_disabled(id_of(ann, "owner"), true))
    expect first.send(Server.people.list()) fails e and e.kind is :signed_out
    expect ann.send(Server.people.set_disabled(ann_id, true)) fails e and e.kind is :forbidden
  })
}
