import test_tabs { css }
import server/scenarios { anonymous, checkpoint }
import ./main { play }
import ./reset
import ./testing/accounts { id_of, invited, joined, mailed_code, signed_in }

test "an admin invites someone as an admin, demotes them, and disables them"
    with scenarios, test_tabs {
  play(() => {
    (office, since) = (signed_in("admin").open_tab("/"), checkpoint())
    office.click("People")
    office.click("Invite someone")
    office.type("Their name", "ann")
    office.type("Their email", "ann@example.com")
    office.type("Their role", "admin")
    office.click("Invite")
    anonymous().send(Server.reset.set_password(mailed_code("ann", since), "a-password"))

    ann = signed_in("ann")
    expect ann.send(Server.people.list()).size == 2
    office.click("Change ann@example.com")
    office.click("Make researcher")
    expect ann.send(Server.people.list()) fails e and e.kind is :forbidden
    office.click("Change ann@example.com")
    office.click("Disable")
    expect office.texts(css("tbody tr:last-child td"))[..4]
      == ["ann", "ann@example.com", "Researcher", "Disabled"]
    expect ann.send(Server.people.list()) fails e and e.kind is :signed_out
  })
}

test "withdrawing an invitation ends its link, and frees its address for a volunteer"
    with scenarios, test_tabs {
  play(() => {
    (admin, since) = (signed_in("admin"), checkpoint())
    admin.send(Server.people.invite("Ann", "ann@example.com", :researcher))
    (office, code) = (admin.open_tab("/people"), mailed_code("ann", since))
    expect office.texts(css("tbody tr:last-child td"))[..4]
      == ["Ann", "ann@example.com", "Researcher", "Invited"]
    office.click("Change ann@example.com")
    office.click("Withdraw invitation")
    expect office.texts(css("tbody td:first-child")) == ["Admin"]

    expect anonymous().send(Server.reset.set_password(code, "a-password")) fails e
      and e.message == "This link has been used or has expired."
    expect joined("ann").send(Server.account.me()).role is :volunteer
  })
}

test "a researcher can't invite anyone, give a role or disable an account" with scenarios {
  play(() => {
    ((ann, _), _) = (invited("ann", :researcher), invited("bo"))
    inviting = Server.people.invite("cy", "cy@example.com", :researcher)
    expect ann.send(inviting) fails e and e.kind is :forbidden
    for person in signed_in("admin").send(Server.people.list()) {
      expect ann.send(Server.people.set_role(person.id, :admin)) fails e and e.kind is :forbidden
      expect ann.send(Server.people.set_disabled(person.id, true)) fails e and e.kind is :forbidden
    }
  })
}

test "an admin can disable another, even the first, but not themselves" with scenarios {
  play(() => {
    ((ann, ann_id), first) = (invited("ann", :admin), signed_in("admin"))
    ann.send(Server.people.set_disabled(id_of(ann, "admin"), true))
    expect first.send(Server.people.list()) fails e and e.kind is :signed_out
    expect ann.send(Server.people.set_disabled(ann_id, true)) fails e and e.kind is :forbidden
  })
}
