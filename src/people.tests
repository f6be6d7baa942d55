import test_tabs { css, open_tab }
import server/scenarios { TestClient, anonymous, checkpoint }
import ./cast { id_of, invited, mailed_code, signed_in }
import ./main { play }
import ./people
import ./reset
import ./scenes { write }
import ./week { Week }

test "an admin invites someone as a supervisor, demotes them, and disables them"
    with scenarios, test_tabs {
  play(() => {
    (office, since) = (signed_in("admin").open_tab("/account"), checkpoint())
    office.click("People")
    office.click("Invite someone")
    office.type("Their name", "ann")
    office.type("Their email", "ann@example.com")
    office.type("Their role", "supervisor")
    office.click("Invite")
    anonymous().send(Server.reset.set_password(mailed_code("ann", since), "a-password"))

    ann = signed_in("ann")
    expect ann.send(Server.people.list()).size == 2
    office.click("Change ann@example.com")
    office.click("Make worker")
    expect ann.send(Server.people.list()) fails e and e.kind is :forbidden
    office.click("Change ann@example.com")
    office.click("Disable")
    expect ann.send(Server.people.list()) fails e and e.kind is :signed_out
  })
}

test "a supervisor can only invite a worker, and withdrawing the invitation ends its link"
    with scenarios, test_tabs {
  play(() => {
    Week { ann, ruth, .. } = Week()
    write(ann, "Safe")
    (office, since) = (ruth.open_tab("/people"), checkpoint())
    office.click("Invite someone")
    expect office.texts(css("dialog option")) == ["worker"]
    office.type("Their name", "Elena")
    office.type("Their email", "elena@example.com")
    office.click("Invite")
    code = mailed_code("elena", since)
    expect office.is_visible("Elena")

    office.click("Change elena@example.com")
    office.click("Withdraw invitation")
    expect office.texts(css("tbody .written")) == ["Admin", "Ann", "Bo", "Cy", "Ruth"]

    elena = open_tab("/reset#{code}", browser: "elena")
    elena.type("Password", "a-password")
    elena.click("Set password")
    expect elena.is_visible("This link has been used or has expired.")
  })
}

test "supervisors can't give a role, or change their equals or an admin" with scenarios {
  play(() => {
    (ann, _) = (invited("ann", :supervisor), invited("bo", :supervisor))
    inviting = Server.people.invite("cy", "cy@example.com", :supervisor)
    expect ann.send(inviting) fails e and e.kind is :forbidden
    for person in ann.send(Server.people.list()) {
      expect ann.send(Server.people.set_disabled(person.id, true)) fails e and e.kind is :forbidden
    }
  })
}

test "an admin can disable another, even the first, but not themselves" with scenarios {
  play(() => {
    (ann, first) = (invited("ann", :admin), signed_in("admin"))
    ann.send(Server.people.set_disabled(id_of(ann, "admin"), true))
    expect first.send(Server.people.list()) fails e and e.kind is :signed_out
    expect ann.send(Server.people.set_disabled(id_of(ann, "ann"), true)) fails e
      and e.kind is :forbidden
  })
}
