// Changing someone else's name, on People.
import calls { Edit, ExportCall }
import test_tabs { BrowserTab, css }
import server/scenarios { TestClient, anonymous, becomes_true, checkpoint, wait }
import ./account { UserName }
import ./cast { id_of, invited, mailed_code, signed_in }
import ./main { play }
import ./people
import ./reset
import ./roles { Role }
import ./scenes { name_of, take_name }
import ./screens { texts_at }
import ./upsets { race, restart }
import ./week { Week }

with scenarios, test_tabs

// The call that changes the name of whoever has this address, from the one that they have now.
fn renaming(address: Str, name: Str) -> ExportCall<UserName> {
  everyone = signed_in("admin").send(Server.people.list())
  person = everyone.first_where(it => it.email == "{address}@example.com") else panic("not listed")
  Server.people.change_name(person.id, Edit.of(person.name, name))
}

fn rename_by_form(office: BrowserTab, address: Str, from: Str, to: Str) {
  office.click("Change {address}@example.com")
  office.click("Change name")
  expect office.value("Their name") == from
  office.type("Their name", to)
  office.click("Save the name")
}

fn all_names() -> List<Text> {
  signed_in("admin").send(Server.people.list()).map(it => it.name).sorted()
}

// A row begins with the initials in its avatar.
fn row_of(office: BrowserTab, address: Str) -> Text {
  office.texts(css("tbody tr")).first_where(row => row.contains("{address}@example.com")) else ""
}

test "the first admin changes their own name and a supervisor's, who changes a worker's" {
  play(() => {
    (week, dana) = (Week(), signed_in("admin"))
    since = checkpoint()
    take_name(dana, "Dana Cole")
    office = dana.open_tab("/people")
    expect row_of(office, "admin") == "DC Dana Cole admin@example.com Admin"
    rename_by_form(office, "ruth", "Ruth", "Ruth Adler")
    expect row_of(office, "ruth") == "RA Ruth Adler ruth@example.com Supervisor"

    bo = week.bo.open_tab("/account")
    rename_by_form(week.ruth.open_tab("/people"), "bo", "Bo", "Bob")
    expect becomes_true(15s, () => bo.value("Your name") == "Bob")
    expect name_of(week.bo) == "Bob"
    wait(5m)
    expect since.outgoing_calls("MAIL").is_empty()

    // The settings still name the first admin at each start.
    restart()
    expect all_names() == ["Ann", "Bob", "Cy", "Dana Cole", "Ruth Adler"]
  })
}

test "a name can be changed by just those who may disable that person" {
  (caller, target) = (each(Role.all), each(Role.all))
  play(() => {
    (ann, bo) = (invited("Ann", caller), invited("Bo", target))
    bo_id = id_of(signed_in("admin"), "bo")
    is_allowed = caller is :admin or (caller is :supervisor and target is :worker)
    expect anonymous().send(renaming("bo", "Bob")) fails e and e.kind is :signed_out

    status = if is_allowed { 200 } else { 403 }
    expect ann.post_call(renaming("bo", "Bob")).status() == status
    expect all_names() == ["Admin", "Ann", if is_allowed { "Bob" } else { "Bo" }]
    expect bo.send(Server.account.is_supervisor()) == (target is not :worker)
    expect ann.post_call(Server.people.set_disabled(bo_id, true)).status() == status
  })
}

test "the name of someone who is invited or disabled can be changed, and they stay so" {
  play(() => {
    (ruth, since) = (Week().ruth, checkpoint())
    ruth.send(Server.people.invite("Elena", "elena@example.com", :worker))
    code = mailed_code("elena", since)
    office = ruth.open_tab("/people")
    rename_by_form(office, "elena", "Elena", "Helena")
    expect row_of(office, "elena") == "H Helena Invited elena@example.com Worker"
    anonymous().send(Server.reset.set_password(code, "a-password"))
    expect texts_at(signed_in("elena"), "/", ".own-name") == ["Helena"]

    ruth.send(Server.people.set_disabled(id_of(ruth, "cy"), true))
    rename_by_form(office, "cy", "Cy", "Cyrus")
    expect row_of(office, "cy") == "C Cyrus Disabled cy@example.com Worker"
    signing_in = Server.account.sign_in("cy@example.com", "a-password")
    expect anonymous().send(signing_in) fails e and e.kind is :forbidden
  })
}

test "inviting someone again only changes their name for whoever may disable them" {
  play(() => {
    ruth = Week().ruth
    signed_in("admin").send(Server.people.invite("Sam", "sam@example.com", :supervisor))
    inviting = Server.people.invite("Spam", "sam@example.com", :worker)
    expect ruth.send(inviting) fails e and e.kind is :forbidden
    expect all_names().has("Sam")
    signed_in("admin").send(Server.people.invite("Samuel", "sam@example.com", :admin))
    expect all_names().has("Samuel")
  })
}

test "a change that comes after an invitation was withdrawn is refused" {
  play(() => {
    ruth = Week().ruth
    ruth.send(Server.people.invite("Elena", "elena@example.com", :worker))
    late = renaming("elena", "Helena")
    ruth.send(Server.people.withdraw(id_of(ruth, "elena")))
    expect ruth.send(late) fails e and e.kind is :not_found
  })
}

test "a form that's being typed in doesn't silently undo someone else's change" {
  play(() => {
    week = Week()
    office = week.ruth.open_tab("/people")
    office.click("Change bo@example.com")
    office.click("Change name")
    office.type("Their name", "Boris")
    take_name(week.bo, "Bob")
    wait(15s)
    office.click("Save the name")
    expect name_of(week.bo) == "Bob" and office.value("Their name") == "Boris"
    office.click("Keep mine")
    office.click("Save the name")
    expect name_of(week.bo) == "Boris"
  })
}

test "of two changes to one name at once, just one goes through" {
  play(() => {
    week = Week()
    changes = [
      (week.bo, Server.account.change_name(Edit.of("Bo", "Bob"))),
      (week.ruth, renaming("bo", "Boris")),
    ]

    statuses = race(at => changes[at].0.post_call(changes[at].1).status())

    expect statuses.sorted() == [200, 400]
    expect name_of(week.bo) == if statuses[0] == 200 { "Bob" } else { "Boris" }
  })
}
