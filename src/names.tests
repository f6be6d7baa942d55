// People's names: who may change one, and what that does and doesn't alter.
import calls { Edit, ExportCall }
import test_tabs { BrowserTab, css }
import server/scenarios { TestClient, anonymous, becomes_true, checkpoint, wait }
import ./account { UserName }
import ./cast { id_of, invited, mailed_code, signed_in }
import ./handover
import ./main { play }
import ./people
import ./reset
import ./roles { Role }
import ./scenes {
  acceptance, card_of, decision, hand_over, mark, name_of, offer, pass_around, retime, take_name,
  titled, write,
}
import ./screens { logged_shifts, texts_at }
import ./times { Times }
import ./upsets { race, restart }
import ./week { Week, at }
import ./writing

with scenarios, test_tabs

// ## Changing one's own name

test "a new name shows on open screens and in the search, and outlasts a restart" {
  play(() => {
    Week { ann, bo, .. } = Week()
    write(ann, "Cot for 412")
    (own, other) = (ann.open_tab("/account"), bo.open_tab("/"))
    expect own.value("Your name") == "Ann"
    own.type("Your name", "Anna Berg")
    own.click("Change name")
    expect own.texts(css(".own-name")) == ["Anna Berg"]
    expect becomes_true(15s, () => other.is_visible("Anna Berg has the desk"))
    expect other.texts(css(".facts"))[0].contains("#1 · Anna Berg, ")
    expect texts_at(bo, "/loose-ends?search=Berg", ".row-link") == ["Cot for 412"]

    _ = ann.send(Server.writing.reword(1, Edit.of(titled("Cot for 412"), titled("Crib for 412"))))
    mark(ann, 1, :untouched)
    restart()
    expect name_of(signed_in("ann")) == "Anna Berg"
  })
}

test "a name has up to 100 characters and isn't blank, and can be saved again" {
  play(() => {
    ann = Week().ann
    tab = ann.open_tab("/account")
    for wrong in ["", "   ", "é".repeat(101)] {
      tab.type("Your name", wrong)
      tab.click("Change name")
      expect tab.count(css(".field-error")) == 1

      // The page never sends these, but any caller can.
      body = "\{\"name\": \{\"was\": \"Ann\", \"now\": \"{wrong}\"}}"
      expect ann.post("/_calls/account/change_name", body).contains("up to 100 characters")
      expect name_of(ann) == "Ann"
    }

    longest = "é".repeat(100)
    tab.type("Your name", longest)
    tab.click("Change name")
    expect name_of(ann) == longest

    tab.reload()
    tab.click("Change name")
    expect tab.is_visible("Your name has been saved.") and name_of(ann) == longest
  })
}

test "a visitor has no name to change" {
  play(() => {
    ann = Week().ann
    changing = Server.account.change_name(Edit.of("Ann", "Anna"))
    expect anonymous().send(changing) fails e and e.kind is :signed_out
    expect name_of(ann) == "Ann"
  })
}

test "taking an author's name doesn't make someone the author" {
  play(() => {
    Week { ann, bo, cy, .. } = Week()
    take_name(cy, "Ann")
    write(ann, "Safe")
    rewording = Server.writing.reword(1, Edit.of(titled("Safe"), titled("Mine")))
    expect cy.send(rewording) fails e and e.kind is :forbidden
    expect mark(cy, 1, :untouched) fails e and e.kind is :forbidden

    hand_over(ann, bo)
    hand_over(bo, cy)
    expect card_of(cy, 1).status is :circulating
    hand_over(cy, ann)
    expect card_of(cy, 1).status is :raised
  })
}

// ## Changing someone else's, on People

// The call that changes the name of whoever has this address, from the one that they have now.
fn renaming(address: Str, name: Str) -> ExportCall<UserName> {
  everyone = signed_in("admin").send(Server.people.list())
  person = everyone.first_where(it => it.email == "{address}@example.com") else panic("not listed")
  Server.people.change_name(person.id, Edit.of(person.name, name))
}

fn rename_by_form(office: BrowserTab, address: Str, from: Str, to: Str) {
  office.click("Change {address}@example.com")
  office.click("Change name")
  expect office.value("Their name") == from
  office.type("Their name", to)
  office.click("Save the name")
}

fn all_names() -> List<Text> {
  signed_in("admin").send(Server.people.list()).map(it => it.name).sorted()
}

// A row begins with the initials in its avatar.
fn row_of(office: BrowserTab, address: Str) -> Text {
  office.texts(css("tbody tr")).first_where(row => row.contains("{address}@example.com")) else ""
}

test "the first admin changes their own name and a supervisor's, who changes a worker's" {
  play(() => {
    (week, dana) = (Week(), signed_in("admin"))
    since = checkpoint()
    take_name(dana, "Dana Cole")
    office = dana.open_tab("/people")
    expect row_of(office, "admin") == "DC Dana Cole admin@example.com Admin"
    rename_by_form(office, "ruth", "Ruth", "Ruth Adler")
    expect row_of(office, "ruth") == "RA Ruth Adler ruth@example.com Supervisor"

    bo = week.bo.open_tab("/account")
    rename_by_form(week.ruth.open_tab("/people"), "bo", "Bo", "Bob")
    expect becomes_true(15s, () => bo.value("Your name") == "Bob")
    expect name_of(week.bo) == "Bob"
    wait(5m)
    expect since.outgoing_calls("MAIL").is_empty()

    // The settings still name the first admin at each start.
    restart()
    expect all_names() == ["Ann", "Bob", "Cy", "Dana Cole", "Ruth Adler"]
  })
}

test "a name can be changed by just those who may disable that person" {
  (caller, target) = (each(Role.all), each(Role.all))
  play(() => {
    (ann, bo) = (invited("Ann", caller), invited("Bo", target))
    bo_id = id_of(signed_in("admin"), "bo")
    is_allowed = caller is :admin or (caller is :supervisor and target is :worker)
    expect anonymous().send(renaming("bo", "Bob")) fails e and e.kind is :signed_out

    status = if is_allowed { 200 } else { 403 }
    expect ann.post_call(renaming("bo", "Bob")).status() == status
    expect all_names() == ["Admin", "Ann", if is_allowed { "Bob" } else { "Bo" }]
    expect bo.send(Server.account.is_supervisor()) == (target is not :worker)
    expect ann.post_call(Server.people.set_disabled(bo_id, true)).status() == status
  })
}

test "the name of someone who is invited or disabled can be changed, and they stay so" {
  play(() => {
    (ruth, since) = (Week().ruth, checkpoint())
    ruth.send(Server.people.invite("Elena", "elena@example.com", :worker))
    code = mailed_code("elena", since)
    office = ruth.open_tab("/people")
    rename_by_form(office, "elena", "Elena", "Helena")
    expect row_of(office, "elena") == "H Helena Invited elena@example.com Worker"
    anonymous().send(Server.reset.set_password(code, "a-password"))
    expect texts_at(signed_in("elena"), "/", ".own-name") == ["Helena"]

    ruth.send(Server.people.set_disabled(id_of(ruth, "cy"), true))
    rename_by_form(office, "cy", "Cy", "Cyrus")
    expect row_of(office, "cy") == "C Cyrus Disabled cy@example.com Worker"
    signing_in = Server.account.sign_in("cy@example.com", "a-password")
    expect anonymous().send(signing_in) fails e and e.kind is :forbidden
  })
}

test "inviting someone again only changes their name for whoever may disable them" {
  play(() => {
    ruth = Week().ruth
    signed_in("admin").send(Server.people.invite("Sam", "sam@example.com", :supervisor))
    inviting = Server.people.invite("Spam", "sam@example.com", :worker)
    expect ruth.send(inviting) fails e and e.kind is :forbidden
    expect all_names().has("Sam")
    signed_in("admin").send(Server.people.invite("Samuel", "sam@example.com", :admin))
    expect all_names().has("Samuel")
  })
}

test "a change that comes after an invitation was withdrawn is refused" {
  play(() => {
    ruth = Week().ruth
    ruth.send(Server.people.invite("Elena", "elena@example.com", :worker))
    overtaken = renaming("elena", "Helena")
    ruth.send(Server.people.withdraw(id_of(ruth, "elena")))
    expect ruth.send(overtaken) fails e and e.kind is :not_found
  })
}

test "a form that's being typed in doesn't silently undo someone else's change" {
  play(() => {
    week = Week()
    office = week.ruth.open_tab("/people")
    office.click("Change bo@example.com")
    office.click("Change name")
    office.type("Their name", "Boris")
    take_name(week.bo, "Bob")
    wait(15s)
    office.click("Save the name")
    expect name_of(week.bo) == "Bob" and office.value("Their name") == "Boris"
    office.click("Keep mine")
    office.click("Save the name")
    expect name_of(week.bo) == "Boris"
  })
}

test "of two changes to one name at once, just one goes through" {
  play(() => {
    week = Week()
    changes = [
      (week.bo, Server.account.change_name(Edit.of("Bo", "Bob"))),
      (week.ruth, renaming("bo", "Boris")),
    ]

    statuses = race(at => changes[at].0.post_call(changes[at].1).status())

    expect statuses.sorted() == [200, 400]
    expect name_of(week.bo) == if statuses[0] == 200 { "Bob" } else { "Boris" }
  })
}

// ## While someone is reading the handover

test "a reader sees the new name, has nothing to acknowledge, and can accept" {
  play(() => {
    Week { ann, bo, .. } = Week()
    write(ann, "Safe")
    mark(ann, 1, :untouched)
    offer(ann)
    tab = bo.open_tab("/handover")
    take_name(ann, "Anna")
    expect becomes_true(15s, () => tab.is_visible("Anna's handover"))
    expect tab.count(css(".changed")) == 0
    tab.click("Accept the list")
    expect tab.is_visible("You have the desk")
  })
}

test "a supervisor's new name isn't listed among real changes, as if they had acted again" {
  play(() => {
    Week { ann, bo, ruth, .. } = Week()
    write(ann, "Safe")
    pass_around([ann, bo, ann])
    ruth.send(decision(ruth, 1, :sent_around, "Ring Keyline"))
    retime(ruth, 1, Times { due_by: at(:friday, 14) })
    ruth.send(Server.handover.step_in(3))
    tab = bo.open_tab("/handover")

    take_name(ruth, "Ruth Adler")
    expect becomes_true(15s, () => tab.screen().contains("Ruth Adler has offered the list"))
    expect tab.is_visible("Instructions from Ruth: Ring Keyline")
    expect tab.count(css(".changed")) == 0
    mark(ann, 1, :untouched)
    wait(15s)
    expect tab.texts(css(".changed li")) == ["“Safe” is now marked untouched."]
  })
}

test "a step-in by another supervisor is a change, even if the two share a name" {
  play(() => {
    (Week { ann, bo, ruth, .. }, sam) = (Week(), invited("Sam", :supervisor))
    take_name(sam, each("Sam", "Ruth"))
    ruth.send(Server.handover.step_in(1))
    tab = bo.open_tab("/handover")
    ann.send(Server.handover.withdraw(1))
    sam.send(Server.handover.step_in(1))
    wait(15s)
    expect tab.texts(css(".changed li")) == ["The list was offered."]
  })
}

// ## The names that the past is shown under

test "a worker who takes a colleague's name keeps his own in the log, the trail and the notes" {
  play(() => {
    Week { ann, bo, cy, .. } = Week()
    write(ann, "Cot")
    hand_over(ann, bo)
    mark(bo, 1, :untouched, "No time")
    hand_over(bo, cy, "Busy night")
    take_name(bo, "Cy")
    if each(false, true) { restart() }

    expect logged_shifts(ann) == ["Ann to Bo", "Bo to Cy"]
    expect texts_at(ann, "/", ".trail text") == ["Ann", "Bo", "Cy"]
    expect texts_at(ann, "/", ".message p, .last-word") == ["From Bo", "Busy night", "Bo: No time"]
    expect texts_at(ann, "/loose-ends/1", ".ring .name") == ["Ann", "Bo", "Cy"]

    (heading, period) =
      ("Bo's Monday morning", "From Mar 8, 8:00 AM until Cy accepted the list on Mar 8, 8:00 AM.")
    expect texts_at(ann, "/shifts/2", "hgroup > *") == [heading, "Bo (now Cy)", period]
    expect texts_at(ann, "/loose-ends/1", ".deed")
      == ["Cy has it now", "Bo (now Cy) left it untouched", "Ann left it untouched"]

    take_name(bo, "Bo")
    expect texts_at(ann, "/shifts/2", "hgroup > *") == [heading, period]
    expect texts_at(ann, "/loose-ends/1", ".deed")[1] == "Bo left it untouched"
  })
}

test "a shift is logged under the names that people had when its list was accepted" {
  play(() => {
    Week { ann, bo, cy, ruth } = Week()
    hand_over(ann, bo)
    take_name(bo, "Robert")
    expect texts_at(ann, "/", "h1") == ["Robert has the desk"]
    ruth.send(Server.handover.step_in(2))
    cy.send(acceptance(cy))
    take_name(ruth, "Ruth Adler")

    expect logged_shifts(ann) == ["Ann to Bo", "Robert Ruth stepped in to Cy"]
    expect texts_at(ann, "/shifts/1", "hgroup p")[0].contains("until Bo (now Robert) accepted")
    expect texts_at(ann, "/shifts/2", ".alert")
      == ["Ruth (now Ruth Adler) stepped in, and offered the list as it stood."]
  })
}

test "a change of times and a decision keep their makers' names, and a reader isn't held up" {
  play(() => {
    Week { ann, bo, cy, ruth } = Week()
    write(ann, "Safe")
    hand_over(ann, bo)
    retime(bo, 1, Times { due_by: at(:friday, 14) })
    hand_over(bo, ann)
    ruth.send(decision(ruth, 1, :sent_around, "Ring Keyline"))
    mark(ann, 1, :untouched)
    offer(ann)
    tab = cy.open_tab("/handover")
    take_name(bo, "Bob")
    take_name(ruth, "Ruth Adler")
    take_name(ann, "Anna")

    expect becomes_true(15s, () => tab.is_visible("Anna's handover"))
    expect tab.texts(css(".time-change b, .instructions b"))
      == ["Bo changed the times:", "Instructions from Ruth:"]
    expect tab.has_text(css(".facts"), "#1 · Anna, ") and tab.count(css(".changed")) == 0
    tab.click("Accept the list")
    expect tab.is_visible("You have the desk")

    expect logged_shifts(cy) == ["Ann to Bo", "Bo to Ann", "Anna to Cy"]
    expect texts_at(cy, "/loose-ends?search=Anna", ".row-link") == ["Safe"]
    expect texts_at(cy, "/loose-ends/1", ".timeline b") == [
      "Cy",
      "Anna",
      "Ruth (now Ruth Adler) sent it around again:",
      "Bo (now Bob)",
      "Bo (now Bob) changed the times:",
      "Ann (now Anna)",
    ]
  })
}
