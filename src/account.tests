import test_tabs { BrowserTab, css, open_tab }
import server/scenarios {
  Checkpoint, TestClient, anonymous, as_user, becomes_true, checkpoint, last_as_reply,
}
import ./cast { id_of, invited, sign_in_by_form }
import ./main { play }
import ./people
import ./scenes { board_of, write }
import ./week { Week }

test "signing in takes the right password, which its owner can change" with scenarios, test_tabs {
  play(() => {
    (_, tab) = (invited("ann"), open_tab("/"))
    expect tab.is_visible("Passed Along Again")
    sign_in_by_form(tab, "ann", "a-wrong-one")
    expect tab.is_visible("Those details don't match an account.")
    sign_in_by_form(tab, "ann", "a-password")
    tab.visit("/account")
    tab.type("Current password", "a-password")
    tab.type("New password", "another-password")
    tab.click("Change password")
    expect tab.is_visible("Your password has been changed.")
  })
}

test "a visitor is offered no way to create an account, and a call to join is refused"
    with scenarios, test_tabs {
  play(() => {
    write(Week().ann, "Safe")
    tab = open_tab("/")
    expect tab.texts(css("main button, main a")) == ["Sign in", "Forgot your password?"]
    expect tab.is_visible("New here? Ask your supervisor for an invitation.")

    // This is written out, since no page makes the call and its fields' names have to stay.
    fields = `"name": "Elena", "email": "elena@example.com", "password": "a-password"`
    for code in ["null", `""`, `"k7qm-2x9d-ht4b"`] {
      reply = anonymous().post("/_calls/account/join", "\{{fields}, \"code\": {code}}")
      expect reply.status() == 403 and reply.contains("You need an invitation to join.")
    }

    expect anonymous().send(Server.account.sign_in("elena@example.com", "a-password")) fails _
  })
}

test "a worker who is disabled keeps the desk, and has what she had typed once she signs in again"
    with scenarios, test_tabs {
  play(() => {
    Week { ann, ruth, .. } = Week()
    write(ann, "Safe")
    tab = ann.open_tab("/")
    tab.click("New loose end")
    tab.type("What's left to do?", "Cot for 412")
    ruth.send(Server.people.set_disabled(id_of(ruth, "ann"), true))
    expect becomes_true(20s, () => tab.is_visible("Your session has ended."))
    expect board_of(ruth).shift.worker == "Ann"

    ruth.send(Server.people.set_disabled(id_of(ruth, "ann"), false))
    sign_in_by_form(tab, "ann", "a-password")
    expect tab.value("What's left to do?") == "Cot for 412"
    tab.click("Put it on the desk")
    expect board_of(ruth).cards.map(card => card.details.title) == ["Safe", "Cot for 412"]
  })
}
