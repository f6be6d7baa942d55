// The example in README.md, step by step. Keep the two alike.
import test_tabs { BrowserTab, css, open_tab }
import server/scenarios { checkpoint }
import ./cast { mailed_code, sign_in_by_form }
import ./main { play }

with scenarios, test_tabs

const safe = "The safe in 207 won't lock"

fn leave_it_untouched(tab: BrowserTab) {
  tab.click("Untouched: {safe}")
  tab.click("Hand over")
  tab.click("Offer the list")
}

test "a newcomer gets from a new server to a supervisor's decision, in one browser" {
  play(() => {
    // Ann is the first admin, whose address and password come from `play`.
    (tab, since) = (open_tab("/"), checkpoint())
    sign_in_by_form(tab, "admin", "a-password")
    tab.click("Your menu")
    tab.click("Your account")
    tab.type("Your name", "Ann")
    tab.click("Change name")

    tab.click("People")
    tab.click("Invite someone")
    tab.type("Their name", "Bo")
    tab.type("Their email", "bo@example.com")
    tab.click("Invite")

    tab.click("Desk")
    tab.click("Open the desk")
    tab.click("New loose end")
    tab.type("What's left to do?", safe)
    tab.click("Put it on the desk")
    leave_it_untouched(tab)

    tab.visit("/reset#{mailed_code("bo", since)}")
    tab.type("Password", "night-shift-demo")
    tab.click("Set password")
    tab.click("Sign in with it")
    sign_in_by_form(tab, "bo", "night-shift-demo")
    tab.click("Read the handover")
    tab.click("Accept the list")
    expect tab.is_visible("You have the desk") and tab.texts(css(".hands")) == ["2 hands"]

    leave_it_untouched(tab)
    tab.click("Sign out for the next worker")

    sign_in_by_form(tab, "admin", "a-password")
    expect tab.is_visible("This is yours. It comes full circle if you accept the list.")
    tab.click("Accept the list")

    tab.click(css("nav a[href='/full-circle']"))
    listed = css("nav .badge, .group h2, .group h4, .instructions")
    expect tab.texts(listed) == ["1", "Waiting for a supervisor", safe]
    tab.click("Send around again: {safe}")
    tab.type("What should the desk do about it?", "Ring the locksmith")
    tab.click("Send around again")
    expect tab.texts(listed)
      == ["Going around again", safe, "Instructions from Ann: Ring the locksmith"]
  })
}
