// What closes a dialog that has a field. These run in Chromium, since they aim beside it.
import test_tabs { BrowserTab, css }
import server/scenarios
import ./main { play }
import ./people
import ./scenes { board_of, card_of, hand_over, mark, pass_around, write }
import ./week { Week }

with scenarios, test_tabs

fn click_beside_dialog(tab: BrowserTab) {
  tab.point_at(css("dialog[open]"), -30.0, 30.0)
  tab.pointer_down()
  tab.pointer_up()
}

fn has_dialog(tab: BrowserTab) -> Bool { tab.count(css("dialog[open]")) > 0 }

test "a click beside a new loose end leaves all that was typed, which can then be saved" {
  set_time_limit(2m)
  play(() => {
    ann = Week().ann
    tab = ann.open_tab("/")
    tab.click("New loose end")
    tab.type("What's left to do?", "Cot for 412")
    tab.type("Background", "They arrive at six")
    click_beside_dialog(tab)
    expect has_dialog(tab) and tab.attribute(css("dialog[open]"), "role") == "dialog"

    tab.click("Put it on the desk")
    details = card_of(ann, 1).details
    expect details.title == "Cot for 412" and details.background == "They arrive at six"
  })
}

// `menu` is pressed before `button`, if there is one.
table Form   | address: Str | menu: Str               | button: Str               | field: Str {
  write      | "/"          | ""                      | "New loose end"           | "Background"
  reword     | "/"          | ""                      | "Edit Taxi"               | "What's left to do?"
  note       | "/"          | ""                      | "Worked on: Safe"         | "What did you do?"
  message    | "/"          | ""                      | "Hand over"               | "Anything else that the next shift should know?"
  times      | "/"          | ""                      | "Change times: Safe"      | "Why?"
  decision   | "/"          | ""                      | "Send around again: Safe" | "What should the desk do about it?"
  invitation | "/people"    | ""                      | "Invite someone"          | "Their name"
  name       | "/people"    | "Change bo@example.com" | "Change name"             | "Their name"
}

test "a click beside any form leaves it as it was, and Cancel or Escape closes it unsaved" {
  set_time_limit(5m)
  play(() => {
    // Ruth has the desk, with a loose end that has come full circle and one that's new.
    Week { ann, ruth, .. } = Week()
    hand_over(ann, ruth)
    write(ruth, "Safe")
    pass_around([ruth, ann, ruth])
    write(ruth, "Taxi")
    for number in 1..=2 { mark(ruth, number, :untouched) }
    (board, everyone) = (board_of(ruth), ruth.send(Server.people.list()))

    var lost = List<Form>()
    tab = ruth.open_tab("/")
    for form in Form.all {
      for by_escape in [false, true] {
        tab.visit(form.address)
        if form.menu != "" { tab.click(form.menu) }
        tab.click(form.button)
        tab.type(form.field, "Half a thought")
        click_beside_dialog(tab)
        if not has_dialog(tab) or tab.value(form.field) != "Half a thought" {
          lost.push(form)
          break
        }

        if by_escape { tab.press("escape") } else { tab.click("Cancel") }
        expect not has_dialog(tab)
      }
    }

    expect lost == []
    expect board_of(ruth) == board and ruth.send(Server.people.list()) == everyone
  })
}
