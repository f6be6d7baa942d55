// What closes a dialog that has a field. These run in Chromium, since they aim beside it.
import test_tabs { BrowserTab, css }
import server/scenarios
import ./main { play }
import ./scenes { card_of }
import ./week { Week }

with scenarios, test_tabs

fn click_beside_dialog(tab: BrowserTab) {
  tab.point_at(css("dialog[open]"), -30.0, 30.0)
  tab.pointer_down()
  tab.pointer_up()
}

fn has_dialog(tab: BrowserTab) -> Bool { tab.count(css("dialog[open]")) > 0 }

test "a click beside a new loose end leaves all that was typed, which can then be saved" {
  set_time_limit(2m)
  play(() => {
    ann = Week().ann
    tab = ann.open_tab("/")
    tab.click("New loose end")
    tab.type("What's left to do?", "Cot for 412")
    tab.type("Background", "They arrive at six")
    click_beside_dialog(tab)
    expect has_dialog(tab)

    tab.click("Put it on the desk")
    details = card_of(ann, 1).details
    expect details.title == "Cot for 412" and details.background == "They arrive at six"
  })
}
