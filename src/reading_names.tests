// A change of name while someone is reading the handover.
import test_tabs { css }
import server/scenarios { becomes_true, wait }
import ./cast { invited }
import ./handover
import ./main { play }
import ./scenes { decision, mark, offer, pass_around, retime, take_name, write }
import ./times { Times }
import ./week { Week, at }

with scenarios, test_tabs

test "a reader sees the new name, has nothing to acknowledge, and can accept" {
  play(() => {
    Week { ann, bo, .. } = Week()
    write(ann, "Safe")
    mark(ann, 1, :untouched)
    offer(ann)
    tab = bo.open_tab("/handover")
    take_name(ann, "Anna")
    expect becomes_true(15s, () => tab.is_visible("Anna's handover"))
    expect tab.count(css(".changed")) == 0
    tab.click("Accept the list")
    expect tab.is_visible("You have the desk")
  })
}

test "a supervisor's new name isn't listed among real changes, as if they had acted again" {
  play(() => {
    Week { ann, bo, ruth, .. } = Week()
    write(ann, "Safe")
    pass_around([ann, bo, ann])
    ruth.send(decision(ruth, 1, :sent_around, "Ring Keyline"))
    retime(ruth, 1, Times { due_by: at(:friday, 14) })
    ruth.send(Server.handover.step_in(3))
    tab = bo.open_tab("/handover")

    take_name(ruth, "Ruth Adler")
    expect becomes_true(15s, () => tab.screen().contains("Ruth Adler has offered the list"))
    expect tab.is_visible("Instructions from Ruth: Ring Keyline")
    expect tab.count(css(".changed")) == 0
    mark(ann, 1, :untouched)
    wait(15s)
    expect tab.texts(css(".changed li")) == ["“Safe” is now marked untouched."]
  })
}

test "a step-in by another supervisor is a change, even if the two share a name" {
  play(() => {
    (Week { ann, bo, ruth, .. }, sam) = (Week(), invited("Sam", :supervisor))
    take_name(sam, each("Sam", "Ruth"))
    ruth.send(Server.handover.step_in(1))
    tab = bo.open_tab("/handover")
    ann.send(Server.handover.withdraw(1))
    sam.send(Server.handover.step_in(1))
    wait(15s)
    expect tab.texts(css(".changed li")) == ["The list was offered."]
  })
}
