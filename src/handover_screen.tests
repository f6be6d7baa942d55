import test_tabs { css, open_tab }
import server/scenarios { becomes_true, wait }
import ./cast { invited, sign_in_by_form }
import ./handover
import ./main { play }
import ./scenes {
  acceptance, board_of, card_of, decision, hand_over, mark, offer, on_desk, pass_around, write,
}
import ./week { Week }

with scenarios, test_tabs

test "two workers hand over at one computer" {
  play(() => {
    (ann, _, tab) = (on_desk("Ann"), invited("Bo"), open_tab("/"))
    for title in ["Safe", "Taxi", "Refund"] { write(ann, title) }
    sign_in_by_form(tab, "ann", "a-password")
    tab.click("Finished: Taxi")
    tab.click("Untouched: Safe")
    expect tab.is_disabled("Hand over")
    tab.click("Untouched: Refund")
    tab.click("Hand over")
    tab.type("Anything else that the next shift should know?", "The lift is slow")
    tab.click("Offer the list")
    expect tab.is_visible("The list is on offer. You're responsible until someone accepts it.")

    tab.click("Sign out for the next worker")
    sign_in_by_form(tab, "bo", "a-password")
    expect tab.is_visible("Ann's handover") and tab.is_visible("The lift is slow")
    expect tab.texts(css(".stats dt, .stats dd"))
      == ["Finished", "1", "Worked on", "0", "Untouched", "2"]
    expect tab.is_visible("You'll be responsible for the desk and 2 loose ends.")
    tab.click("Accept the list")
    expect tab.is_visible("You have the desk") and tab.texts(css("h4")) == ["Safe", "Refund"]
    expect tab.texts(css(".message p")) == ["From Ann", "The lift is slow"]
  })
}

test "an author is told which loose ends will come full circle if they accept" {
  play(() => {
    (ann, bo, cy) = (on_desk("Ann"), invited("Bo"), invited("Cy"))
    for title in ["Safe", "Taxi", "Refund"] { write(ann, title) }
    hand_over(ann, bo)
    mark(bo, 1, :worked_on, "Rang the locksmith")
    mark(bo, 2, :untouched)
    mark(bo, 3, :finished)
    tab = ann.open_tab("/handover")
    expect tab.count(css(".returning")) == 1 and tab.count(css("#loose-end-2 .returning")) == 1
    expect tab.is_disabled("Accept the list") and tab.is_visible("Bo hasn't offered the list yet.")
    expect cy.open_tab("/handover").count(css(".returning")) == 0
  })
}

test "what was sent around in the shift that's ending doesn't come full circle, and has no warning" {
  play(() => {
    (ann, bo, ruth) = (on_desk("Ann"), invited("Bo"), invited("Ruth", :supervisor))
    write(ann, "Safe")
    pass_around([ann, bo, ann, bo])
    mark(bo, 1, :untouched)
    offer(bo)
    tab = ann.open_tab("/handover")
    expect tab.count(css(".returning")) == 1

    ruth.send(decision(ruth, 1, :sent_around, "Ring Keyline"))
    expect becomes_true(15s, () => tab.is_visible("Instructions from Ruth: Ring Keyline"))
    expect tab.count(css(".returning")) == 0
    tab.click("I've read the changes")
    tab.click("Accept the list")
    expect tab.is_visible("You have the desk")
    expect card_of(ann, 1).status is :circulating and card_of(ann, 1).circles == 1

    pass_around([ann, bo, ann])
    card = card_of(ann, 1)
    expect card.status is :raised and card.hands == 7 and card.circles == 2
  })
}

test "a reader is told what changed, and can't accept until they've caught up" {
  play(() => {
    (ann, bo, sue) = (on_desk("Ann"), invited("Bo"), invited("Sue", :supervisor))
    for title in ["Safe", "Taxi", "Refund"] { write(ann, title) }
    hand_over(ann, bo)
    hand_over(bo, ann)
    for number in 1..=3 { mark(ann, number, :untouched) }
    offer(ann)
    tab = bo.open_tab("/handover")

    mark(ann, 1, :worked_on, "Rang the locksmith")
    sue.send(decision(sue, 2, :taken_off, "Mine"))
    sue.send(decision(sue, 3, :sent_around, "Pay it today"))
    write(ann, "Leak")
    mark(ann, 4, :untouched)
    offer(ann, "Busy")
    wait(15s)
    expect tab.texts(css(".changed li")) == [
      "The message was changed: Busy",
      "“Safe” is now marked worked on: Rang the locksmith",
      "“Refund” has instructions from Sue: Pay it today",
      "“Leak” was added.",
      "“Taxi” is no longer on the desk.",
    ]

    expect tab.is_disabled("Accept the list")
    tab.click("I've read the changes")
    tab.click("Accept the list")
    expect tab.is_visible("You have the desk")
  })
}

test "a reader has to catch up with each change, even one that was undone" {
  play(() => {
    ann = on_desk("Ann")
    tab = invited("Bo").open_tab("/handover")
    offer(ann)
    expect becomes_true(15s, () => tab.texts(css(".changed li")) == ["The list was offered."])
    tab.click("I've read the changes")
    expect tab.is_enabled("Accept the list")

    offer(ann, "The lift is out")
    offer(ann)
    wait(1h)
    expect tab.texts(css(".changed li")) == ["Something was changed, and then changed back."]
    expect tab.is_disabled("Accept the list")
  })
}

test "a reader who looks at a journey is told what changed meanwhile" {
  play(() => {
    ann = on_desk("Ann")
    for title in ["Safe", "Taxi"] { write(ann, title) }
    for number in 1..=2 { mark(ann, number, :finished) }
    offer(ann)
    tab = invited("Bo").open_tab("/handover")
    tab.click("Taxi")
    mark(ann, 1, :untouched)
    wait(15s)
    tab.back()
    expect tab.is_disabled("Accept the list")
    expect tab.texts(css(".changed li")) == ["“Safe” is now marked untouched."]
  })
}

test "a worker who has accepted one list starts afresh with the next" {
  play(() => {
    (ann, bo) = (on_desk("Ann"), invited("Bo"))
    offer(ann)
    tab = bo.open_tab("/handover")
    tab.set_network(each(:ok, :lost_reply(1)))
    tab.click("Accept the list")
    wait(45s)
    hand_over(bo, ann)
    offer(ann)
    wait(15s)
    tab.click("Read the handover")
    expect tab.is_enabled("Accept the list") and tab.count(css(".changed")) == 0
  })
}

test "an acceptance that's overtaken by a change is refused, and says why" {
  play(() => {
    ann = on_desk("Ann")
    offer(ann)
    tab = invited("Bo").open_tab("/handover")
    tab.set_network(:late_request(2s))
    tab.click("Accept the list")
    offer(ann, "One more thing")
    expect becomes_true(
      15s,
      () => tab.has_text(css("body"), "The list has changed since you read it."),
    )
    expect board_of(ann).shift.is_mine
  })
}

test "a worker who is beaten to the desk is told who has it" {
  play(() => {
    (ann, cy) = (on_desk("Ann"), invited("Cy"))
    offer(ann)
    tab = invited("Bo").open_tab("/handover")
    tab.set_network(:late_request(2s))
    tab.click("Accept the list")
    cy.send(acceptance(cy))
    expect becomes_true(15s, () => tab.has_text(css("body"), "Cy has the desk now."))
  })
}

test "a reader whose screen missed a whole handover isn't slipped the next list" {
  play(() => {
    (ann, cy) = (on_desk("Ann"), invited("Cy"))
    write(ann, "Safe")
    mark(ann, 1, :untouched)
    offer(ann)
    tab = invited("Bo").open_tab("/handover")
    tab.set_network(:offline)
    cy.send(acceptance(cy))
    write(cy, "Leak")
    for number in 1..=2 { mark(cy, number, :untouched) }
    offer(cy)

    tab.set_network(:ok)
    expect becomes_true(2m, () => tab.is_visible("Cy's handover"))
    expect tab.is_disabled("Accept the list")
    expect tab.texts(css(".changed li")) == ["Cy has the desk now, so this is a new list."]
    tab.click("I've read the changes")
    tab.click("Accept the list")
    expect tab.is_visible("You have the desk")
  })
}

test "an acceptance whose reply is lost starts one shift" {
  play(() => {
    ann = on_desk("Ann")
    offer(ann)
    tab = invited("Bo").open_tab("/handover")
    tab.set_network(:lost_reply(1))
    tab.click("Accept the list")
    wait(45s)
    expect tab.is_visible("You have the desk") and board_of(ann).shift.number == 2
  })
}

test "a supervisor steps in, and the worker can withdraw that if they're still there" {
  play(() => {
    ann = on_desk("Ann")
    write(ann, "Safe")
    office = invited("Sue", :supervisor).open_tab("/")
    office.click("Step in")
    office.click("Offer it")
    office.click("Read the handover")
    expect office.texts(css(".stats dd")) == ["0", "0", "0", "1"]
      and office.is_enabled("Accept the list")

    ann.open_tab("/").click("Withdraw")
    expect becomes_true(15s, () => office.is_visible("The offer was withdrawn."))
  })
}

test "once one supervisor has stepped in, another can only read the handover" {
  play(() => {
    (Week { ann, ruth, .. }, sam) = (Week(), invited("Sam", :supervisor))
    write(ann, "Safe")
    ruth.send(Server.handover.step_in(1))
    office = sam.open_tab("/")
    expect office.is_visible("Read the handover") and not office.is_visible("Step in")

    expect sam.send(Server.handover.step_in(1)) fails e
      and e.message == "A supervisor has already stepped in."
    office.reload()
    expect office.texts(css(".duty [role=status]"))
      == ["Ruth has offered the list as it stands. Ann is responsible until someone accepts it."]
  })
}

test "a supervisor's step-in that crosses with the worker's own offer doesn't replace it" {
  play(() => {
    (ann, bo) = (on_desk("Ann"), invited("Bo"))
    office = invited("Sue", :supervisor).open_tab("/")
    office.click("Step in")
    office.set_network(:late_request(2s))
    office.click("Offer it")
    offer(ann)
    wait(15s)
    bo.send(acceptance(bo))
    expect bo.open_tab("/shifts").texts(css("tbody .badge")) == []
    expect office.has_text(css("body"), "The list has been offered, so there's no need to step in.")
  })
}

test "a loose end written after the offer puts the handover on hold, and a reader hears of an edit" {
  play(() => {
    ann = on_desk("Ann")
    offer(ann)
    write(ann, "Safe")
    (desk, tab) = (ann.open_tab("/"), invited("Bo").open_tab("/handover"))
    expect tab.is_visible("The handover is on hold until what's new has been marked.")
    expect tab.is_disabled("Accept the list")

    desk.click("Edit Safe")
    desk.type("Room, if any", "207")
    desk.click("Save")
    expect becomes_true(15s, () => tab.texts(css(".changed li")) == ["“Safe” was edited."])
  })
}
