import test_tabs { css }
import server/scenarios { becomes_true }
import ./busy_hotel { busy_hotel }
import ./cast { invited }
import ./handover
import ./loose_end { Outcome }
import ./main { play }
import ./scenes {
  acceptance, card_of, decision, hand_over, mark, offer, on_desk, pass_around, write,
}
import ./screens { listing, texts_at }
import ./week { Week }

with scenarios, test_tabs

const refund = "Refund the doubled minibar charge"

test "a supervisor sends a loose end around, and the desk gets the instructions" {
  play(() => {
    team = busy_hotel()
    (desk, office) = (team.amara.open_tab("/"), team.ruth.open_tab("/full-circle"))
    expect office.texts(css("h1 + p")) == [
      "Loose ends that are late, have come full circle, are going around again or are drifting.",
    ]
    expect office.texts(css("nav .badge")) == ["1"]
    expect office.texts(css(".group-raised h4")) == [refund]
    expect office.texts(css(".group-sent h4")) == ["The room safe won't lock"]
    expect not desk.is_visible("Send around again: {refund}")

    office.click("Send around again: {refund}")
    office.type("What should the desk do about it?", "Use code 12")
    office.click("Send around again")
    expect office.is_visible("Nothing is waiting for a supervisor.")
    expect office.count(css("nav .badge")) == 0 and office.count(css(".group-sent h4")) == 2
    expect becomes_true(15s, () => desk.is_visible("Instructions from Ruth: Use code 12"))
  })
}

test "a supervisor takes a loose end off the desk, and its journey says why" {
  play(() => {
    office = busy_hotel().ruth.open_tab("/loose-ends/1")
    office.click("Take off the desk: {refund}")
    office.type("What happens to it now?", "Accounts has it")
    office.click("Take off the desk")
    expect office.is_visible("Ruth took it off the desk: Accounts has it")
    expect office.texts(css(".ring .caption")) == ["Full circle", "Full circle", "Taken off"]
    office.click("Desk")
    expect office.is_visible("4 loose ends on the desk") and not office.is_visible(refund)
  })
}

test "a raised loose end that's marked finished is listed as that, and isn't in the red count" {
  play(() => {
    ann = on_desk("Ann")
    write(ann, "Safe")
    pass_around([ann, invited("Bo"), ann])
    ruth = invited("Ruth", :supervisor)
    expect listing(ruth, "/full-circle") == ["1", "Waiting for a supervisor", "Safe"]

    mark(ann, 1, :finished, "Engineering reset the safe")
    expect listing(ruth, "/full-circle") == ["Marked finished", "Safe"]
    office = ruth.open_tab("/full-circle")
    expect office.is_visible("Engineering reset the safe")
    expect office.is_visible("Nothing is waiting for a supervisor.")
    expect office.texts(css(".group button")) == ["Change times", "Take off the desk"]

    mark(ann, 1, :untouched)
    expect listing(ruth, "/full-circle") == ["1", "Waiting for a supervisor", "Safe"]
  })
}

test "a loose end whose author is away is drifting after three untouched shifts" {
  play(() => {
    (ann, bo, cy) = (on_desk("Ann"), invited("Bo"), invited("Cy"))
    for title in ["Safe", "Leak", "Taxi"] { write(ann, title) }
    mark(ann, 3, :worked_on, "Asked for a price")
    hand_over(ann, bo)
    hand_over(bo, cy)
    hand_over(cy, bo)
    mark(bo, 2, :worked_on, "Rang the plumber")
    expect cy.open_tab("/full-circle").texts(css(".group h2, .group h4")) == ["Drifting", "Safe"]
  })
}

test "what's only drifting can be decided on, but isn't counted as waiting, however long it drifts" {
  play(() => {
    Week { ann, bo, cy, ruth } = Week()
    write(ann, "Safe")
    pass_around([ann, bo, cy, bo, cy, bo, cy, bo, cy, bo, cy])
    expect listing(ruth, "/full-circle") == ["Drifting", "Safe"]
    office = ruth.open_tab("/full-circle")
    expect office.is_visible("Nothing is waiting for a supervisor.")
    expect office.is_visible("Send around again: Safe")
    expect office.is_visible("Take off the desk: Safe")
  })
}

test "a drifting card says so wherever it has a supervisor's buttons" {
  play(() => {
    (ann, bo, cy) = (on_desk("Ann"), invited("Bo"), invited("Cy"))
    for title in ["Safe", "Leak"] { write(ann, title) }
    pass_around([ann, bo, cy, bo])
    mark(bo, 2, :worked_on, "Rang the plumber")
    office = invited("Ruth", :supervisor).open_tab(each("/", "/handover", "/loose-ends/1"))
    expect office.is_visible("Take off the desk: Safe")
    expect office.texts(css(".facts .badge")) == ["Drifting"]
    expect office.count(css("#loose-end-2 .facts .badge")) == 0
  })
}

test "a supervisor can take a loose end off just while it's drifting" {
  play(() => {
    (ann, bo, cy, ruth) =
      (on_desk("Ann"), invited("Bo"), invited("Cy"), invited("Ruth", :supervisor))
    write(ann, "Safe")
    pass_around([ann, bo, cy])
    expect listing(ruth, "/full-circle") == []
    expect ruth.send(decision(ruth, 1, :taken_off, "Mine")) fails e and e.kind is :forbidden

    hand_over(cy, bo)
    expect listing(ruth, "/full-circle") == ["Drifting", "Safe"]
    mark(bo, 1, :worked_on, "Rang the locksmith")
    expect listing(ruth, "/full-circle") == []
    expect ruth.send(decision(ruth, 1, :taken_off, "Mine")) fails e and e.kind is :forbidden

    mark(bo, 1, :untouched)
    expect cy.send(decision(cy, 1, :taken_off, "Mine")) fails e
      and e.message.contains("Only a supervisor")
    offer(bo)
    as_read = acceptance(cy)
    expect listing(ruth, "/full-circle") == ["Drifting", "Safe"]
    office = ruth.open_tab("/full-circle")
    office.click("Take off the desk: Safe")
    office.type("What happens to it now?", "Engineering has it")
    office.click("Take off the desk")
    expect listing(ruth, "/full-circle") == []
    expect cy.send(as_read) fails e and e.message.contains("The list has changed")
  })
}

test "a loose end that's sent around is drifting again four shifts later, with its instructions" {
  play(() => {
    (ann, bo, cy, ruth) =
      (on_desk("Ann"), invited("Bo"), invited("Cy"), invited("Ruth", :supervisor))
    write(ann, "Safe")
    pass_around([ann, bo, cy, bo])
    ruth.send(decision(ruth, 1, :sent_around, "Ring Keyline"))
    for shift in 4..=7 {
      expect listing(ruth, "/full-circle") == ["Going around again", "Safe"]
      expect texts_at(ruth, "/full-circle", ".group button") == ["Change times"]
      for outcome in Outcome.all {
        expect ruth.send(decision(ruth, 1, outcome, "Mine")) fails e and e.kind is :forbidden
      }

      pass_around(if shift % 2 == 0 { [bo, cy] } else { [cy, bo] })
    }

    expect listing(ruth, "/full-circle") == ["Drifting", "Safe"]
    office = ruth.open_tab("/full-circle")
    expect office.is_visible("Instructions from Ruth: Ring Keyline")
    office.click("Send around again: Safe")
    office.type("What should the desk do about it?", "Today, please")
    office.click("Send around again")
    expect listing(ruth, "/full-circle") == ["Going around again", "Safe"]
    expect office.is_visible("Instructions from Ruth: Today, please")
  })
}

test "a shift that didn't mark a loose end spoils its lap, but doesn't keep it from drifting" {
  play(() => {
    (ann, bo, cy, ruth) =
      (on_desk("Ann"), invited("Bo"), invited("Cy"), invited("Ruth", :supervisor))
    write(ann, "Safe")
    hand_over(ann, bo)
    ruth.send(Server.handover.step_in(2))
    cy.send(acceptance(cy))
    hand_over(cy, ann)
    expect card_of(ann, 1).circles == 0
    expect listing(ruth, "/full-circle") == ["Drifting", "Safe"]
    ruth.send(decision(ruth, 1, each(Outcome.taken_off, Outcome.sent_around), "Noted"))
  })
}

test "what has been through the most hands comes first" {
  play(() => {
    team = busy_hotel()
    hand_over(team.amara, team.tomas)
    tab = team.ruth.open_tab("/full-circle")
    expect tab.texts(css(".group-raised .hands strong")) == ["8", "7"]
    expect tab.texts(css("nav .badge")) == ["2"]
  })
}
