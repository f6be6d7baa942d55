import test_tabs { BrowserTab, css }
import server/scenarios { becomes_true }
import ./account { joined }
import ./busy_hotel { busy_hotel }
import ./main { play }
import ./people { invited }
import ./scenes { hand_over, mark, on_desk, pass_around, write }

with scenarios, test_tabs

const refund = "Refund the doubled minibar charge"

test "a supervisor sends a loose end around, and the desk gets the instructions" {
  play(() => {
    team = busy_hotel()
    (desk, office) = (team.amara.open_tab("/"), team.ruth.open_tab("/full-circle"))
    expect office.texts(css("nav .badge")) == ["1"]
    expect office.texts(css(".group-raised h4")) == [refund]
    expect office.texts(css(".group-sent h4")) == ["The room safe won't lock"]
    expect not desk.is_visible("Send around again: {refund}")

    office.click("Send around again: {refund}")
    office.type("What should the desk do about it?", "Use code 12")
    office.click("Send around again")
    expect office.is_visible("Nothing is waiting for a supervisor.")
    expect office.count(css("nav .badge")) == 0 and office.count(css(".group-sent h4")) == 2
    expect becomes_true(15s, () => desk.is_visible("Instructions from Ruth: Use code 12"))
  })
}

test "a supervisor takes a loose end off the desk, and its journey says why" {
  play(() => {
    office = busy_hotel().ruth.open_tab("/loose-ends/1")
    office.click("Take off the desk: {refund}")
    office.type("What happens to it now?", "Accounts has it")
    office.click("Take off the desk")
    expect office.is_visible("Ruth took it off the desk: Accounts has it")
    expect office.texts(css(".ring .caption")) == ["Full circle", "Full circle", "Taken off"]
    office.click("Desk")
    expect office.is_visible("4 loose ends on the desk") and not office.is_visible(refund)
  })
}

// The red count, and each group with its loose ends, as they are now.
fn listing(office: BrowserTab) -> List<Text> {
  office.reload()
  office.texts(css("nav .badge, .group h2, .group h4"))
}

test "a raised loose end that's marked finished is listed as that, and isn't in the red count" {
  play(() => {
    ann = on_desk("Ann")
    write(ann, "Safe")
    pass_around([ann, joined("Bo"), ann])
    office = invited("Ruth", :supervisor).0.open_tab("/full-circle")
    expect listing(office) == ["1", "Waiting for a supervisor", "Safe"]

    mark(ann, 1, :finished, "Engineering reset the safe")
    expect listing(office) == ["Marked finished", "Safe"]
    expect office.is_visible("Engineering reset the safe")
    expect office.is_visible("Nothing is waiting for a supervisor.")
    expect office.texts(css(".group button")) == ["Take off the desk"]

    mark(ann, 1, :untouched)
    expect listing(office) == ["1", "Waiting for a supervisor", "Safe"]
  })
}

test "a loose end whose author is away is drifting after three untouched shifts" {
  play(() => {
    (ann, bo, cy) = (on_desk("Ann"), joined("Bo"), joined("Cy"))
    for title in ["Safe", "Leak", "Taxi"] { write(ann, title) }
    mark(ann, 3, :worked_on, "Asked for a price")
    hand_over(ann, bo)
    hand_over(bo, cy)
    hand_over(cy, bo)
    mark(bo, 2, :worked_on, "Rang the plumber")
    expect cy.open_tab("/full-circle").texts(css(".group h2, .group h4")) == ["Drifting", "Safe"]
  })
}

test "what has been through the most hands comes first" {
  play(() => {
    team = busy_hotel()
    hand_over(team.amara, team.tomas)
    tab = team.ruth.open_tab("/full-circle")
    expect tab.texts(css(".group-raised .hands strong")) == ["8", "7"]
    expect tab.texts(css("nav .badge")) == ["2"]
  })
}
