import test_tabs { css }
import server/scenarios { wait }
import ./desk { Shift }
import ./loose_end { Details, LooseEnd, Mark, Outcome, Status, Stop }
import ./main { play }
import ./scenes { card_of, decision, mark, offer, pass_around, write }
import ./screens { listing, texts_at }
import ./times { Times }
import ./week { Week, at }

with scenarios, test_tabs

test "a loose end is late from the very moment of its Due by, while it's on the desk unfinished" {
  (due, status) = (at(:monday, 9), each(Status.circulating, :raised, :finished, :taken_off))
  chosen: Mark? = each(none, :untouched, :worked_on, :finished)
  shift = Shift { number: 1, worker_id: "ann", started: at(:monday, 7) }
  taxi = LooseEnd {
    details: Details { title: "Taxi" },
    author_id: "ann",
    written: shift.started,
    latest: Stop { shift, mark: chosen, times: Times { due_by: due } },
    status,
  }

  expect not taxi.is_late(due - 1ms)
  expect taxi.is_late(due) == (status is :circulating | :raised and chosen != :finished)
}

test "a missed taxi shows on open screens, and is counted once when it's raised too" {
  play(() => {
    week = Week()
    write(week.ann, "Taxi for 318", times: Times { due_by: at(:tuesday, 5, minute: 30) })
    week.go_to(at(:tuesday, 5, minute: 29))
    (desk, page) = (week.cy.open_tab("/"), week.bo.open_tab("/loose-ends/1"))
    office = week.ruth.open_tab("/full-circle")
    signs = css("nav .badge, .late-count, .facts .badge")
    expect desk.texts(signs) == [] and page.texts(signs) == []

    week.go_to(at(:tuesday, 5, minute: 31))
    expect desk.texts(signs) == ["1", "1 late", "Late"] and page.texts(signs) == ["1", "Late"]
    expect office.texts(css(".group h2, .group h4")) == ["Late", "Taxi for 318"]
    expect not office.is_visible("Nothing is waiting for a supervisor.")

    desk.click("Finished: Taxi for 318")
    desk.click("Save as finished")
    expect desk.is_visible("Say how it was finished, so a supervisor can tell.")
    desk.type("What did you do?", "The taxi came at 5:40")
    desk.click("Save as finished")
    expect desk.texts(signs) == []
    desk.click("Untouched: Taxi for 318")
    expect desk.texts(signs) == ["1", "1 late", "Late"]
    for tab in [desk, page, office] { tab.close() }

    week.go_to(at(:tuesday, 7))
    expect card_of(week.ann, 1).status is :raised and card_of(week.ann, 1).is_late
    expect listing(week.ruth, "/full-circle") == ["1", "Waiting for a supervisor", "Taxi for 318"]
  })
}

test "Full circle has what's late at the top, and not under Drifting too" {
  play(() => {
    week = Week()
    write(week.ann, "Safe")
    pass_around([week.ann, week.bo])
    write(week.bo, "Taxi", times: Times { due_by: at(:monday, 9) })
    write(week.bo, "Leak")
    pass_around([week.bo, week.ann, week.cy, week.ann])
    wait(1h)
    expect card_of(week.ann, 2).is_drifting
    expect listing(week.ruth, "/full-circle")
      == ["2", "Late", "Taxi", "Waiting for a supervisor", "Safe", "Drifting", "Leak"]
    expect texts_at(week.ruth, "/", ".late-count") == ["1 late"]
  })
}

test "a Due by that comes during a reading isn't a change, and the log says that it was late" {
  play(() => {
    week = Week()
    due = Times { due_by: at(:monday, 14, minute: 55) }
    for title in ["Taxi", "Cot"] { write(week.ann, title, times: due) }
    write(week.ann, "Safe", times: Times { due_by: at(:monday, 15, minute: 1) })
    week.go_to(at(:monday, 14, minute: 50))
    for number in 1..=3 {
      mark(week.ann, number, if number == 2 { :finished } else { :untouched })
    }

    offer(week.ann)
    wait(2m)
    tab = week.bo.open_tab("/handover")
    wait(8m)
    expect tab.texts(css(".facts .badge")) == ["Late"] and tab.count(css(".changed")) == 0
    tab.click("Accept the list")
    expect tab.is_visible("You have the desk")
    tab.close()

    wait(1h)
    expect texts_at(week.cy, "/shifts/1", ".list .times, .list .badge") == [
      "Due by Monday, Mar 8, 2027, 2:55 PM",
      "Late",
      "Untouched",
      "Due by Monday, Mar 8, 2027, 2:55 PM",
      "Finished",
      "Due by Monday, Mar 8, 2027, 3:01 PM",
      "Untouched",
    ]
  })
}

test "a note given after Due by can't be erased, but none is needed for what was finished in time" {
  play(() => {
    week = Week()
    for title in ["Taxi", "Cot"] {
      write(week.ann, title, times: Times { due_by: at(:monday, 9) })
    }

    mark(week.ann, 1, :finished)
    week.go_to(at(:monday, 9))
    mark(week.ann, 2, :finished, "It's in the room")
    expect mark(week.ann, 2, :finished, " ") fails e and e.message.contains("Say how")
    week.go_to(at(:monday, 15))
    expect listing(week.bo, "/") == []
  })
}

test "a supervisor decides on a late loose end once a shift, and sending it around leaves it late" {
  play(() => {
    week = Week()
    (ruth, outcome) = (week.ruth, each(Outcome.taken_off, Outcome.sent_around))
    write(week.ann, "Taxi", times: Times { due_by: at(:monday, 16) })
    week.go_to(at(:monday, 15, minute: 30))
    expect ruth.send(decision(ruth, 1, outcome, "Mine")) fails e and e.kind is :forbidden

    week.go_to(at(:monday, 16))
    expect week.bo.send(decision(week.bo, 1, outcome, "Mine")) fails e and e.kind is :forbidden
    office = ruth.open_tab("/full-circle")
    office.click("Send around again: Taxi")
    office.type("What should the desk do about it?", "Ring City Cabs")
    office.click("Send around again")
    expect office.texts(css("nav .badge, .group h2, .group h4")) == ["1", "Late", "Taxi"]
    expect not office.is_visible("Take off the desk: Taxi")
    expect ruth.send(decision(ruth, 1, outcome, "Mine")) fails e
      and e.message.contains("already been sent around")
    office.close()

    week.go_to(at(:monday, 23))
    ruth.send(decision(ruth, 1, :taken_off, "The guest has left"))
    expect listing(ruth, "/full-circle") == []
    expect texts_at(ruth, "/loose-ends/1", ".facts .badge") == []
  })
}

test "a supervisor can't decide on a late loose end that hasn't been handed on" {
  play(() => {
    week = Week()
    write(week.ann, "Taxi", times: Times { due_by: at(:monday, 9) })
    week.go_to(at(:monday, 10))
    expect listing(week.ruth, "/full-circle") == ["1", "Late", "Taxi"]
    for outcome in Outcome.all {
      expect week.ruth.send(decision(week.ruth, 1, outcome, "Mine")) fails e
        and e.message.contains("still its author's")
    }
  })
}
