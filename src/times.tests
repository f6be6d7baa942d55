import calls { Edit }
import test_tabs { css }
import server/scenarios
import ./main { play }
import ./scenes { board_of, card_of, titled, wording_on, write }
import ./screens { tab_in }
import ./upsets { restart }
import ./week { Week, at }
import ./writing { Wording }

with scenarios, test_tabs

test "a time can be from the next minute to exactly 366 days ahead" {
  now = at(:monday, 8)
  expect Times { not_before: now + 1m, due_by: now + 366 * 24h }.check_replacing(
    Times {},
    now,
  ) succeeds

  wrong = each(now, now + 90s, now + 366 * 24h + 1m)
  times = each(Times { not_before: wrong }, Times { due_by: wrong })
  expect times.check_replacing(Times {}, now) fails e and e.kind is :invalid
}

test "a time that has passed, one that's 367 days ahead, and two that are equal are refused" {
  play(() => {
    (ann, noon) = (Week().ann, at(:monday, 12))
    (times, reason) = each(
      (Times { due_by: at(:monday, 5, minute: 30) }, "in the future"),
      (Times { due_by: at(:monday, 8) + 367 * 24h }, "within 366 days"),
      (Times { not_before: at(:monday, 8) + 367 * 24h }, "within 366 days"),
      (Times { not_before: noon, due_by: noon }, "earlier than Due by"),
    )

    expect write(ann, "Taxi", times: times) fails e and e.message.contains(reason)
    expect board_of(ann).cards.is_empty()

    write(ann, "Taxi")
    typed = Edit.of(titled("Taxi"), Wording { ..titled("Taxi"), times })
    expect ann.send(Server.writing.reword(1, typed)) fails e and e.message.contains(reason)
  })
}

test "times are typed and shown on each person's own clock, and are handed on" {
  play(() => {
    week = Week()
    tab = tab_in("Europe/Berlin", "ann", "/")
    tab.click("New loose end")
    tab.type("What's left to do?", "Taxi")
    tab.type("Not before", "2027-03-09T05:00")
    tab.type("Due by", "2027-03-08T08:30")
    tab.click("Put it on the desk")
    expect tab.texts(css(".field-error")) == ["Choose a time in the future."]
    expect tab.is_focused("Due by")
    tab.type("Due by", "2027-03-09T06:30")
    tab.click("Put it on the desk")
    expect tab.texts(css(".times"))
      == ["Not before Tuesday, Mar 9, 2027, 5:00 AM · Due by Tuesday, Mar 9, 2027, 6:30 AM"]

    tab.click("Edit Taxi")
    expect tab.value("Due by") == "2027-03-09T06:30"
    tab.type("Not before", "")
    tab.click("Save")
    tab.close()

    week.go_to(at(:monday, 16))
    restart()
    expect card_of(week.bo, 1).times == Times { due_by: at(:tuesday, 5, minute: 30) }
    expect week.bo.open_tab(each("/", "/loose-ends/1")).texts(css(".times"))
      == ["Due by Tuesday, Mar 9, 2027, 5:30 AM"]
  })
}

test "a time's weekday is the one on the reader's clock" {
  play(() => {
    ann = Week().ann
    write(ann, "Taxi", times: Times { due_by: at(:monday, 23, minute: 30) })
    expect ann.open_tab("/").texts(css(".times")) == ["Due by Monday, Mar 8, 2027, 11:30 PM"]
    expect tab_in("Europe/Berlin", "bo", "/").texts(css(".times"))
      == ["Due by Tuesday, Mar 9, 2027, 12:30 AM"]
  })
}

test "rewording keeps a time that has passed, or that the clocks show twice" {
  play(() => {
    week = Week()

    // New York's clocks show 01:30 for the second time.
    repeated = at(:sunday, 6, minute: 30) + 34 * 7 * 24h
    times = Times { not_before: at(:monday, 9), due_by: repeated }
    write(week.ann, "Taxi", times: times)
    week.go_to(at(:monday, 10))
    tab = tab_in("America/New_York", "ann", "/")
    tab.click("Edit Taxi")
    expect tab.value("Due by") == "2027-11-07T01:30"
    tab.type("What's left to do?", "Cab")
    tab.click("Save")
    expect wording_on(card_of(week.ann, 1)) == Wording { ..titled("Cab"), times }
  })
}
