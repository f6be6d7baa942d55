import test_tabs { css }
import server/scenarios { becomes_true, wait }
import ./board
import ./main { play }
import ./scenes { acceptance, mark, offer, retime, write }
import ./screens { tab_in, texts_at }
import ./times { Times }
import ./week { Week, at }

with scenarios, test_tabs

const logged = ".list .times, .list .badge"

test "the card has the latest change, the journey has both, and the log has the times as they were" {
  play(() => {
    week = Week()
    write(week.ann, "Cot", times: Times { due_by: at(:monday, 18) })
    week.go_to(at(:monday, 16))
    expect texts_at(week.cy, "/", "main button") == []
    desk = week.bo.open_tab("/")
    desk.click("Change times: Cot")
    desk.type("Due by", "2027-03-08T15:00")
    desk.type("Why?", " ")
    desk.click("Save the times")
    expect desk.is_visible("Give a reason, in up to 200 characters.")
    desk.type("Why?", "The guest rang")
    desk.click("Save the times")
    expect desk.is_visible("Choose a time in the future.") and desk.is_focused("Due by")
    desk.type("Due by", "2027-03-08T20:00")
    desk.click("Save the times")
    expect desk.texts(css(".times")) == ["Due by Monday, Mar 8, 2027, 8:00 PM"]
    expect desk.count(css("dialog[open]")) == 0
    desk.close()

    week.go_to(at(:monday, 20))
    expect texts_at(week.bo, "/loose-ends/1", "main button") == []
    office = week.ruth.open_tab(each("/", "/full-circle", "/loose-ends/1"))
    office.click("Change times: Cot")
    office.type("Not before", "2027-03-09T09:00")
    office.type("Due by", "2027-03-09T12:00")
    office.type("Why?", "They come tomorrow")
    office.click("Save the times")
    expect office.is_visible("The times are changed.") and not office.is_visible("Late")

    by_bo: Text = "Bo changed the times: The guest rang Mar 8, 4:00 PM. "
      + "Due by went from Monday, Mar 8, 2027, 6:00 PM to Monday, Mar 8, 2027, 8:00 PM."
    by_ruth: Text = "Ruth changed the times: They come tomorrow Mar 8, 8:00 PM. "
      + "Not before went from none to Tuesday, Mar 9, 2027, 9:00 AM. "
      + "Due by went from Monday, Mar 8, 2027, 8:00 PM to Tuesday, Mar 9, 2027, 12:00 PM."
    expect texts_at(week.cy, "/", ".time-change") == [by_ruth]
    expect texts_at(week.cy, "/loose-ends/1", ".deed, .time-change")
      == ["Bo has it now", by_bo, by_ruth, "Ann left it untouched"]
    expect texts_at(week.cy, "/shifts/1", logged)
      == ["Due by Monday, Mar 8, 2027, 6:00 PM", "Untouched"]
  })
}

test "a reader whose clock is an hour ahead sees a past shift's times on that clock" {
  play(() => {
    week = Week()
    write(week.ann, "Cot", times: Times { due_by: at(:monday, 18) })
    week.go_to(at(:monday, 16))
    retime(week.bo, 1, Times { due_by: at(:monday, 20) })
    expect tab_in("Europe/Berlin", "cy", "/shifts/1").texts(css(".times"))
      == ["Due by Monday, Mar 8, 2027, 7:00 PM"]
  })
}

test "a reader is told of a change of times, which leaves an earlier shift's page as it was" {
  play(() => {
    week = Week()
    write(week.ann, "Taxi", times: Times { due_by: at(:monday, 14, minute: 55) })
    week.go_to(at(:monday, 22))
    mark(week.bo, 1, :untouched)
    offer(week.bo)
    (tab, as_read) = (week.cy.open_tab("/handover"), acceptance(week.cy))
    retime(week.ruth, 1, Times { due_by: at(:tuesday, 12) }, reason: "A later flight")
    expect becomes_true(5s, () => tab.is_disabled("Accept the list"))
    expect tab.texts(css(".changed li")) == ["“Taxi” had its times changed by Ruth: A later flight"]
    expect week.cy.send(as_read) fails e and e.message.contains("The list has changed")
    expect texts_at(week.cy, "/shifts/1", logged)
      == ["Due by Monday, Mar 8, 2027, 2:55 PM", "Late", "Untouched"]
  })
}

test "an author moves a Due by that has passed with no reason, and only a reader is told" {
  play(() => {
    week = Week()
    write(week.ann, "Taxi", times: Times { due_by: at(:monday, 9) })
    week.go_to(at(:monday, 10))
    (desk, reader) = (week.ann.open_tab("/"), week.bo.open_tab("/handover"))
    expect not desk.is_visible("Change times: Taxi")
    desk.click("Edit Taxi")
    desk.type("What's left to do?", "Cab")
    desk.click("Save")
    expect desk.texts(css("h4, .facts .badge")) == ["Cab", "Late"]
    desk.click("Edit Cab")
    desk.type("Due by", "2027-03-08T12:00")
    desk.click("Save")
    expect desk.texts(css(".facts .badge, .times")) == ["Due by Monday, Mar 8, 2027, 12:00 PM"]
    expect week.bo.send(Server.board.loose_end(1)).time_changes == []
    wait(5s)
    expect reader.texts(css(".changed li")) == ["“Cab” was edited.", "“Cab” had its times edited."]
  })
}

test "a dialog that's open when Due by comes says why the worker can't save it" {
  play(() => {
    week = Week()
    write(week.ann, "Taxi", times: Times { due_by: at(:monday, 16) })
    week.go_to(at(:monday, 15, minute: 59))
    desk = week.bo.open_tab("/")
    desk.click("Change times: Taxi")
    desk.type("Due by", "")
    desk.type("Why?", "It's canceled")
    wait(2m)
    desk.click("Save the times")
    expect desk.is_visible("Its Due by has come, so only a supervisor can change its times.")
  })
}

test "a note that's being typed when a Not before moves its card is quoted back" {
  play(() => {
    week = Week()
    write(week.ann, "Flowers", times: Times { not_before: at(:monday, 16) })
    week.go_to(at(:monday, 15, minute: 59))
    desk = week.bo.open_tab("/")
    desk.click("Worked on: Flowers")
    desk.type("What did you do?", "Rang the florist")
    wait(2m)
    expect desk.texts(css(".group h3")) == ["Passed along"]
    expect desk.screen().contains("You had typed: “Rang the florist”")
  })
}
