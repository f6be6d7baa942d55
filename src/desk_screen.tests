import test_tabs { css }
import server/scenarios { becomes_true, wait }
import ./cast { invited }
import ./loose_end { Details, Mark }
import ./main { play }
import ./scenes { board_of, hand_over, mark, on_desk, pass_around, take_name, write }
import ./week { Week }
import ./writing

with scenarios, test_tabs

test "a worker opens the desk, and writes, edits and deletes a loose end" {
  play(() => {
    tab = invited("Ann").open_tab("/")
    tab.click("Open the desk")
    expect tab.is_visible("You have the desk") and tab.is_visible("The desk is clear.")

    tab.click("New loose end")
    tab.type("What's left to do?", " ")
    tab.click("Put it on the desk")
    expect tab.is_visible("Say what's left to do, in up to 120 characters.")
    tab.type("What's left to do?", "Safe")
    tab.type("Room, if any", "412")
    tab.type("Topic", "Maintenance")
    tab.click("Put it on the desk")
    expect tab.is_visible("Room 412") and tab.has_text(css(".facts"), "Maintenance · #1 · Ann")

    tab.click("Edit Safe")
    tab.click("It's urgent")
    tab.click("Save")
    expect tab.is_visible("Urgent") and tab.is_visible("1 loose end on the desk")
    tab.click("Delete Safe")
    tab.click("Delete it")
    expect tab.is_visible("The desk is clear.")
  })
}

test "a worker marks the list, and a colleague sees it without any buttons" {
  play(() => {
    ann = on_desk("Ann")
    for title in ["Safe", "Taxi", "Refund"] { write(ann, title) }
    (tab, onlooker) = (ann.open_tab("/"), invited("Bo").open_tab("/"))
    tab.click("Finished: Taxi")
    tab.click("Worked on: Safe")
    tab.click("Save as worked on")
    expect tab.is_visible("Say what you did, so the next shift can carry on.")
    tab.type("What did you do?", "Rang the locksmith")
    tab.click("Save as worked on")
    expect tab.is_visible("2 of 3 marked")
      and tab.attribute("Worked on: Safe", "aria-pressed") == "true"

    expect becomes_true(15s, () => onlooker.is_visible("Rang the locksmith"))
    expect onlooker.texts(css(".mark")) == ["Worked on", "Finished", "Not marked"]
    expect onlooker.is_visible("Ann has the desk") and onlooker.count(css("main button")) == 0
  })
}

test "a note that's added to a mark is kept when the mark is changed" {
  play(() => {
    ann = Week().ann
    write(ann, "Safe")
    tab = ann.open_tab("/")
    tab.click("Untouched: Safe")
    tab.click("Add a note: Safe")
    tab.type("What should the next shift know?", "Ask Keyline")
    tab.click("Save as untouched")

    tab.click("Finished: Safe")
    expect tab.count(css("dialog[open]")) == 0
    expect tab.attribute("Finished: Safe", "aria-pressed") == "true"
    expect tab.texts(css(".shift-note")) == ["Ask Keyline"] and tab.is_visible("Edit note: Safe")
  })
}

test "finishing a raised loose end asks for a note, even if the shift has left one" {
  play(() => {
    ann = on_desk("Ann")
    write(ann, "Safe")
    pass_around([ann, invited("Bo"), ann])
    earlier_note = each("", "No time today")
    mark(ann, 1, :untouched, earlier_note)
    tab = ann.open_tab("/")
    tab.click("Finished: Safe")
    expect tab.value("What did you do?") == earlier_note
    tab.type("What did you do?", " ")
    tab.click("Save as finished")
    expect tab.is_visible("Say how it was finished, so a supervisor can tell.")
    expect board_of(ann).cards[0].marking.mark == :untouched

    tab.type("What did you do?", "Engineering reset the safe")
    tab.click("Save as finished")
    expect tab.attribute("Finished: Safe", "aria-pressed") == "true"
    expect tab.texts(css(".shift-note")) == ["Engineering reset the safe"]
  })
}

test "the list is in groups, with the urgent first, and counts each one's hands" {
  play(() => {
    (ann, bo) = (on_desk("Ann"), invited("Bo"))
    for title in ["Safe", "Taxi"] { write(ann, title) }
    mark(ann, 1, :worked_on, "Asked for a quote")
    hand_over(ann, bo)
    mark(bo, 1, :worked_on, "Rang the locksmith")
    _ = bo.send(Server.writing.add(2, Details { title: "Leak", is_urgent: true }))
    hand_over(bo, ann)
    write(ann, "Refund")

    tab = ann.open_tab("/")
    expect tab.texts(css("main h3, main h4"))
      == ["Full circle", "Taxi", "Passed along", "Leak", "Safe", "New this shift", "Refund"]
    expect tab.texts(css(".hands strong")) == ["3", "2", "3", "1"]
    expect tab.texts(css(".last-word")) == ["Bo: Rang the locksmith"]
  })
}

test "the Full circle group only says what happened, since anything may have been done since" {
  play(() => {
    (ann, bo) = (on_desk("Ann"), invited("Bo"))
    write(ann, "Safe")
    mark(ann, 1, :worked_on, "Asked for a quote")
    pass_around([ann, bo, ann])
    is_with_author = each(false, true)
    if not is_with_author { hand_over(ann, bo) }
    mark(
      if is_with_author { ann } else { bo },
      1,
      each(Mark.worked_on, Mark.finished, Mark.untouched),
      "Rang them",
    )

    expect ann.open_tab("/").texts(css(".group-raised hgroup p"))
      == ["Each came back to its author after a lap in which every other shift left it untouched."]
  })
}

test "a loose end is written once, whatever the network does" {
  play(() => {
    ann = on_desk("Ann")
    tab = ann.open_tab("/")
    tab.click("New loose end")
    tab.type("What's left to do?", "Safe")
    tab.set_network(each(:lost_request(1), :lost_reply(1), :repeat(5s)))
    tab.click("Put it on the desk")
    wait(45s)
    expect board_of(ann).cards.size == 1
  })
}

test "a trail has a bead for each recent shift, and an arc back to where a full circle began" {
  play(() => {
    (ann, bo, cy) = (on_desk("Ann"), invited("Bo"), invited("Cy"))
    write(ann, "Safe")
    team = [ann, bo, cy]
    for turn in 0..8 {
      if turn == 2 { mark(cy, 1, :worked_on, "Rang the locksmith") }
      hand_over(team[turn % 3], team[(turn + 1) % 3])
    }

    tab = ann.open_tab("/")
    expect tab.texts(css(".trail text")) == ["+2", "Cy", "Ann", "Bo", "Cy", "Ann", "Bo", "Cy"]
    expect tab.name_of(css(".trail"))
      == "Its journey. Cy: worked on. Ann: untouched. Bo: untouched. "
        + "Cy: untouched. Ann: full circle, untouched. Bo: untouched. Cy: not marked."
    beads = ["worked_on", "untouched", "unmarked", "author", "returned"]
    expect beads.map(kind => tab.count(css(".trail .{kind}"))) == [1, 5, 1, 2, 1]

    // The beads are 50 apart and the last is at 374, so Ann's are at 124 and 274.
    expect tab.attribute(css(".arc"), "d")?.starts_with("M 124 28 C 124 0, 274 0") == true
  })
}

test "a trail's labels are first names of up to eight letters, and a screen reader gets them whole" {
  play(() => {
    Week { ann, bo, cy, .. } = Week()
    write(ann, "Safe")
    take_name(ann, "Anna Berg")
    take_name(bo, "Jennifer")
    take_name(cy, "Christopher")
    pass_around([ann, bo, cy])

    tab = cy.open_tab("/")
    expect tab.texts(css(".trail text")) == ["Anna", "Jennifer", "Christ…"]
    expect tab.name_of(css(".trail"))
      == "Its journey. Anna Berg: untouched. Jennifer: untouched. Christopher: not marked."
  })
}

test "a worker whose list is accepted as they type keeps their words, and is told why" {
  play(() => {
    (ann, bo) = (on_desk("Ann"), invited("Bo"))
    tab = ann.open_tab("/")
    tab.click("New loose end")
    tab.type("What's left to do?", "Safe")
    hand_over(ann, bo)
    wait(15s)
    tab.click("Put it on the desk")
    expect tab.is_visible("Only the worker who has the desk can do that.")
    expect tab.value("What's left to do?") == "Safe"
  })
}

test "on a phone, the note's dialog shows the whole of a title that has a long word" {
  play(() => {
    (ann, title) = (on_desk("Ann"), "Email reservations.department@grandhotelgroup.example.com")
    write(ann, title)
    tab = ann.open_tab("/")
    tab.resize(390, 800)
    tab.click("Worked on: {title}")
    expect not tab.overflows_horizontally(css("dialog[open]"))
  })
}
