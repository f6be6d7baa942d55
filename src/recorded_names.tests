// The names under which the past is shown, once people have changed theirs.
import test_tabs { css }
import server/scenarios { becomes_true }
import ./handover
import ./main { play }
import ./scenes { acceptance, decision, hand_over, mark, offer, retime, take_name, write }
import ./screens { logged_shifts, texts_at }
import ./times { Times }
import ./upsets { restart }
import ./week { Week, at }

with scenarios, test_tabs

test "a worker who takes a colleague's name keeps his own in the log, the trail and the notes" {
  play(() => {
    Week { ann, bo, cy, .. } = Week()
    write(ann, "Cot")
    hand_over(ann, bo)
    mark(bo, 1, :untouched, "No time")
    hand_over(bo, cy, "Busy night")
    take_name(bo, "Cy")
    if each(false, true) { restart() }

    expect logged_shifts(ann) == ["Ann to Bo", "Bo to Cy"]
    expect texts_at(ann, "/", ".trail text") == ["Ann", "Bo", "Cy"]
    expect texts_at(ann, "/", ".message p, .last-word") == ["From Bo", "Busy night", "Bo: No time"]
    expect texts_at(ann, "/loose-ends/1", ".ring .name") == ["Ann", "Bo", "Cy"]

    (heading, period) =
      ("Bo's Monday morning", "From Mar 8, 8:00 AM until Cy accepted the list on Mar 8, 8:00 AM.")
    expect texts_at(ann, "/shifts/2", "hgroup > *") == [heading, "Bo (now Cy)", period]
    expect texts_at(ann, "/loose-ends/1", ".deed")
      == ["Cy has it now", "Bo (now Cy) left it untouched", "Ann left it untouched"]

    take_name(bo, "Bo")
    expect texts_at(ann, "/shifts/2", "hgroup > *") == [heading, period]
    expect texts_at(ann, "/loose-ends/1", ".deed")[1] == "Bo left it untouched"
  })
}

test "a shift is logged under the names that people had when its list was accepted" {
  play(() => {
    Week { ann, bo, cy, ruth } = Week()
    hand_over(ann, bo)
    take_name(bo, "Robert")
    expect texts_at(ann, "/", "h1") == ["Robert has the desk"]
    ruth.send(Server.handover.step_in(2))
    cy.send(acceptance(cy))
    take_name(ruth, "Ruth Adler")

    expect logged_shifts(ann) == ["Ann to Bo", "Robert Ruth stepped in to Cy"]
    expect texts_at(ann, "/shifts/1", "hgroup p")[0].contains("until Bo (now Robert) accepted")
    expect texts_at(ann, "/shifts/2", ".alert")
      == ["Ruth (now Ruth Adler) stepped in, and offered the list as it stood."]
  })
}

test "a change of times and a decision keep their makers' names, and a reader isn't held up" {
  play(() => {
    Week { ann, bo, cy, ruth } = Week()
    write(ann, "Safe")
    hand_over(ann, bo)
    retime(bo, 1, Times { due_by: at(:friday, 14) })
    hand_over(bo, ann)
    ruth.send(decision(ruth, 1, :sent_around, "Ring Keyline"))
    mark(ann, 1, :untouched)
    offer(ann)
    tab = cy.open_tab("/handover")
    take_name(bo, "Bob")
    take_name(ruth, "Ruth Adler")
    take_name(ann, "Anna")

    expect becomes_true(15s, () => tab.is_visible("Anna's handover"))
    expect tab.texts(css(".time-change b, .instructions b"))
      == ["Bo changed the times:", "Instructions from Ruth:"]
    expect tab.has_text(css(".facts"), "#1 · Anna, ") and tab.count(css(".changed")) == 0
    tab.click("Accept the list")
    expect tab.is_visible("You have the desk")

    expect logged_shifts(cy) == ["Ann to Bo", "Bo to Ann", "Anna to Cy"]
    expect texts_at(cy, "/loose-ends?search=Anna", ".row-link") == ["Safe"]
    expect texts_at(cy, "/loose-ends/1", ".timeline b") == [
      "Cy",
      "Anna",
      "Ruth (now Ruth Adler) sent it around again:",
      "Bo (now Bob)",
      "Bo (now Bob) changed the times:",
      "Ann (now Anna)",
    ]
  })
}
