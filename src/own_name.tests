// Changing one's own name, and what that does and doesn't do to the desk.
import calls { Edit }
import test_tabs { css }
import server/scenarios { anonymous, becomes_true }
import ./account
import ./cast { signed_in }
import ./main { play }
import ./scenes { card_of, hand_over, mark, name_of, take_name, titled, write }
import ./screens { texts_at }
import ./upsets { restart }
import ./week { Week }
import ./writing

with scenarios, test_tabs

test "a new name shows on open screens and in the search, and outlasts a restart" {
  play(() => {
    Week { ann, bo, .. } = Week()
    write(ann, "Cot for 412")
    (own, other) = (ann.open_tab("/account"), bo.open_tab("/"))
    expect own.value("Your name") == "Ann"
    own.type("Your name", "Anna Berg")
    own.click("Change name")
    expect own.texts(css(".own-name")) == ["Anna Berg"]
    expect becomes_true(15s, () => other.is_visible("Anna Berg has the desk"))
    expect other.texts(css(".facts"))[0].contains("#1 · Anna Berg, ")
    expect texts_at(bo, "/loose-ends?search=Berg", ".row-link") == ["Cot for 412"]

    _ = ann.send(Server.writing.reword(1, Edit.of(titled("Cot for 412"), titled("Crib for 412"))))
    mark(ann, 1, :untouched)
    restart()
    expect name_of(signed_in("ann")) == "Anna Berg"
  })
}

test "a name has up to 100 characters and isn't blank, and can be saved again" {
  play(() => {
    ann = Week().ann
    tab = ann.open_tab("/account")
    for wrong in ["", "   ", "é".repeat(101)] {
      tab.type("Your name", wrong)
      tab.click("Change name")
      expect tab.count(css(".field-error")) == 1

      // The page never sends these, but any caller can.
      body = "\{\"name\": \{\"was\": \"Ann\", \"now\": \"{wrong}\"}}"
      expect ann.post("/_calls/account/change_name", body).contains("up to 100 characters")
      expect name_of(ann) == "Ann"
    }

    longest = "é".repeat(100)
    tab.type("Your name", longest)
    tab.click("Change name")
    expect name_of(ann) == longest

    tab.reload()
    tab.click("Change name")
    expect tab.is_visible("Your name has been saved.") and name_of(ann) == longest
  })
}

test "a visitor has no name to change" {
  play(() => {
    ann = Week().ann
    changing = Server.account.change_name(Edit.of("Ann", "Anna"))
    expect anonymous().send(changing) fails e and e.kind is :signed_out
    expect name_of(ann) == "Ann"
  })
}

test "taking an author's name doesn't make someone the author" {
  play(() => {
    Week { ann, bo, cy, .. } = Week()
    take_name(cy, "Ann")
    write(ann, "Safe")
    rewording = Server.writing.reword(1, Edit.of(titled("Safe"), titled("Mine")))
    expect cy.send(rewording) fails e and e.kind is :forbidden
    expect mark(cy, 1, :untouched) fails e and e.kind is :forbidden

    hand_over(ann, bo)
    hand_over(bo, cy)
    expect card_of(cy, 1).status is :circulating
    hand_over(cy, ann)
    expect card_of(cy, 1).status is :raised
  })
}
