// These run in Chromium, since the simulated browser has no layout.
import test_tabs { BrowserTab, css }
import server/scenarios
import ./cast { invited }
import ./loose_end { Details }
import ./main { play }
import ./handover
import ./scenes { acceptance, decision, hand_over, mark, offer, retime, take_name, write }
import ./times { Times }
import ./writing

with scenarios, test_tabs

fn fits(tab: BrowserTab, selector: Str) -> Bool { not tab.overflows_horizontally(css(selector)) }

test "the longest words that can be typed about a loose end fit each screen and dialog of a phone" {
  set_time_limit(2m)
  play(() => {
    (sue, bo) = (invited("Sue", :supervisor), invited("Bo"))
    (raised, fresh, note) = ("W".repeat(120), "M".repeat(120), "W".repeat(1_000))
    details = Details { title: raised, room: "W".repeat(20), background: note }
    sue.send(Server.handover.open_desk())
    _ = sue.send(Server.writing.add(1, details))
    mark(sue, 1, :worked_on, note)
    hand_over(sue, bo, note)
    tomorrow = Clock.now().round_down(1h) + 24h
    hand_over(bo, sue, note)
    retime(sue, 1, Times { not_before: tomorrow, due_by: tomorrow + 1h }, reason: "W".repeat(200))
    _ = sue.send(Server.writing.add(3, Details { ..details, title: fresh }))
    for number in 1..=2 { mark(sue, number, :untouched, note) }
    offer(sue, note)

    var too_wide = List<Text>()
    (desk, reader) = (sue.open_tab("/"), bo.open_tab("/"))
    for tab in [desk, reader] { tab.resize(390, 800) }
    for address in ["/", "/handover", "/full-circle", "/loose-ends", "/loose-ends/1", "/shifts/1"] {
      reader.visit(address)
      if not fits(reader, "html") { too_wide.push(address) }
    }

    buttons: List<Text> = [
      "Worked on: {raised}",
      "Take off the desk: {raised}",
      "Change times: {raised}",
      "Edit {fresh}",
      "Delete {fresh}",
    ]
    for button in buttons {
      desk.click(button)
      if not fits(desk, "dialog[open]") { too_wide.push(button.first_chars(12)) }
      desk.click("Cancel")
    }

    expect too_wide == []
  })
}

test "the longest names fit each screen, on a phone and on a desktop" {
  set_time_limit(2m)
  play(() => {
    (sue, bo) = (invited("Sue", :supervisor), invited("Bo"))
    for person in [sue, bo] { take_name(person, "M".repeat(100)) }
    bo.send(Server.handover.open_desk())
    write(bo, "Safe")
    mark(bo, 1, :worked_on, "Rang Keyline")
    sue.send(Server.handover.step_in(1))
    sue.send(acceptance(sue))
    hand_over(sue, bo, "Busy")
    sue.send(decision(sue, 1, :sent_around, "Ring again"))
    retime(sue, 1, Times { due_by: Clock.now().round_down(1h) + 24h })
    sue.send(Server.handover.step_in(3))
    for person in [sue, bo] { take_name(person, "W".repeat(100)) }

    var too_wide = List<Text>()
    tab = sue.open_tab("/")
    addresses: List<Text> = [
      "/", "/handover", "/full-circle", "/loose-ends", "/loose-ends/1", "/shifts", "/shifts/1",
      "/account", "/people",
    ]
    for width in [390, 1280] {
      tab.resize(width, 800)
      for address in addresses {
        tab.visit(address)
        if not fits(tab, "html") { too_wide.push("{address} at {width}") }
      }
    }

    expect too_wide == []
  })
}
