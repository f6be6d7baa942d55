// What the screens download as journeys lengthen. slow/long_journeys.py tries the longest notes.
import calls { Seen }
import test_tabs { css }
import server/scenarios { TestClient }
import ./account { joined }
import ./board
import ./main { play }
import ./marking
import ./scenes { acceptance, board_of, offer, on_desk, write }

with scenarios, test_tabs

fn board_size(reader: TestClient) -> Int { reader.post_call(Server.board.current()).body.size }

fn note_in(shift: Int) -> Text { "Rang them in shift {shift}".pad_end(80, '.') }

test "the board in shift 264 is hardly larger than in shift 33, and shows as much" {
  set_time_limit(5m)
  play(() => {
    team = [on_desk("Ann"), joined("Bo")]
    for number in 1..=20 { write(team[0], "Loose end {number}") }

    var sizes = List<Int>()
    for shift in 1..=264 {
      (worker, reader) = (team[(shift - 1) % 2], team[shift % 2])
      for card in board_of(worker).cards {
        worker.send(Server.marking.mark(Seen.of(card.marking), :worked_on, note_in(shift)))
      }

      offer(worker)
      if shift is 33 | 264 { sizes.push(board_size(reader)) }
      if shift < 264 { reader.send(acceptance(reader)) }
    }

    expect sizes[1] * 10 <= sizes[0] * 11

    tab = team[0].open_tab("/")
    trail: List<Text> = ["+257", "Bo", "Ann", "Bo", "Ann", "Bo", "Ann", "Bo"]
    expect tab.texts(css(".hands strong")) == List.filled(20, Text("264"))
    expect tab.texts(css(".trail text")) == List.filled(20, trail).flat_map(names => names)
    expect tab.texts(css(".last-word")) == List.filled(20, "Ann: {note_in(263)}")
    expect tab.texts(css(".shift-note")) == List.filled(20, note_in(264))
    tab.click("Loose end 20")
    expect tab.texts(css(".timeline .written")) == List.filled_by(264, back => note_in(264 - back))
  })
}
