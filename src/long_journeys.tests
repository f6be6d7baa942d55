// What the screens download as journeys lengthen. slow/long_journeys.py tries the longest notes.
import calls { Seen }
import test_tabs { css }
import server/scenarios { TestClient }
import ./board
import ./cast { invited }
import ./main { play }
import ./marking
import ./scenes {
  acceptance, board_of, card_of, decision, hand_over, mark, offer, on_desk, retime, write,
}
import ./times { Times }
import ./week { at }

with scenarios, test_tabs

fn board_size(reader: TestClient) -> Int { reader.post_call(Server.board.current()).body.size }

fn note_in(shift: Int) -> Text { "Rang them in shift {shift}".pad_end(80, '.') }

test "the board in shift 264 is hardly larger than in shift 33, and shows as much" {
  set_time_limit(5m)
  play(() => {
    team = [on_desk("Ann"), invited("Bo")]
    for number in 1..=20 { write(team[0], "Loose end {number}") }

    var sizes = List<Int>()
    for shift in 1..=264 {
      (worker, reader) = (team[(shift - 1) % 2], team[shift % 2])
      for card in board_of(worker).cards {
        worker.send(Server.marking.mark(Seen.of(card.marking), :worked_on, note_in(shift)))
      }

      offer(worker)
      if shift is 33 | 264 { sizes.push(board_size(reader)) }
      if shift < 264 { reader.send(acceptance(reader)) }
    }

    expect sizes[1] * 10 <= sizes[0] * 11

    tab = team[0].open_tab("/")
    trail: List<Text> = ["+257", "Bo", "Ann", "Bo", "Ann", "Bo", "Ann", "Bo"]
    expect tab.texts(css(".hands strong")) == List.filled(20, Text("264"))
    expect tab.texts(css(".trail text")) == List.filled(20, trail).flat_map(names => names)
    expect tab.texts(css(".last-word")) == List.filled(20, "Ann: {note_in(263)}")
    expect tab.texts(css(".shift-note")) == List.filled(20, note_in(264))
    tab.click("Loose end 20")
    expect tab.texts(css(".timeline .written")) == List.filled_by(264, back => note_in(264 - back))
  })
}

test "a card keeps a note, instructions and a full circle's start that are older than its trail" {
  play(() => {
    (ann, team) = (on_desk("Ann"), [invited("Bo"), invited("Cy")])
    ruth = invited("Ruth", :supervisor)
    write(ann, "Safe")
    hand_over(ann, team[0])
    hand_over(team[0], ann)
    ruth.send(decision(ruth, 1, :sent_around, "Ring Keyline"))
    mark(ann, 1, :worked_on, "Left them a message")
    hand_over(ann, team[0])
    for turn in 0..8 { hand_over(team[turn % 2], team[(turn + 1) % 2]) }
    hand_over(team[0], ann)

    tab = ruth.open_tab(each("/", "/handover", "/full-circle"))
    expect tab.texts(css(".trail text")) == ["+6", "Cy", "Bo", "Cy", "Bo", "Cy", "Bo", "Ann"]
    expect tab.texts(css(".last-word")) == ["Ann: Left them a message"]
    expect tab.is_visible("Instructions from Ruth: Ring Keyline")
    expect tab.attribute(css(".thread"), "x1") == "24"
    expect tab.attribute(css(".arc"), "d")?.starts_with("M 24 28 C 24 0, 374 0") == true
  })
}

// What one shift does with a loose end, and whether a supervisor then moves its Due by, and sends
// it around if they may.
data Habit { has_worked: Bool, has_note: Bool, is_retimed: Bool, is_sent_around: Bool }

// Each of these lengths divides `stretch`, so both measurements come at the same point in the rota.
type Rota = List<Habit> where 1 <= it.size <= 4

const stretch = 24

// Counters gain a digit, and a flag may differ. One more shift in a trail takes more than this.
const slack = 60

// The bytes that each screen fetches as it opens, whichever queries it makes.
fn downloads(reader: TestClient) -> List<Int> {
  tab = reader.open_tab("/account")
  sizes = ["/", "/handover", "/full-circle"].map(address => {
    before = tab.received_text().size
    tab.visit(address)
    tab.received_text().size - before
  })

  tab.close()
  sizes
}

test "the desk, handover and Full circle don't download more as a journey lengthens" (rota: Rota) {
  set_time_limit(5m)
  play(() => {
    (team, reader) = ([on_desk("Ann"), invited("Bo")], invited("Cy"))
    ruth = invited("Ruth", :supervisor)
    write(team[0], "Safe")

    var measured = List<List<Int>>()
    for shift in 1..=2 * stretch {
      (worker, habit) = (team[(shift - 1) % 2], rota[shift % rota.size])
      note = if habit.has_worked or habit.has_note { note_in(shift) } else { "" }
      mark(worker, 1, if habit.has_worked { :worked_on } else { :untouched }, note)
      if habit.is_retimed and shift > 1 {
        retime(ruth, 1, Times { due_by: at(:monday, shift) }, reason: note_in(shift))
      }

      if habit.is_sent_around and card_of(ruth, 1).may_decide.has(:sent_around) {
        ruth.send(decision(ruth, 1, :sent_around, note_in(shift)))
      }

      if shift % stretch == 0 { measured.push(downloads(reader)) }
      hand_over(worker, team[shift % 2])
    }

    for screen, early in measured[0] { expect early > 0 and measured[1][screen] <= early + slack }
  })
}
