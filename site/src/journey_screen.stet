// One loose end's whole story.
import ../../src/board
import ../../src/cards { Card, ShownRuling, ShownStop }
import ../../src/loose_end { Mark, Status }
import ./beads { Bead, Legend }
import ./card_list { Facts }
import ./decisions { DecisionButtons }
import ./laps { Laps }
import ./layout { Shell }
import ./words

view JourneyScreen(number: Int) at "/loose-ends/{number}" in Shell {
  live card = await Server.board.loose_end(number)
  live details = @card.details

  <title>"{@details.title}"</title>
  <header>
    <hgroup><h1 class="written">{@details.title}</h1><Facts card={@card}/></hgroup>
    <div class="row"><StatusBadge status={@card.status}/><DecisionButtons card={@card}/></div>
  </header>
  if not @details.background.is_blank() { <p class="written">{@details.background}</p> }
  <Figures card={@card}/>
  <div class="card stack"><Laps card={@card}/><Legend/></div>
  <h2>"Shift by shift, newest first"</h2>
  <ol class="timeline" reversed>
    for stop in @card.stops.reversed() key stop.shift.number {
      is_held =
        @card.status is :circulating | :raised and stop.shift.number == @card.marking.shift_number
      <Entry stop={stop} is_held={is_held}/>
    }
  </ol>
}

pub view StatusBadge(status: Status) {
  <span
    class="badge"
    class.primary={status is :circulating}
    class.danger={status is :raised}
    class.success={status is :finished}
  >
    {words.status_name(status)}
  </span>
}

view Figures(card: Card) {
  <dl class="stats">
    <div><dt>"Hands"</dt><dd>"{card.hands}"</dd></div>
    <div><dt>"Worked on"</dt><dd>"{card.stops.count(stop => stop.mark == :worked_on)}"</dd></div>
    <div><dt>"Untouched"</dt><dd>"{card.stops.count(stop => stop.mark == :untouched)}"</dd></div>
    <div><dt>"Full circles"</dt><dd>"{card.circles}"</dd></div>
  </dl>
}

view Entry(stop: ShownStop, is_held: Bool) {
  <li>
    <svg viewBox="-16 -16 32 32" aria-hidden="true"><Bead stop={stop}/></svg>
    <div>
      <p class="deed"><b>{stop.shift.worker}</b>" {deed(stop.mark, is_held)}"</p>
      <small class="muted">
        "{words.shift_name(stop.shift.started)} · from {words.when(stop.shift.started)}"
      </small>
      if stop.came_full_circle {
        <p class="danger">"It came full circle as this shift began."</p>
      }
      if not stop.note.is_blank() { <p class="written">{stop.note}</p> }
      if stop.ruling is some(ruling) { <Decision ruling={ruling}/> }
    </div>
  </li>
}

table deed(mark: Mark?, is_held: Bool) -> Str {
  some(:finished)  | _     => "finished it"
  some(:worked_on) | _     => "worked on it"
  some(:untouched) | _     => "left it untouched"
  none             | true  => "has it now"
  none             | false => "didn't mark it"
}

view Decision(ruling: ShownRuling) {
  live act = if ruling.outcome is :sent_around {
    "sent it around again"
  } else {
    "took it off the desk"
  }

  <p class="instructions written"><b>"{ruling.supervisor} {@act}: "</b>{ruling.note}</p>
}
