// One loose end's whole story.
import ../../src/board
import ../../src/cards { Journey, JourneyEntry, ShownRuling, ShownTimeChange }
import ../../src/loose_end { Mark }
import ./beads { Bead, Legend }
import ./card_parts { Facts, StatusBadge }
import ./decisions { DecisionButtons }
import ./laps { Laps }
import ./layout { Shell }
import ./time_parts { RetimeButton, TimeChangeNote, TimesLine }
import ./words { then_and_now }

view JourneyScreen(number: Int) at "/loose-ends/{number}" in Shell {
  live journey = await Server.board.loose_end(number)
  live card = @journey.card
  live details = @card.details

  <title>"{@details.title}"</title>
  <header>
    <hgroup>
      <h1 class="written">{@details.title}</h1>
      <Facts card={@card}/>
      <TimesLine times={@card.times}/>
    </hgroup>
    <div class="row">
      <StatusBadge status={@card.status}/>
      <RetimeButton card={@card}/>
      <DecisionButtons card={@card}/>
    </div>
  </header>
  if not @details.background.is_blank() { <p class="written">{@details.background}</p> }
  <Figures journey={@journey}/>
  <div class="card stack"><Laps journey={@journey}/><Legend/></div>
  <h2>"Shift by shift, newest first"</h2>
  <ol class="timeline" reversed>
    for entry in @journey.entries.reversed() key entry.stop.shift.number {
      is_held = @card.status is :circulating | :raised
        and entry.stop.shift.number == @card.marking.shift_number
      changes = @journey.time_changes.filter(it => it.shift_number == entry.stop.shift.number)
      <Entry entry={entry} is_held={is_held} changes={changes}/>
    }
  </ol>
}

view Figures(journey: Journey) {
  live marks = journey.entries.map(entry => entry.stop.mark)

  <dl class="stats">
    <div><dt>"Hands"</dt><dd>"{journey.card.hands}"</dd></div>
    <div><dt>"Worked on"</dt><dd>"{@marks.count(mark => mark == :worked_on)}"</dd></div>
    <div><dt>"Untouched"</dt><dd>"{@marks.count(mark => mark == :untouched)}"</dd></div>
    <div><dt>"Full circles"</dt><dd>"{journey.card.circles}"</dd></div>
  </dl>
}

view Entry(entry: JourneyEntry, is_held: Bool, changes: [ShownTimeChange]) {
  JourneyEntry { stop, worker_now, note, ruling } = entry

  <li>
    <svg viewBox="-16 -16 32 32" aria-hidden="true">
      <Bead stop={stop} closes_circle={stop.came_full_circle}/>
    </svg>
    <div>
      <p class="deed">
        <b>{then_and_now(stop.shift.worker, worker_now)}</b>" {deed(stop.mark, is_held)}"
      </p>
      <small class="muted">
        "{words.shift_name(stop.shift.started)} · from {words.when(stop.shift.started)}"
      </small>
      if stop.came_full_circle {
        <p class="danger">"It came full circle as this shift began."</p>
      }
      if stop.is_excused {
        <p class="excuse muted">"Excused: this shift began earlier than its Not before."</p>
      }
      if not note.is_blank() { <p class="written">{note}</p> }
      for i, change in changes key i {
        <TimeChangeNote change={change} adds_present_name={true}/>
      }
      if ruling is some(decided) { <Decision ruling={decided}/> }
    </div>
  </li>
}

table deed(mark: Mark?, is_held: Bool) -> Str {
  some(:finished)  | _     => "finished it"
  some(:worked_on) | _     => "worked on it"
  some(:untouched) | _     => "left it untouched"
  none             | true  => "has it now"
  none             | false => "didn't mark it"
}

view Decision(ruling: ShownRuling) {
  live supervisor = then_and_now(ruling.supervisor, ruling.supervisor_now)
  live act = if ruling.outcome is :sent_around {
    "sent it around again"
  } else {
    "took it off the desk"
  }

  <p class="instructions written"><b>"{@supervisor} {@act}: "</b>{ruling.note}</p>
}
