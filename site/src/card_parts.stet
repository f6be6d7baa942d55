// A loose end's card, and the parts of it that other screens show too.
import widgets/relative_time { RelativeTime }
import ../../src/cards { Card }
import ../../src/loose_end { Status }
import ./time_parts { TimeChangeNote, TimesLine }
import ./trail { Trail }
import ./words

// This draws nothing if there are no cards. Each screen has its own level of heading, and its own
// buttons along the bottom of a card.
pub view CardGroup(name: Literal, hint: Str, cards: [Card], heading: view(), buttons: view(Card)) {
  if cards.is_empty() { return }
  <div class="group group-{name}">
    <hgroup>heading()<p>{hint}</p></hgroup>
    <ul class="cards">
      for card in cards { <CardRow card={card}>buttons(card)</CardRow> }
    </ul>
  </div>
}

view CardRow(card: Card, children: view()) {
  <li id="loose-end-{card.number}" class="loose-end" class.raised={card.status is :raised}>
    <p class="hands">
      <strong>"{card.hands}"</strong>if card.hands == 1 { " hand" } else { " hands" }
    </p>
    <div class="story">
      <h4><a href="/loose-ends/{card.number}">{card.details.title}</a></h4>
      <Facts card={card}/>
      <TimesLine times={card.times}/>
      if not card.details.background.is_blank() { <p class="written">{card.details.background}</p> }
      <LastWord card={card}/>
      if card.last_time_change is some(change) { <TimeChangeNote change={change}/> }
      <Instructions card={card}/>
      if card.would_come_full_circle {
        <p class="returning danger">
          "This is yours. It comes full circle if you accept the list."
        </p>
      }
    </div>
    <Trail stops={card.trail} hands={card.hands}/>
    <footer class="row">children()</footer>
  </li>
}

pub view Facts(card: Card) {
  <p class="facts">
    if card.is_late { <span class="badge danger">"Late"</span> }
    if card.details.is_urgent { <span class="badge warning">"Urgent"</span> }
    if card.is_drifting { <span class="badge warning">"Drifting"</span> }
    if not card.details.room.is_blank() { <span class="badge">"Room {card.details.room}"</span> }
    <span>
      "{words.topic_name(card.details.topic)} · #{card.number} · {card.author}, "
      <RelativeTime at={card.written} is_past={true}/>
    </span>
  </p>
}

pub view StatusBadge(status: Status) {
  <span
    class="badge"
    class.primary={status is :circulating}
    class.danger={status is :raised}
    class.success={status is :finished}
  >
    {words.status_name(status)}
  </span>
}

view LastWord(card: Card) {
  word = card.last_word else return

  <p class="last-word written"><b>"{word.worker}: "</b>{word.note}</p>
}

view Instructions(card: Card) {
  ruling = card.instructions else return

  <p class="instructions written"><b>"Instructions from {ruling.supervisor}: "</b>{ruling.note}</p>
}
