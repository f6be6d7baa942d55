// The list of loose ends, as both the outgoing and the incoming worker see it.
import icons { Icon }
import widgets/relative_time { RelativeTime }
import ../../src/cards { Card }
import ./beads { Legend }
import ./decisions { DecisionButtons }
import ./marks { MarkButtons, MarkSummary }
import ./time_parts { RetimeButton, TimeChangeNote, TimesLine }
import ./trail { Trail }
import ./words
import ./writing_dialogs { RewordButtons }

table Group | heading: Str     | hint: Str {
  raised    | "Full circle"    | "Each came back to its author after a lap in which every other shift left it untouched."
  passed    | "Passed along"   | "From earlier shifts."
  fresh     | "New this shift" | "Not handed on yet."
  later     | "Later"          | "Not to be started yet, but every shift still marks them."
}

fn group_of(card: Card) -> Group {
  if card.status is :raised { return :raised }
  if card.is_for_later { :later } else if card.hands > 1 { :passed } else { :fresh }
}

// The board has the oldest first, and a sort keeps that order in a tie.
fn members_of(group: Group, cards: [Card]) -> List<Card> {
  members = cards.filter(card => group_of(card) == group)
  if group is :later {
    return members.sorted_by(card => soonest_first(card.times.not_before))
  }

  members.sorted_by(card => (not card.details.is_urgent, soonest_first(card.times.due_by)))
}

fn soonest_first(time: Moment?) -> (Bool, Moment) { (time is none, time else Moment.epoch()) }

// A mark never moves a loose end, so the list stays still under someone who is working down it.
pub view CardList(cards: [Card], may_mark: Bool) {
  if cards.is_empty() {
    <div class="empty"><Icon name={icons.sparkles}/><p>"The desk is clear."</p></div>
  }
  for group in Group.all {
    members = members_of(group, cards)
    if members.is_empty() { continue }
    <div class="group group-{group.name}">
      <hgroup><h3>{group.heading}</h3><p>{group.hint}</p></hgroup>
      <ul class="cards">
        for card in members {
          <CardRow card={card}>
            if may_mark { <MarkButtons card={card}/> } else { <MarkSummary card={card}/> }
            if card.may_reword { <RewordButtons card={card}/> }
            <RetimeButton card={card}/>
            <DecisionButtons card={card}/>
          </CardRow>
        }
      </ul>
    </div>
  }
  if not cards.is_empty() { <Legend/> }
}

// `children` goes along the bottom.
pub view CardRow(card: Card, children: view()) {
  <li id="loose-end-{card.number}" class="loose-end" class.raised={card.status is :raised}>
    <p class="hands">
      <strong>"{card.hands}"</strong>if card.hands == 1 { " hand" } else { " hands" }
    </p>
    <div class="story">
      <h4><a href="/loose-ends/{card.number}">{card.details.title}</a></h4>
      <Facts card={card}/>
      <TimesLine times={card.times}/>
      if not card.details.background.is_blank() { <p class="written">{card.details.background}</p> }
      <LastWord card={card}/>
      if card.last_time_change is some(change) { <TimeChangeNote change={change}/> }
      <Instructions card={card}/>
      if card.would_come_full_circle {
        <p class="returning danger">
          "This is yours. It comes full circle if you accept the list."
        </p>
      }
    </div>
    <Trail stops={card.trail} hands={card.hands}/>
    <footer class="row">children()</footer>
  </li>
}

pub view Facts(card: Card) {
  <p class="facts">
    if card.is_late { <span class="badge danger">"Late"</span> }
    if card.details.is_urgent { <span class="badge warning">"Urgent"</span> }
    if card.is_drifting { <span class="badge warning">"Drifting"</span> }
    if not card.details.room.is_blank() { <span class="badge">"Room {card.details.room}"</span> }
    <span>
      "{words.topic_name(card.details.topic)} · #{card.number} · {card.author}, "
      <RelativeTime at={card.written} is_past={true}/>
    </span>
  </p>
}

view LastWord(card: Card) {
  word = card.last_word else return

  <p class="last-word written"><b>"{word.worker}: "</b>{word.note}</p>
}

view Instructions(card: Card) {
  ruling = card.instructions else return

  <p class="instructions written"><b>"Instructions from {ruling.supervisor}: "</b>{ruling.note}</p>
}

// What one worker had to say to the next, apart from the loose ends.
pub view Message(from: Str, text: Str) {
  if text.is_blank() { return }
  <div class="message"><p class="eyebrow">"From {from}"</p><p class="written">{text}</p></div>
}
