// The list of loose ends, as both the outgoing and the incoming worker see it.
import icons { Icon }
import ../../src/cards { Card }
import ./beads { Legend }
import ./card_parts { CardGroup }
import ./decisions { DecisionButtons }
import ./marks { MarkButtons, MarkSummary }
import ./time_parts { RetimeButton }
import ./writing_dialogs { RewordButtons }

table Group | heading: Str     | hint: Str {
  raised    | "Full circle"    | "Each came back to its author after a lap in which every other shift left it untouched."
  passed    | "Passed along"   | "From earlier shifts."
  fresh     | "New this shift" | "Not handed on yet."
  later     | "Later"          | "Not to be started yet, but every shift still marks them."
}

fn group_of(card: Card) -> Group {
  if card.status is :raised { return :raised }
  if card.is_for_later { :later } else if card.hands > 1 { :passed } else { :fresh }
}

// The board has the oldest first, and a sort keeps that order in a tie.
fn members_of(group: Group, cards: [Card]) -> List<Card> {
  members = cards.filter(card => group_of(card) == group)
  if group is :later {
    return members.sorted_by(card => soonest_first(card.times.not_before))
  }

  members.sorted_by(card => (not card.details.is_urgent, soonest_first(card.times.due_by)))
}

fn soonest_first(time: Moment?) -> (Bool, Moment) { (time is none, time else Moment.epoch()) }

// A mark never moves a loose end, so the list stays still under someone who is working down it.
pub view CardList(cards: [Card], may_mark: Bool) {
  if cards.is_empty() {
    <div class="empty"><Icon name={icons.sparkles}/><p>"The desk is clear."</p></div>
  }
  for group in Group.all {
    <CardGroup name={group.name} hint={group.hint} cards={members_of(group, cards)}>
      view heading() { <h3>{group.heading}</h3> }
      view buttons(card) {
        if may_mark { <MarkButtons card={card}/> } else { <MarkSummary card={card}/> }
        if card.may_reword { <RewordButtons card={card}/> }
        <RetimeButton card={card}/>
        <DecisionButtons card={card}/>
      }
    </CardGroup>
  }
  if not cards.is_empty() { <Legend/> }
}
