// What's late, raised, going around again or drifting. Supervisors decide here, and workers can
// read it.
import icons { Icon }
import ../../src/board
import ../../src/cards { Card }
import ./card_parts { CardGroup }
import ./decisions { DecisionButtons }
import ./layout { Shell }
import ./marks { MarkSummary }
import ./time_parts { RetimeButton }

table Group | heading: Str               | hint: Str {
  late      | "Late"                     | "Due, and not marked finished."
  raised    | "Waiting for a supervisor" | "To take off the desk, or send around again."
  finished  | "Marked finished"          | "These leave the desk at the handover, unless the mark is changed."
  sent      | "Going around again"       | "With instructions."
  drifting  | "Drifting"                 | "Not full circle, but untouched or not marked in this shift and the three before it."
}

// This is none for a card that the screen leaves out.
fn group_of(card: Card) -> Group? {
  if card.status is :raised {
    return if card.marking.mark == :finished { :finished } else { :raised }
  }

  if card.is_late { return :late }
  if card.is_drifting { return :drifting }
  if card.instructions is none { none } else { :sent }
}

view CircleScreen() at "/full-circle" in Shell {
  live board = await Server.board.current()
  live cards = (@board?.cards else []).sorted_by(card => -card.hands)

  <title>"Full circle"</title>
  <header>
    <hgroup>
      <h1>"Full circle"</h1>
      <p>
        "Loose ends that are late, have come full circle, are going around again or are drifting."
      </p>
    </hgroup>
  </header>
  if not @cards.any(card => group_of(card) is some(:late | :raised)) {
    <div class="empty">
      <Icon name={icons.circle_check}/><p>"Nothing is waiting for a supervisor."</p>
    </div>
  }
  for group in Group.all {
    members = @cards.filter(card => group_of(card) == group)
    <CardGroup name={group.name} hint={group.hint} cards={members}>
      view heading() { <h2>{group.heading}</h2> }
      view buttons(card) {
        <MarkSummary card={card}/><RetimeButton card={card}/><DecisionButtons card={card}/>
      }
    </CardGroup>
  }
}
