// What's late, raised, going around again or drifting. Supervisors decide here, and workers can
// read it.
import icons { Icon }
import ../../src/board
import ../../src/cards { Card }
import ./card_parts { CardRow }
import ./decisions { DecisionButtons }
import ./layout { Shell }
import ./marks { MarkSummary }
import ./time_parts { RetimeButton }

view CircleScreen() at "/full-circle" in Shell {
  live board = await Server.board.current()
  live cards = (@board?.cards else []).sorted_by(card => -card.hands)
  live raised = @cards.filter(card => card.status is :raised)
  live waiting = @raised.filter(card => card.marking.mark != :finished)
  live late = @cards.filter(card => card.status is not :raised and card.is_late)
  live others = @cards.filter(card => card.status is not :raised and not card.is_late)

  <title>"Full circle"</title>
  <header>
    <hgroup>
      <h1>"Full circle"</h1>
      <p>
        "Loose ends that are late, have come full circle, are going around again or are drifting."
      </p>
    </hgroup>
  </header>
  if @waiting.is_empty() and @late.is_empty() {
    <div class="empty">
      <Icon name={icons.circle_check}/><p>"Nothing is waiting for a supervisor."</p>
    </div>
  }
  <Group name="late" heading="Late" hint="Due, and not marked finished." cards={@late}/>
  <Group
    name="raised"
    heading="Waiting for a supervisor"
    hint="To take off the desk, or send around again."
    cards={@waiting}
  />
  <Group
    name="finished"
    heading="Marked finished"
    hint="These leave the desk at the handover, unless the mark is changed."
    cards={@raised.filter(card => card.marking.mark == :finished)}
  />
  <Group
    name="sent"
    heading="Going around again"
    hint="With instructions."
    cards={@others.filter(card => card.instructions is not none and not card.is_drifting)}
  />
  <Group
    name="drifting"
    heading="Drifting"
    hint="Not full circle, but untouched or not marked in this shift and the three before it."
    cards={@others.filter(card => card.is_drifting)}
  />
}

view Group(name: Literal, heading: Str, hint: Str, cards: [Card]) {
  if cards.is_empty() { return }
  <div class="group group-{name}">
    <hgroup><h2>{heading}</h2><p>{hint}</p></hgroup>
    <ul class="cards">
      for card in cards {
        <CardRow card={card}>
          <MarkSummary card={card}/><RetimeButton card={card}/><DecisionButtons card={card}/>
        </CardRow>
      }
    </ul>
  </div>
}
