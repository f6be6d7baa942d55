// The first screen: who has the desk, and what's on it.
import icons { Icon }
import ../../src/board { Board }
import ../../src/handover
import ./card_list { CardList }
import ./duty { Duty }
import ./layout { Shell }
import ./shift_message { Message }
import ./writing_dialogs { WriteDialog }

view DeskScreen() at "/" in Shell {
  live board = await Server.board.current()

  if @board is some(board) {
    <OpenDesk board={board}/>
  } else {
    <FirstShift/>
  }
}

view FirstShift() {
  <div class="empty">
    <Icon name={icons.concierge_bell}/>
    <h1>"Nobody has the desk yet"</h1>
    <p>
      "Whoever opens it is responsible for its loose ends, until someone else accepts the list."
    </p>
    <button class="primary" on.click={await Server.handover.open_desk()}>"Open the desk"</button>
  </div>
}

view OpenDesk(board: Board) {
  var is_writing = false

  <Duty board={board}/>
  if board.last_handover is some(last) { <Message from={last.from} text={last.message}/> }
  <header>
    <h2>"{board.cards.size.with_noun("loose end", "loose ends")} on the desk"</h2>
    if board.shift.is_mine {
      <button on.click={@is_writing = true}><Icon name={icons.plus}/>"New loose end"</button>
    }
  </header>
  <CardList cards={board.cards} may_mark={board.shift.is_mine}/>
  if @is_writing {
    <WriteDialog shift_number={board.shift.number} on.close={@is_writing = false}/>
  }
}
