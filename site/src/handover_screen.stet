// Where the incoming worker reads the list and accepts it.
import calls { Seen }
import router
import widgets/toasts
import ../../src/board { Board }
import ../../src/desk { Revision }
import ../../src/handover
import ./card_list { CardList }
import ./duty
import ./layout { Shell }
import ./list_changes
import ./marks { Tally }
import ./shift_message { Message }

// What the person has read and not yet accepted. It outlasts the screen, so that they hear of a
// change that's made while they're looking at another, such as a loose end's journey.
var read_earlier: Board? = none

view HandoverScreen() at "/handover" in Shell {
  live board = await Server.board.current()

  <title>"The handover"</title>
  if @board is some(board) and not board.shift.is_mine {
    // It has no key, since starting over for a new shift would count that shift's list as read.
    <Reading board={board}/>
  } else {
    <div class="empty">
      <h1>"There's no handover for you to read"</h1>
      <a class="button" href="/">"Go to the desk"</a>
    </div>
  }
}

// The list on the screen follows the server, but `read` only moves when the person says that they
// have caught up. It's what they accept, so a change can't slip in behind their back.
view Reading(board: Board) {
  var read = @read_earlier else board
  live carried = @read.cards.count(card => card.marking.mark != :finished)

  task remember {
    restart on @read.revision

    @read_earlier = @read
  }

  // app.stet claims that no other revision is ever sent.
  fn revision_read() -> Revision {
    claim result == @read.revision

    @read.revision
  }

  <header>
    <hgroup><h1>"{board.shift.worker}'s handover"</h1><p>{duty.situation(board)}</p></hgroup>
  </header>
  <Tally cards={board.cards}/>
  <Message from={board.shift.worker} text={board.message}/>
  <CardList cards={board.cards} may_mark={false}/>
  if board.revision != @read.revision {
    <div class="card stack changed" role="alert">
      <h2>"The list changed while you were reading"</h2>
      <ul>
        changes = list_changes.between(@read, board)
        for i, change in changes key i {
          <li class="written">{list_changes.sentence(change, board)}</li>
        }
        if changes.is_empty() { <li>"Something was changed, and then changed back."</li> }
      </ul>
      <button on.click={@read = board}>"I've read the changes"</button>
    </div>
  }
  <div class="card row acceptance">
    <p>"You'll be responsible for the desk and {@carried.with_noun("loose end", "loose ends")}."</p>
    <button
      class="primary end"
      disabled={not board.may_accept or board.revision != @read.revision}
      on.click={
        // allow(unchecked-edit): `read` is a copy that no refresh changes.
        await Server.handover.accept(@read.shift.number, Seen.of(revision_read()))
        @read_earlier = none
        toasts.show("The desk is yours.", kind: :success)
        router.push("/")
      }
    >
      "Accept the list"
    </button>
  </div>
}
