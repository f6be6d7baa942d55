// The banner that says who is responsible for the desk, and has the next step of a handover.
import editing { Draft }
import widgets/dialog
import ../../src/board { Board }
import ../../src/handover
import ./layout { FormDialog, FormFooter }
import ./marks { Tally }
import ./words

pub view Duty(board: Board) {
  live shift = board.shift
  live total = board.cards.size
  live marked = @total - board.unmarked
  live late = board.cards.count(card => card.is_late)
  var is_offering = false

  <div class="duty dark">
    <div class="holder">
      <p class="eyebrow">
        "{words.shift_name(@shift.started)} · since {words.when(@shift.started)}"
      </p>
      <h1>
        if @shift.is_mine { "You have the desk" } else { "{@shift.worker} has the desk" }
      </h1>
      <p role="status">{situation(board)}</p>
    </div>
    if @late > 0 { <p class="late-count">"{@late} late"</p> }
    if @total > 0 {
      <label class="marked">
        "{@marked} of {@total} marked"
        <progress value={@marked} max={@total}></progress>
      </label>
    }
    <div class="row">
      if @shift.is_mine {
        <OutgoingButtons board={board} on.hand_over={@is_offering = true}/>
      } else {
        <IncomingButtons board={board}/>
      }
    </div>
  </div>
  if @is_offering {
    <OfferDialog board={board} on.close={@is_offering = false}/>
  }
}

pub fn situation(board: Board) -> Text {
  (worker, is_mine) = (board.shift.worker, board.shift.is_mine)
  responsible = if is_mine { "You're" } else { "{worker} is" }
  until_then = "{responsible} responsible until someone accepts it."
  match board.stage {
    :working if is_mine => "Mark every loose end, and hand over when your shift ends."
    :working => "{worker} hasn't offered the list yet."
    :offered if board.unmarked > 0 => "The handover is on hold until what's new has been marked."
    :offered => "The list is on offer. {until_then}"
    :stepped_in(_, supervisor) => "{supervisor} has offered the list as it stands. {until_then}"
  }
}

view OutgoingButtons(board: Board, on.hand_over) {
  if board.stage is :working {
    <button class="brass" disabled={board.unmarked > 0} on.click={on.hand_over()}>
      "Hand over"
    </button>
  } else {
    <button class="ghost" on.click={await Server.handover.withdraw(board.shift.number)}>
      "Withdraw"
    </button>

    // Two shifts often share one computer.
    <button class="brass" on.click={Server.sign_out("/handover")}>
      "Sign out for the next worker"
    </button>
  }
}

view IncomingButtons(board: Board) {
  fn step_in() {
    detail = "Do this if they've left without handing over. Whatever they haven't marked is passed on as not marked."
    if await dialog.confirm(
      "Offer the list for {board.shift.worker}?",
      detail: detail,
      accept: "Offer it",
    ) {
      await Server.handover.step_in(board.shift.number)
    }
  }

  if board.may_accept {
    <a class="button brass" href="/handover">"Read the handover"</a>
  } else if board.may_step_in {
    <button class="ghost" on.click={await step_in()}>"Step in"</button>
  }
}

view OfferDialog(board: Board, on.close) {
  var draft = Draft.of(board.message)

  <FormDialog aria-label="Your handover" on.close={on.close()}>
    <form
      edits={edit @draft}
      key={board.shift.number}
      on.submit={
        await Server.handover.offer(board.shift.number, form)
        on.close()
      }
    >
      <h2>"Hand over the desk"</h2>
      <Tally cards={board.cards}/>
      <div>
        <label>
          "Anything else that the next shift should know?"
          <textarea rows="3" value={edit @draft} autofocus></textarea>
        </label>
      </div>
      <p class="muted">"You stay responsible until someone accepts the list."</p>
      <FormFooter submit_label="Offer the list" on.cancel={on.close()}/>
    </form>
  </FormDialog>
}
