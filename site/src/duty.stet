// The banner that says who is responsible for the desk.
import ../../src/board { Board }
import ./words

pub view Duty(board: Board) {
  live shift = board.shift
  live marked = board.cards.count(card => card.marking.mark is not none)

  <div class="duty dark">
    <div class="holder">
      <p class="eyebrow">
        "{words.shift_name(@shift.started)} · since {words.when(@shift.started)}"
      </p>
      <h1>
        if @shift.is_mine { "You have the desk" } else { "{@shift.worker} has the desk" }
      </h1>
    </div>
    if not board.cards.is_empty() {
      <label class="marked">
        "{@marked} of {board.cards.size} marked"
        <progress value={@marked} max={board.cards.size}></progress>
      </label>
    }
  </div>
}
