// A supervisor's two answers to a loose end that's raised, drifting or late.
import calls
import icons { Icon }
import widgets/toasts
import ../../src/cards { Card }
import ../../src/loose_end { Outcome, Reason }
import ../../src/supervising
import ./layout { FormDialog, FormFooter }

table button_label(outcome: Outcome) -> Str {
  :sent_around => "Send around again"
  :taken_off   => "Take off the desk"
}

table question(outcome: Outcome) -> Str {
  :sent_around => "What should the desk do about it?"
  :taken_off   => "What happens to it now?"
}

table confirmation(outcome: Outcome) -> Str {
  :sent_around => "It's going around again, with your instructions."
  :taken_off   => "It's off the desk."
}

// This draws nothing for someone who may not decide.
pub view DecisionButtons(card: Card) {
  live decision = calls.deciding_on(card.marking)
  var choosing: Outcome? = none

  fn decide(outcome: Outcome, note: Reason) {
    await Server.supervising.decide(@decision.seen, outcome, note)
    toasts.show(confirmation(outcome), kind: :success)
    @choosing = none
  }

  if not card.may_decide.is_empty() {
    <div class="row end">
      for outcome in card.may_decide {
        <button
          aria-label="{button_label(outcome)}: {card.details.title}"
          on.click={@choosing = outcome}
        >
          <Icon name={if outcome is :sent_around { icons.rotate_cw } else { icons.archive }}/>
          {button_label(outcome)}
        </button>
      }
    </div>
  }
  if @choosing is some(outcome) {
    <FormDialog aria-label="Your decision" on.close={@choosing = none}>
      <form key={outcome.name} on.submit={await decide(outcome, form)}>
        <h2 class="written">{card.details.title}</h2>
        <div>
          <label>
            {question(outcome)} <textarea name="note" rows="3" required autofocus></textarea>
          </label>
        </div>
        <FormFooter submit_label={button_label(outcome)} on.cancel={@choosing = none}/>
      </form>
    </FormDialog>
  }
}
