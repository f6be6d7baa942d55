// A loose end's Not before and Due by, as they're shown, typed and changed.
import editing { Draft }
import icons { Icon }
import widgets/toasts
import ../../src/cards { Card, ShownTimeChange }
import ../../src/retiming
import ../../src/times { Times }
import ./layout { Field, FormDialog, FormFooter }
import ./words

pub view TimesLine(times: Times) {
  if times == (Times {}) { return }
  <p class="times">{words.times(times)}</p>
}

pub view TimeChangeNote(change: ShownTimeChange, adds_present_name: Bool = false) {
  live changer = if adds_present_name {
    words.then_and_now(change.changer, change.changer_now)
  } else {
    change.changer
  }

  <p class="time-change written">
    <b>"{@changer} changed the times: "</b>"{change.reason} "
    <small>"{words.when(change.made)}. {words.time_change(change)}"</small>
  </p>
}

pub view TimeFields(edit times: Draft<Times>) {
  <Field label="Not before" type="datetime-local" value={edit @times.not_before}/>
  <Field label="Due by" type="datetime-local" value={edit @times.due_by}/>
}

// This draws nothing for someone who may not change them.
pub view RetimeButton(card: Card) {
  var is_retiming = false

  if card.may_retime {
    <button
      class="ghost small"
      aria-label="Change times: {card.details.title}"
      on.click={@is_retiming = true}
    >
      <Icon name={icons.clock}/>"Change times"
    </button>
  }
  if @is_retiming {
    <RetimeDialog card={card} on.close={@is_retiming = false}/>
  }
}

view RetimeDialog(card: Card, on.close) {
  var draft = Draft.of(card.times)

  <FormDialog aria-label="Change the times" on.close={on.close()}>
    <form
      edits={edit @draft}
      key={card.number}
      on.submit={
        await Server.retiming.change(card.number, form)

        // The card may have moved to another group, out of sight.
        toasts.show("The times are changed.", kind: :success)
        on.close()
      }
    >
      <h2>{card.details.title}</h2>
      <TimeFields times={edit @draft}/>
      <Field label="Why?" name="reason" required autocomplete="off"/>
      <FormFooter submit_label="Save the times" on.cancel={on.close()}/>
    </form>
  </FormDialog>
}
