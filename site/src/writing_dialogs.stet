// Writing a loose end down, and rewording or deleting one that hasn't been handed on.
import calls
import editing { Draft }
import icons { Icon }
import widgets/dialog
import ../../src/cards { Card }
import ../../src/loose_end { Topic }
import ../../src/writing { Wording }
import ./layout { Field, FormDialog, FormFooter }
import ./time_parts { TimeFields }
import ./words

pub view WriteDialog(shift_number: Int, on.close) {
  var draft = Draft<Wording>.blank()

  fn add(typed: Wording) {
    _ = await Server.writing.add(shift_number, typed.details, typed.times)
  }

  <FormDialog aria-label="Write a loose end" on.close={on.close()}>
    <form
      edits={edit @draft}
      key="new"
      on.submit={
        await add(form)
        form.reset()
        on.close()
      }
    >
      <h2>"A new loose end"</h2>
      <WordingFields wording={edit @draft}/>
      <FormFooter submit_label="Put it on the desk" on.cancel={on.close()}/>
    </form>
  </FormDialog>
}

fn wording_of(card: Card) -> Wording { Wording { details: card.details, times: card.times } }

pub view RewordButtons(card: Card) {
  live title = card.details.title
  live decision = calls.deciding_on(wording_of(card))
  var is_rewording = false

  <button
    class="ghost icon end"
    aria-label="Edit {@title}"
    data-tip="Edit"
    on.click={@is_rewording = true}
  >
    <Icon name={icons.pencil}/>
  </button>
  <button
    class="ghost icon"
    aria-label="Delete {@title}"
    data-tip="Delete"
    on.click={
      detail = "That's for one written by mistake. If it's been done, mark it finished."
      if await dialog.confirm(
        "Delete “{@title}”?",
        detail: detail,
        accept: "Delete it",
        is_destructive: true,
      ) {
        await Server.writing.delete(card.number, @decision.seen)
      }
    }
  >
    <Icon name={icons.trash}/>
  </button>
  if @is_rewording {
    <RewordDialog card={card} on.close={@is_rewording = false}/>
  }
}

view RewordDialog(card: Card, on.close) {
  var draft = Draft.of(wording_of(card))

  <FormDialog aria-label="Edit a loose end" on.close={on.close()}>
    <form
      edits={edit @draft}
      key={card.number}
      on.submit={
        await Server.writing.reword(card.number, form)
        on.close()
      }
    >
      <h2>"Edit loose end #{card.number}"</h2>
      <WordingFields wording={edit @draft}/>
      <FormFooter submit_label="Save" on.cancel={on.close()}/>
    </form>
  </FormDialog>
}

view WordingFields(edit wording: Draft<Wording>) {
  <Field
    label="What's left to do?"
    value={edit @wording.details.title}
    required
    autofocus
    autocomplete="off"
  />
  <div class="side-by-side">
    <Field label="Room, if any" value={edit @wording.details.room} autocomplete="off"/>
    <label>
      "Topic"
      <select value={edit @wording.details.topic}>
        for topic in Topic.all {
          <option value={topic.name}>{words.topic_name(topic)}</option>
        }
      </select>
    </label>
  </div>
  <div>
    <label>
      "Background" <textarea rows="3" value={edit @wording.details.background}></textarea>
    </label>
  </div>
  <TimeFields times={edit @wording.times}/>
  <label><input type="checkbox" checked={edit @wording.details.is_urgent}/> "It's urgent"</label>
}
