// A loose end's mark for this shift: the buttons that set it, and the badge that shows it.
import calls
import icons { Icon }
import ../../src/cards { Card }
import ../../src/loose_end { Mark, Note }
import ../../src/marking
import ./layout { FormDialog, FormFooter }
import ./words { mark_name }

pub view MarkButtons(card: Card) {
  live decision = calls.deciding_on(card.marking)
  var noting: Mark? = none

  <div class="segmented" role="group" aria-label="Mark {card.details.title}">
    for mark in Mark.all {
      <button
        class="mark-{mark.name}"
        aria-label="{mark_name(mark)}: {card.details.title}"
        aria-pressed={card.marking.mark == mark}
        on.click={
          if needs_note(card, mark) {
            @noting = mark
          } else {
            await Server.marking.mark(@decision.seen, mark, card.marking.note)
          }
        }
      >
        <MarkIcon mark={mark}/>{mark_name(mark)}
      </button>
    }
  </div>
  <ShiftNote note={card.marking.note}/>
  if card.marking.mark is not none {
    verb = if card.marking.note.is_blank() { "Add a note" } else { "Edit note" }
    <button
      class="ghost small"
      aria-label="{verb}: {card.details.title}"
      on.click={@noting = card.marking.mark}
    >
      {verb}
    </button>
  }
  if @noting is some(mark) {
    <NoteDialog
      card={card}
      mark={mark}
      on.save={await Server.marking.mark(@decision.seen, mark, value)}
      on.close={@noting = none}
    />
  }
}

fn needs_note(card: Card, mark: Mark) -> Bool {
  mark is :worked_on or (mark is :finished and card.needs_note_to_finish)
}

view NoteDialog(card: Card, mark: Mark, on.save: Note, on.close) {
  fn save(note: Note) {
    await on.save(note)
    await on.close()
  }

  <FormDialog aria-label="Your note" on.close={on.close()}>
    // allow(unchecked-edit): the save passes a Seen, which has the note that it replaces.
    <form key={card.marking.shift_number} on.submit={await save(form)}>
      <h2>{card.details.title}</h2>
      <div>
        <label>
          if needs_note(card, mark) {
            "What did you do?"
          } else {
            "What should the next shift know?"
          }
          <textarea name="note" rows="3" value={card.marking.note} autofocus></textarea>
        </label>
      </div>
      <FormFooter submit_label="Save as {mark_name(mark).lower_ascii()}" on.cancel={on.close()}/>
    </form>
  </FormDialog>
}

pub view MarkSummary(card: Card) {
  <small class="muted">"This shift"</small>
  <MarkBadge mark={card.marking.mark}/>
  <ShiftNote note={card.marking.note}/>
}

view ShiftNote(note: Str) {
  if not note.is_blank() { <span class="shift-note written">{note}</span> }
}

pub view MarkBadge(mark: Mark?) {
  <span class="badge mark" class.success={mark == :finished} class.primary={mark == :worked_on}>
    if mark is some(chosen) { <MarkIcon mark={chosen}/> }
    {mark_name(mark)}
  </span>
}

pub view Tally(cards: [Card]) {
  live unmarked = cards.count(card => card.marking.mark is none)

  <dl class="stats">
    for mark in Mark.all {
      <div>
        <dt>{mark_name(mark)}</dt><dd>"{cards.count(card => card.marking.mark == mark)}"</dd>
      </div>
    }
    if @unmarked > 0 {
      <div><dt>{mark_name(none)}</dt><dd>"{@unmarked}"</dd></div>
    }
  </dl>
}

view MarkIcon(mark: Mark) {
  match mark {
    :finished => <Icon name={icons.check}/>
    :worked_on => <Icon name={icons.arrow_right}/>
    :untouched => <Icon name={icons.minus}/>
  }
}
