// What's different between two versions of the list, in sentences.
import ../../src/board { Board }
import ../../src/cards { Card }
import ./words

pub fn between(was: Board, now: Board) -> List<Text> {
  if now.shift.number != was.shift.number {
    return ["{now.shift.worker} has the desk now, so this is a new list."]
  }

  var changes = List<Text>()
  if now.stage != was.stage {
    changes.push(
      if now.stage is :working { "The offer was withdrawn." } else { "The list was offered." }
    )
  }

  if now.message != was.message {
    changes.push(with_note("The message was changed", now.message))
  }

  for card in now.cards {
    for change in card_changes(was.cards, card) { changes.push("“{card.details.title}” {change}") }
  }

  for card in was.cards {
    if not now.cards.any(it => it.number == card.number) {
      changes.push("“{card.details.title}” is no longer on the desk.")
    }
  }

  if changes.is_empty() {
    changes.push("Something was changed, and then changed back.")
  }

  changes
}

fn card_changes(earlier: [Card], now: Card) -> List<Text> {
  was = earlier.first_where(it => it.number == now.number) else return ["was added."]
  var changes = List<Text>()
  if now.details != was.details { changes.push("was edited.") }
  if now.marking != was.marking {
    mark = words.mark_name(now.marking.mark).lower_ascii()
    changes.push(with_note("is now marked {mark}", now.marking.note))
  }

  if now.instructions != was.instructions and now.instructions is some(ruling) {
    changes.push(with_note("has instructions from {ruling.supervisor}", ruling.note))
  }

  changes
}

fn with_note(sentence: Str, note: Str) -> Text {
  if note.is_blank() { "{sentence}." } else { "{sentence}: {note}" }
}
