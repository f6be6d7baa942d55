// What's different between two versions of the list. People's present names aren't part of it.
import ../../src/board { Board, ShownStage }
import ../../src/cards { Card, ShownRuling, ShownTimeChange }
import ./words

pub type CardChange = added | edited | retimed | marked | instructed | gone

pub type Change = new_shift | stage | message | of_card(Card, CardChange)

// Each loose end is as it was last seen. This is empty if whatever changed has been changed back.
pub fn between(was: Board, now: Board) -> List<Change> {
  claim every change: Change { result.has(change) == is_news(change, was, now) }

  // After a restore from a backup, another shift can have the same number.
  if now.shift.number != was.shift.number or now.shift.started != was.shift.started {
    return [:new_shift]
  }

  var changes = List<Change>()
  if nameless_stage(now) != nameless_stage(was) { changes.push(:stage) }
  if now.message != was.message { changes.push(:message) }
  changes.append(now.cards.flat_map(card => card_changes(was.cards, card)))

  gone = was.cards.filter(card => not now.cards.any(it => it.number == card.number))
  changes + gone.map(card => Change.of_card(card, :gone))
}

fn card_changes(earlier: [Card], now: Card) -> List<Change> {
  spec found = earlier.first_where(it => it.number == now.number)
  claim every change: Change {
    result.has(change)
      == (change is :of_card(card, how) and card == now and differs(now, found, how))
  }

  was = earlier.first_where(it => it.number == now.number) else return [:of_card(now, :added)]
  var changes = List<Change>()
  if now.details != was.details { changes.push(:of_card(now, :edited)) }
  if now.times != was.times or time_change_as_recorded(now) != time_change_as_recorded(was) {
    changes.push(:of_card(now, :retimed))
  }

  if now.marking != was.marking { changes.push(:of_card(now, :marked)) }
  if instructions_as_recorded(now) != instructions_as_recorded(was) {
    changes.push(:of_card(now, :instructed))
  }

  changes
}

fn nameless_stage(board: Board) -> ShownStage {
  if board.stage is :stepped_in(id, _) { :stepped_in(id, "") } else { board.stage }
}

// These two keep the name that was recorded, and leave out the present one.
fn time_change_as_recorded(card: Card) -> ShownTimeChange? {
  card.last_time_change.map(change => ShownTimeChange { ..change, changer_now: "" })
}

fn instructions_as_recorded(card: Card) -> ShownRuling? {
  card.instructions.map(ruling => ShownRuling { ..ruling, supervisor_now: "" })
}

// Whether a reader has to be told of this. It judges `between`, so don't merge the two.
spec fn is_news(change: Change, was: Board, now: Board) -> Bool {
  is_same_shift = now.shift.number == was.shift.number and now.shift.started == was.shift.started
  if not is_same_shift { return change is :new_shift }

  match change {
    :new_shift => false
    :stage => not is_same_stage(was.stage, now.stage)
    :message => now.message != was.message
    :of_card(card, :gone) => was.cards.has(card) and namesake(card, now) is none
    :of_card(card, how) => now.cards.has(card) and differs(card, namesake(card, was), how)
  }
}

spec fn namesake(card: Card, board: Board) -> Card? {
  board.cards.first_where(it => it.number == card.number)
}

spec fn differs(now: Card, earlier: Card?, how: CardChange) -> Bool {
  was = earlier else return how is :added
  match how {
    :edited => now.details != was.details
    :retimed =>
      now.times != was.times or not is_same_time_change(was.last_time_change, now.last_time_change)
    :marked => now.marking != was.marking
    :instructed => not is_same_ruling(was.instructions, now.instructions)
    :added | :gone => false
  }
}

spec fn is_same_stage(was: ShownStage, now: ShownStage) -> Bool {
  (:stepped_in(first, _), :stepped_in(second, _)) = (was, now) else return was == now
  first == second
}

spec fn is_same_time_change(earlier: ShownTimeChange?, later: ShownTimeChange?) -> Bool {
  (some(was), some(now)) = (earlier, later) else return earlier == later
  now == ShownTimeChange { ..was, changer_now: now.changer_now }
}

spec fn is_same_ruling(earlier: ShownRuling?, later: ShownRuling?) -> Bool {
  (some(was), some(now)) = (earlier, later) else return earlier == later
  now == ShownRuling { ..was, supervisor_now: now.supervisor_now }
}

pub fn sentence(change: Change, now: Board) -> Text {
  match change {
    :new_shift => "{now.shift.worker} has the desk now, so this is a new list."
    :stage if now.stage is :working => "The offer was withdrawn."
    :stage => "The list was offered."
    :message => with_note("The message was changed", now.message)
    :of_card(card, how) => "“{card.details.title}” {what_happened(card, how)}"
  }
}

fn what_happened(card: Card, how: CardChange) -> Text {
  match how {
    :added => "was added."
    :edited => "was edited."
    :gone => "is no longer on the desk."
    :retimed => {
      change = card.last_time_change else return "had its times edited."
      with_note("had its times changed by {change.changer}", change.reason)
    }
    :marked => {
      mark = words.mark_name(card.marking.mark).lower_ascii()
      with_note("is now marked {mark}", card.marking.note)
    }
    :instructed => {
      ruling = card.instructions else return "no longer has instructions."
      with_note("has instructions from {ruling.supervisor}", ruling.note)
    }
  }
}

fn with_note(opening: Str, note: Str) -> Text {
  if note.is_blank() { "{opening}." } else { "{opening}: {note}" }
}
