// Saying what a shift did about a loose end.
import calls { Seen }
import server/backend { Tx, User }
import ./access
import ./loose_end { Mark, Note, Stop }
import ./rules { inside }
import ./state { State }
import ./terms

// What a worker was looking at when they chose a mark. It has the shift, so that a screen that was
// left open can't mark a loose end for a later one.
pub data Marking { number: Int, shift_number: Int, mark: Mark?, note: Note }

pub fn Marking.new(number: Int, stop: Stop) -> Marking {
  Marking { number, shift_number: stop.shift.number, mark: stop.mark, note: stop.note }
}

// Whether the loose end is on the desk, and this is what its shift has said of it.
pub spec fn Marking.is_current(self, db: State) -> Bool {
  saved = inside(db.loose_ends.row(@number)) else return false
  saved.is_open()
    and saved.latest.shift.number == @shift_number
    and saved.latest.mark == @mark
    and saved.latest.note == @note
}

export mutation mark(
  user: User,
  edit db: State,
  edit tx: Tx,
  seen: Seen<Marking>,
  chosen: Mark,
  note: Note,
) {
  claim succeeds
    == ((old db).desk?.shift.worker_id == user.id
      and seen.value.is_current(old db)
      and (not note.is_blank() or may_go_unexplained(old db, seen.value.number, chosen, tx.now)))
  claim if succeeds { Marking { ..seen.value, mark: chosen, note }.is_current(db) }

  // The proof of `State.rules` uses this as a step.
  claim if rules.nothing_is_dropped(old db) { rules.nothing_is_dropped(db) }

  number = seen.value.number
  var saved = access.loose_end_to_mark(db, user, number)
  seen.check_unchanged(Marking(number, saved.latest))

  // This mark keeps a loose end from being raised, so it has to be backed up.
  if chosen is :worked_on and note.is_blank() {
    fail calls.invalid("Say what you did, so the next shift can carry on.", field: "note")
  }

  if chosen is :finished and note.is_blank() and saved.needs_note_to_finish(tx.now) {
    fail calls.invalid("Say how it was finished, so a supervisor can tell.", field: "note")
  }

  saved.latest.mark = chosen
  saved.latest.note = note
  db.put_loose_end(number, saved)
}

spec fn may_go_unexplained(db: State, number: Int, chosen: Mark, now: Moment) -> Bool {
  saved = inside(db.loose_ends.row(number)) else return false
  chosen is :untouched or (chosen is :finished and not terms.finishing_needs_note(saved, now))
}
