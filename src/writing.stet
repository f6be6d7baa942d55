// Writing loose ends down, and mending a slip before it has been handed on.
import calls { Edit, Seen }
import server/backend { Tx, User }
import ./access
import ./desk { max_loose_ends }
import ./loose_end { Details, LooseEnd, Stop }
import ./rules { inside }
import ./state { State }

// Returns the new loose end's number.
export mutation add(
  user: User,
  edit db: State,
  edit tx: Tx,
  shift_number: Int,
  details: Details,
) -> Int {
  claim succeeds
    == ((old db).is_on_duty(user.id, shift_number) and (old db).list_size() < max_loose_ends)
  claim if succeeds { inside(db.loose_ends.row(result))?.details == details }

  desk = access.own_desk(db, user, shift_number)
  if db.list_size() >= max_loose_ends {
    fail calls.invalid("The desk is full. Loose ends that are finished leave it at the handover.")
  }

  latest = Stop { shift: desk.shift }
  db.add_loose_end(LooseEnd { details, author_id: user.id, written: tx.now, latest })
}

export mutation reword(user: User, edit db: State, number: Int, details: Edit<Details>) -> Details {
  claim every typed: Details {
    if inside((old db).loose_ends.row(number)) is some(was)
        and identical(details, Edit.of(was.details, typed))
        and is_own_draft(old db, user, number, was.details) {
      succeeds and inside(db.loose_ends.row(number))?.details == typed
    }
  }

  var saved = access.loose_end_to_reword(db, user, number)
  saved.details = details.over(saved.details)
  db.put_loose_end(number, saved)
  saved.details
}

export mutation delete(user: User, edit db: State, number: Int, seen: Seen<Details>) {
  claim succeeds == is_own_draft(old db, user, number, seen.value)
  claim if succeeds { db.loose_ends.row(number) is none }

  seen.check_unchanged(access.loose_end_to_reword(db, user, number).details)
  db.loose_ends.remove(number)
}

// The user has the desk, and the loose end has these words and hasn't been through a handover.
spec fn is_own_draft(db: State, user: User, number: Int, words: Details) -> Bool {
  saved = inside(db.loose_ends.row(number)) else return false
  db.desk?.shift.worker_id == user.id
    and saved.is_open()
    and saved.earlier.is_empty()
    and saved.details == words
}
