// Writing loose ends down, and mending a slip before it has been handed on.
import calls { Edit, Seen }
import server/backend { Tx, User }
import ./access
import ./desk { max_loose_ends }
import ./loose_end { Details, LooseEnd, Stop }
import ./rules { inside }
import ./state { State }
import ./terms
import ./times { Times }

// All that an author can edit until the loose end is handed on.
pub data Wording { details: Details, times: Times = Times {} }

fn wording_of(saved: LooseEnd) -> Wording {
  claim result.details == saved.details and result.times == saved.latest.times

  Wording { details: saved.details, times: saved.latest.times }
}

// Returns the new loose end's number.
export mutation add(
  user: User,
  edit db: State,
  edit tx: Tx,
  shift_number: Int,
  details: Details,
  times: Times = Times {},
) -> Int {
  claim succeeds
    == ((old db).is_on_duty(user.id, shift_number)
      and (old db).list_size() < max_loose_ends
      and terms.may_replace(Times {}, times, tx.now))
  claim if succeeds { says(db, result, Wording { details, times }) }

  desk = access.own_desk(db, user, shift_number)
  if db.list_size() >= max_loose_ends {
    fail calls.invalid("The desk is full. Loose ends that are finished leave it at the handover.")
  }

  times.check_replacing(Times {}, tx.now, part: "times.")
  latest = Stop { shift: desk.shift, times }
  db.add_loose_end(LooseEnd { details, author_id: user.id, written: tx.now, latest })
}

export mutation reword(
  user: User,
  edit db: State,
  edit tx: Tx,
  number: Int,
  wording: Edit<Wording>,
) -> Wording {
  claim every typed: Wording {
    if inside((old db).loose_ends.row(number)) is some(was)
        and identical(wording, Edit.of(wording_of(was), typed))
        and is_own_draft(old db, user, number, wording_of(was))
        and terms.may_replace(was.latest.times, typed.times, tx.now) {
      succeeds and says(db, number, typed)
    }
  }

  // The proof of `State.rules` uses this as a step.
  claim if rules.nothing_is_dropped(old db) { rules.nothing_is_dropped(db) }

  var saved = access.loose_end_to_reword(db, user, number)
  edited = wording.over(wording_of(saved))
  edited.times.check_replacing(saved.latest.times, tx.now, part: "times.")

  spec before = saved
  saved.details = edited.details
  saved.latest.times = edited.times
  proof loose_end.journey_is_kept(before, saved)
  db.put_loose_end(number, saved)
  edited
}

export mutation delete(user: User, edit db: State, number: Int, seen: Seen<Wording>) {
  claim succeeds == is_own_draft(old db, user, number, seen.value)
  claim if succeeds { db.loose_ends.row(number) is none }

  seen.check_unchanged(wording_of(access.loose_end_to_reword(db, user, number)))
  db.loose_ends.remove(number)
}

spec fn says(db: State, number: Int, wording: Wording) -> Bool {
  saved = inside(db.loose_ends.row(number)) else return false
  saved.details == wording.details and saved.latest.times == wording.times
}

// The user has the desk, and the loose end has this wording and hasn't been through a handover.
spec fn is_own_draft(db: State, user: User, number: Int, wording: Wording) -> Bool {
  saved = inside(db.loose_ends.row(number)) else return false
  db.desk?.shift.worker_id == user.id
    and saved.is_open()
    and saved.earlier.is_empty()
    and says(db, number, wording)
}
