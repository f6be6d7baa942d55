// How the desk changes hands. A mutation that takes a shift's number refuses a screen that's still
// showing an earlier shift.
import calls { Seen }
import server/backend { Tx, User }
import ./access
import ./desk { Desk, Handover, Shift }
import ./loose_end { Note }
import ./state { State }

// Starts the first shift, which has nobody to take over from.
export mutation open_desk(user: User, edit db: State, edit tx: Tx) {
  if db.desk is not none { fail calls.invalid("Someone has already opened the desk.") }
  db.desk = Desk { shift: Shift { number: 1, worker_id: user.id, started: tx.now } }
}

export mutation offer(user: User, edit db: State, shift_number: Int, message: Note) {
  desk = access.own_desk(db, user, shift_number)
  db.desk = Desk { ..desk, stage: :offered, message }
}

export mutation withdraw(user: User, edit db: State, shift_number: Int) {
  desk = access.own_desk(db, user, shift_number)
  db.desk = Desk { ..desk, stage: :working }
}

// Offers the list as it stands, for a worker who has left without handing over.
export mutation step_in(user: User, edit db: State, shift_number: Int) {
  desk = access.desk_to_step_in_at(db, user, shift_number)
  db.desk = Desk { ..desk, stage: :stepped_in(user.id) }
}

// `revision` is that of the list that the incoming worker read.
export mutation accept(
  user: User,
  edit db: State,
  edit tx: Tx,
  shift_number: Int,
  revision: Seen<Int>,
) {
  claim if succeeds { revision.value == (old db).revision }

  desk = access.desk_to_accept(db, user, shift_number)
  revision.check_unchanged(db.revision, message: list_changed)

  shift = Shift { number: shift_number + 1, worker_id: user.id, started: tx.now }
  db.handovers.insert(shift_number, Handover { from: desk, to: shift })
  db.desk = Desk { shift }
}

const list_changed = "The list has changed since you read it. Read it again before you accept."
