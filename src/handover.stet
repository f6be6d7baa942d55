// How the desk changes hands. A mutation that takes a shift's number refuses a screen that's still
// showing an earlier shift.
import calls { Edit, Seen }
import server/backend { Tx, User }
import ./access
import ./desk { Desk, Handover, Revision, Shift }
import ./loose_end { Note }
import ./recorded_names
import ./roles { Role }
import ./rules { inside }
import ./state { State }

// Starts the first shift, which has nobody to take over from.
export mutation open_desk(user: User, edit db: State, edit tx: Tx) {
  claim succeeds == ((old db).desk is none)

  if db.desk is not none { fail calls.invalid("Someone has already opened the desk.") }
  db.desk = Desk { shift: Shift { number: 1, worker_id: user.id, started: tx.now } }
}

export mutation offer(user: User, edit db: State, shift_number: Int, message: Edit<Note>) -> Note {
  claim every words: Note {
    if (old db).desk is some(was)
        and identical(message, Edit.of(was.message, words))
        and (old db).is_on_duty(user.id, shift_number)
        and is_all_marked(old db) {
      succeeds and db.desk == Desk { ..was, stage: :offered, message: words }
    }
  }

  desk = access.own_desk(db, user, shift_number)
  if not access.is_all_marked(db, user, desk) {
    fail calls.invalid("Mark every loose end before you hand over.")
  }

  typed = message.over(desk.message)
  db.desk = Desk { ..desk, stage: :offered, message: typed }
  typed
}

export mutation withdraw(user: User, edit db: State, shift_number: Int) {
  claim succeeds == (old db).is_on_duty(user.id, shift_number)
  claim if succeeds { db.desk?.stage == :working }

  desk = access.own_desk(db, user, shift_number)
  db.desk = Desk { ..desk, stage: :working }
}

// Offers the list as it stands, for a worker who has left without handing over.
export mutation step_in(user: User, edit db: State, shift_number: Int) {
  // A worker who has left can't hold up the desk.
  claim if fails {
    user.role < Role.supervisor.rank() or not is_held_up(old db, user, shift_number)
  }

  claim if succeeds { is_ready_for(db, user, shift_number) }

  desk = access.desk_to_step_in_at(db, user, shift_number)
  db.desk = Desk { ..desk, stage: :stepped_in(user.id) }
}

// `revision` is that of the list that the incoming worker read.
// allow(mass-assignment): it's only compared.
export mutation accept(
  user: User,
  edit db: State,
  edit tx: Tx,
  shift_number: Int,
  revision: Seen<Revision>,
) {
  claim if succeeds { revision.value == (old db).revision }
  claim if revision.value != (old db).revision { identical(db, old db) }
  claim if succeeds { db.desk?.shift.worker_id == user.id }

  // `State.rules` says when it must fail, which a server that refused everyone would keep too.
  claim if fails {
    revision.value != (old db).revision or not is_ready_for(old db, user, shift_number)
  }

  desk = access.desk_to_accept(db, user, shift_number)
  revision.check_unchanged(db.revision, message: list_changed)

  shift = Shift { number: shift_number + 1, worker_id: user.id, started: tx.now }
  numbers = access.numbers_on(db, desk)
  pass_along(edit db, user, numbers, shift)
  names = recorded_names.present(db, desk, shift)
  db.log_handover(Handover { from: desk, loose_ends: numbers, to: shift, names })
  db.desk = Desk { shift }
}

const list_changed = "The list has changed since you read it. Read it again before you accept."

// Someone else's list is on offer, and it's all marked unless a supervisor has stepped in.
spec fn is_ready_for(db: State, user: User, shift_number: Int) -> Bool {
  desk = db.desk else return false
  is_on_offer = match desk.stage {
    :working => false
    :offered => is_all_marked(db)
    :stepped_in(_) => true
  }

  is_on_offer and desk.shift.number == shift_number and desk.shift.worker_id != user.id
}

// Someone else has the desk, and their list can't be accepted.
spec fn is_held_up(db: State, user: User, shift_number: Int) -> Bool {
  desk = db.desk else return false
  desk.shift.number == shift_number
    and desk.shift.worker_id != user.id
    and db.is_valid()
    and not is_ready_for(db, user, shift_number)
}

spec fn is_all_marked(db: State) -> Bool {
  every number: Int {
    if inside(db.loose_ends.row(number)) is some(saved) and saved.is_open() {
      saved.latest.mark is not none
    }
  }
}

// Hands each of these loose ends to the next shift, once, and leaves the rest alone. The proofs of
// `State.rules` can't follow the loop, so they go by these claims.
fn pass_along(edit db: State, user: User, numbers: [Int], next: Shift) {
  proved require every i in 0..numbers.size {
    every j in 0..i { numbers[i] != numbers[j] }
  }

  spec before = old db
  claim db.loose_ends.has_same_origin(before.loose_ends)
  claim db.differs_only_in_loose_ends(before)
  claim if succeeds {
    every number: Int {
      if numbers.has(number) {
        is_handed(before, db, number, next)
      } else {
        identical(db.loose_ends.row(number), before.loose_ends.row(number))
      }
    }
  }

  for done, number in numbers {
    invariant every other: Int {
      if numbers[..done].has(other) {
        is_handed(before, db, other, next)
      } else {
        identical(db.loose_ends.row(other), before.loose_ends.row(other))
      }
    }

    prove not numbers[..done].has(number)
    db.put_loose_end(number, access.loose_end(db, user, number).handed_to(next))
    prove is_handed(before, db, number, next)
  }
}

spec fn is_handed(before: State, after: State, number: Int, next: Shift) -> Bool {
  inside(before.loose_ends.row(number)) is some(was)
    and inside(after.loose_ends.row(number)) is some(now)
    and now.follows(was, next)
    and (now.is_unbroken() or not was.may_go_on_to(next))
}
