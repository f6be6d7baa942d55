// Who may see and do what. Queries and mutations get their rows from these functions, and don't
// test the user themselves. Everyone with an account is on the team, so having a `User` is what it
// takes to read.
import calls
import server/backend { Staff, Tx, User }
import server/members { Member }
import server/private_rows { Private }
import ./account { name_of }
import ./desk { Desk, Handover, Shift }
import ./loose_end { LooseEnd, Outcome }
import ./roles { Role }
import ./rules { inside }
import ./state { State }
import ./times { max_changes_per_shift }

// ## People

// Whether they may disable this member, and so change their name.
pub fn may_change(staff: Staff, member: Member) -> Bool {
  member.role < staff.role
    or (member.role == staff.role and staff.role >= Role.admin.rank() and member.id != staff.id)
}

pub fn check_may_rename(tx: Tx, staff: Staff, id: Str) {
  member = tx.members.get(id) else fail calls.not_found("There's no such person.")
  if not may_change(staff, member) { fail calls.forbidden("You can't change that person's name.") }
}

// ## The desk

pub fn is_own(shift: Shift, user: User) -> Bool { shift.worker_id == user.id }

fn has_desk(db: State, user: User) -> Bool { db.desk is some(desk) and is_own(desk.shift, user) }

fn is_supervisor(user: User) -> Bool { user.role >= Role.supervisor.rank() }

pub fn current_desk(db: State, _user: User) -> Desk? { db.desk }

// The handover that ended this shift.
pub fn handover(db: State, _user: User, shift_number: Int) -> Handover? {
  db.handovers.get(shift_number)
}

// Returns the desk, if it's still on the shift that the caller's screen was showing.
fn desk_during(db: State, shift_number: Int) -> Desk {
  desk = db.desk else fail calls.invalid("Nobody has opened the desk yet.")
  if desk.shift.number != shift_number {
    fail calls.invalid("That shift is over. {name_of(db, desk.shift.worker_id)} has the desk now.")
  }

  desk
}

pub fn own_desk(db: State, user: User, shift_number: Int) -> Desk {
  desk = desk_during(db, shift_number)
  if not is_own(desk.shift, user) { fail calls.forbidden(not_on_desk) }
  desk
}

const not_on_desk = "Only the worker who has the desk can do that."

// The board asks this too, so the page offers only what the server would allow.
pub fn accept_refusal(db: State, desk: Desk, user: User) -> Str? {
  if is_own(desk.shift, user) { return "Someone else has to accept your list." }
  if desk.stage is :working { return "The list isn't on offer right now." }
  if desk.stage is :offered and not is_all_marked(db, user, desk) {
    return "The list has changed. There's a new loose end, which has to be marked before you accept."
  }

  none
}

pub fn desk_to_accept(db: State, user: User, shift_number: Int) -> Desk {
  desk = desk_during(db, shift_number)
  if accept_refusal(db, desk, user) is some(reason) { fail calls.forbidden(reason) }
  desk
}

pub fn step_in_refusal(db: State, desk: Desk, user: User) -> Str? {
  if not is_supervisor(user) { return "Only a supervisor can step in." }
  if is_own(desk.shift, user) {
    return "This is your own shift, so mark the list and offer it."
  }

  if desk.stage is :stepped_in(_) { return "A supervisor has already stepped in." }
  if desk.stage is :offered and is_all_marked(db, user, desk) {
    return "The list has been offered, so there's no need to step in."
  }

  none
}

pub fn desk_to_step_in_at(db: State, user: User, shift_number: Int) -> Desk {
  desk = desk_during(db, shift_number)
  if step_in_refusal(db, desk, user) is some(reason) { fail calls.forbidden(reason) }
  desk
}

// ## Loose ends

pub fn opened(_user: User, stored: Private<LooseEnd>) -> LooseEnd {
  stored.read(private_rows.read_as(stored.owner)) else panic("a row's owner can read it")
}

spec fn is_on(db: State, desk: Desk, number: Int) -> Bool {
  inside(db.loose_ends.row(number)) is some(saved)
    and saved.is_open()
    and saved.latest.shift.number == desk.shift.number
}

// The numbers of the loose ends that are on the desk, oldest first.
pub fn numbers_on(db: State, desk: Desk) -> List<Int> {
  claim every number: Int { result.has(number) == is_on(db, desk, number) }

  db.loose_ends.all_with_key(it => it.held_by, desk.shift.number).keys()
}

pub fn loose_end(db: State, user: User, number: Int) -> LooseEnd {
  stored = db.loose_ends.get(number)
    else fail calls.not_found("There's no such loose end. It may have been deleted.")
  opened(user, stored)
}

pub fn is_all_marked(db: State, user: User, desk: Desk) -> Bool {
  claim result == every number: Int {
    if is_on(db, desk, number) { inside(db.loose_ends.row(number))?.latest.mark is not none }
  }

  numbers_on(db, desk).all(number => {
    db.loose_ends.get(number) is some(stored) and opened(user, stored).latest.mark is not none
  })
}

pub fn loose_end_to_mark(db: State, user: User, number: Int) -> LooseEnd {
  saved = loose_end(db, user, number)
  if not has_desk(db, user) { fail calls.forbidden(not_on_desk) }
  if not saved.is_open() { fail calls.invalid(off_the_desk) }
  saved
}

const off_the_desk = "That loose end is no longer on the desk."
const not_handed_on = "It's still its author's, until it has been handed on."

pub fn reword_refusal(db: State, saved: LooseEnd, user: User) -> Str? {
  if not saved.is_open() or not saved.earlier.is_empty() {
    return "That loose end has been through a handover, so it stays as it was written."
  }

  if has_desk(db, user) { none } else { not_on_desk }
}

// Whoever may reword a loose end may also delete it.
pub fn loose_end_to_reword(db: State, user: User, number: Int) -> LooseEnd {
  saved = loose_end(db, user, number)
  if reword_refusal(db, saved, user) is some(reason) { fail calls.forbidden(reason) }
  saved
}

pub fn decide_refusal(saved: LooseEnd, user: User, now: Moment, outcome: Outcome) -> Str? {
  if not is_supervisor(user) { return "Only a supervisor can decide that." }
  if saved.status is not :raised and not saved.is_drifting() {
    if not saved.is_late(now) {
      return "That loose end isn't waiting for a decision. It isn't raised, drifting or late."
    }

    if saved.earlier.is_empty() { return not_handed_on }

    if saved.latest.was_sent_around() { return "It has already been sent around in this shift." }
  }

  // It's about to leave the desk, so no shift would get the instructions.
  if outcome is :sent_around and saved.latest.mark == :finished {
    return "The desk has marked it finished, so it won't go around again."
  }

  none
}

pub fn loose_end_to_decide(
  db: State,
  user: User,
  now: Moment,
  number: Int,
  outcome: Outcome,
) -> LooseEnd {
  saved = loose_end(db, user, number)
  if decide_refusal(saved, user, now, outcome) is some(reason) { fail calls.forbidden(reason) }
  saved
}

pub fn retime_refusal(db: State, saved: LooseEnd, user: User, now: Moment) -> Str? {
  if not saved.is_open() { return off_the_desk }
  if saved.earlier.is_empty() { return not_handed_on }
  if not is_supervisor(user) {
    if not has_desk(db, user) {
      return "Only the worker who has the desk, or a supervisor, can change its times."
    }

    if saved.status is :raised {
      return "It has come full circle, so only a supervisor can change its times."
    }

    if saved.latest.times.is_due(now) {
      return "Its Due by has come, so only a supervisor can change its times."
    }
  }

  if saved.changes_this_shift() >= max_changes_per_shift {
    return "Its times have been changed as often as they can be in one shift."
  }

  none
}

pub fn loose_end_to_retime(db: State, user: User, now: Moment, number: Int) -> LooseEnd {
  saved = loose_end(db, user, number)
  if retime_refusal(db, saved, user, now) is some(reason) { fail calls.forbidden(reason) }
  saved
}

// ## Names give no rights

// Whatever anyone is called, each person is refused just the same things.
pub proof fn names_give_no_rights(
  db: State,
  renamed: State,
  user: User,
  desk: Desk,
  saved: LooseEnd,
  now: Moment,
) {
  require renamed.differs_only_in_names(db)
  claim has_desk(renamed, user) == has_desk(db, user)
  claim accept_refusal(renamed, desk, user) == accept_refusal(db, desk, user)
  claim step_in_refusal(renamed, desk, user) == step_in_refusal(db, desk, user)
  claim reword_refusal(renamed, saved, user) == reword_refusal(db, saved, user)
  claim retime_refusal(renamed, saved, user, now) == retime_refusal(db, saved, user, now)
}
