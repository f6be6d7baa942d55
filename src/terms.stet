// What the rules and the claims mean by "drifting", "late" and the like. Each is about one loose
// end, one time or one person. They judge the code that works out the same things, such as
// `LooseEnd.is_drifting`, so don't merge the two.
import server/members { Member }
import ./loose_end { LooseEnd, Stop }
import ./roles { Role }
import ./times { Times }

// ## Loose ends

pub fn is_sent_around(stop: Stop) -> Bool { stop.ruling?.outcome == :sent_around }

pub fn is_drifting(saved: LooseEnd) -> Bool {
  present = saved.earlier.size
  if not saved.is_open() or saved.status is :raised or present < 3 { return false }

  every at in present - 3..=present {
    stop = if at < present { saved.earlier[at] } else { saved.latest }
    (stop.mark == :untouched or stop.mark is none)
      and not is_sent_around(stop)
      and not stop.is_excused()
  }
}

pub fn is_late(saved: LooseEnd, time: Moment) -> Bool {
  saved.is_open()
    and has_come(saved.latest.times.due_by, time)
    and saved.latest.mark is not some(:finished)
}

pub fn is_raised_or_due(saved: LooseEnd, time: Moment) -> Bool {
  saved.status is :raised or has_come(saved.latest.times.due_by, time)
}

pub fn awaits_decision(saved: LooseEnd, time: Moment) -> Bool {
  saved.status is :raised
    or is_drifting(saved)
    or (is_late(saved, time) and saved.earlier.size > 0 and not is_sent_around(saved.latest))
}

pub fn finishing_needs_note(saved: LooseEnd, time: Moment) -> Bool {
  saved.status is :raised
    or is_sent_around(saved.latest)
    or saved.earlier.any(is_sent_around)
    or has_come(saved.latest.times.due_by, time)
}

pub fn changes_in_shift(saved: LooseEnd) -> Int {
  saved.time_changes.count(record => record.shift_number == saved.latest.shift.number)
}

// ## Times

fn has_come(due_by: Moment?, time: Moment) -> Bool { due_by is some(due) and not time < due }

// This judges `Times.check_replacing`.
pub fn may_replace(was: Times, typed: Times, now: Moment) -> Bool {
  is_in_order = if typed.not_before is some(start) and typed.due_by is some(due) {
    start < due
  } else {
    true
  }

  is_in_order
    and (typed.not_before == was.not_before or may_be_set(typed.not_before, now))
    and (typed.due_by == was.due_by or may_be_set(typed.due_by, now))
}

fn may_be_set(typed: Moment?, now: Moment) -> Bool {
  time = typed else return true
  0 < time.micros() - now.micros() <= 366 * 86_400_000_000 and time.micros() % 60_000_000 == 0
}

// ## People

// This judges `access.may_change`.
pub fn may_disable(user_id: Str, rank: Int, other: Member?) -> Bool {
  member = other else return false
  if member.role == rank { return rank >= Role.admin.rank() and member.id != user_id }
  member.role < rank
}
