// Setting, moving or clearing the times of a loose end that has been handed on.
import calls { Edit }
import server/backend { Tx, User }
import ./access
import ./account { name_of }
import ./loose_end { LooseEnd }
import ./roles { Role }
import ./rules { inside }
import ./state { State }
import ./terms
import ./times { ChangeReason, TimeChange, Times }

export mutation change(
  user: User,
  edit db: State,
  edit tx: Tx,
  number: Int,
  times: Edit<Times>,
  reason: ChangeReason,
) -> Times {
  // `State.rules` says when it must fail, which a server that refused everyone would keep too.
  claim every typed: Times {
    if inside((old db).loose_ends.row(number)) is some(was)
        and identical(times, Edit.of(was.latest.times, typed))
        and is_fair(old db, user, tx.now, was, typed) {
      succeeds and inside(db.loose_ends.row(number))?.latest.times == typed
    }
  }

  claim if succeeds {
    inside(db.loose_ends.row(number)) is some(now) and now.time_changes.last()?.reason == reason
  }

  // The proof of `State.rules` uses this as a step.
  claim if rules.nothing_is_dropped(old db) { rules.nothing_is_dropped(db) }

  var saved = access.loose_end_to_retime(db, user, tx.now, number)
  spec before = saved
  from = saved.latest.times
  to = times.over(from)
  if to == from { fail calls.invalid("Set, move or clear one of the times.") }
  to.check_replacing(from, tx.now)

  shift_number = saved.latest.shift.number
  saved.time_changes.push(TimeChange {
    shift_number,
    changer_id: user.id,
    changer_name: name_of(db, user.id),
    made: tx.now,
    from,
    to,
    reason,
  })

  saved.latest.times = to
  proof loose_end.journey_is_kept(before, saved)
  db.put_loose_end(number, saved)
  to
}

spec fn is_fair(db: State, user: User, now: Moment, saved: LooseEnd, typed: Times) -> Bool {
  may_worker = db.desk?.shift.worker_id == user.id and not terms.is_raised_or_due(saved, now)
  (may_worker or user.role >= Role.supervisor.rank())
    and saved.is_open()
    and saved.earlier.size > 0
    and terms.changes_in_shift(saved) < 10
    and typed != saved.latest.times
    and terms.may_replace(saved.latest.times, typed, now)
}
