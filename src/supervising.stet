// What a supervisor does about a loose end that has come full circle, is drifting or is late.
import calls { Seen }
import server/backend { Tx, User }
import ./access
import ./account { name_of }
import ./loose_end { Outcome, Reason, Ruling }
import ./marking { Marking }
import ./roles { Role }
import ./rules { inside }
import ./state { State }
import ./terms

// `seen` is what the desk had last said about it when the supervisor decided.
export mutation decide(
  user: User,
  edit db: State,
  edit tx: Tx,
  seen: Seen<Marking>,
  outcome: Outcome,
  note: Reason,
) {
  claim succeeds
    == (user.role >= Role.supervisor.rank()
      and seen.value.is_current(old db)
      and inside((old db).loose_ends.row(seen.value.number)) is some(found)
      and terms.awaits_decision(found, tx.now)
      and (outcome == :taken_off or seen.value.mark != :finished))
  claim if succeeds {
    inside(db.loose_ends.row(seen.value.number))?.latest.ruling == Ruling {
      supervisor_id: user.id,
      supervisor_name: name_of(db, user.id),
      made: tx.now,
      outcome,
      note,
    }
  }

  // The proof of `State.rules` uses this as a step.
  claim if rules.nothing_is_dropped(old db) { rules.nothing_is_dropped(db) }

  number = seen.value.number
  var saved = access.loose_end_to_decide(db, user, tx.now, number, outcome)
  seen.check_unchanged(Marking(number, saved.latest))

  spec was = saved
  supervisor_name = name_of(db, user.id)
  saved.latest.ruling = Ruling {
    supervisor_id: user.id,
    supervisor_name,
    made: tx.now,
    outcome,
    note,
  }

  saved.status = if outcome is :taken_off { :taken_off } else { :circulating }
  proof loose_end.journey_is_kept(was, saved)
  db.put_loose_end(number, saved)
}
