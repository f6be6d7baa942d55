// The rules in NOTES.md, as tests of a change from `before` to `after`. `State.rules` names them,
// and has each one proved. They don't call the mutations' helpers, so that a slip in one of those
// can't be in a rule too.
import server/saved_state { Tx }
import ./roles { Role }
import ./state { State }

fn is_supervisor(tx: Tx) -> Bool { tx.role >= Role.supervisor.rank() }

pub fn names_are_own(before: State, after: State, tx: Tx) -> Bool {
  is_supervisor(tx) or after.names.all_changes(before.names, (id, _, _) => id == tx.user_id)
}

// ## The desk

pub fn desk_moves_by_acceptance(before: State, after: State, tx: Tx) -> Bool {
  now = after.desk else return before.desk is none
  was = before.desk else return now.shift.worker_id == tx.user_id
  if now.shift == was.shift { return true }

  was.stage is not :working
    and was.shift.worker_id != tx.user_id
    and now.shift.worker_id == tx.user_id
    and now.shift.number - 1 == was.shift.number
}

pub fn offers_are_own(before: State, after: State, tx: Tx) -> Bool {
  now = after.desk else return true
  if before.desk == now { return true }

  is_own_shift = now.shift.worker_id == tx.user_id
  match now.stage {
    :working | :offered => is_own_shift
    :stepped_in(id) => id == tx.user_id and is_supervisor(tx) and not is_own_shift
  }
}

pub fn changes_are_counted(before: State, after: State) -> Bool {
  is_same_list = after.desk == before.desk
    and after.loose_ends.all_changes(before.loose_ends, (_, was, now) => was == now)

  after.revision > before.revision or (after.revision == before.revision and is_same_list)
}

pub fn log_is_fixed(before: State, after: State) -> Bool {
  after.handovers.all_old_rows(before.handovers, _ => false)
}
