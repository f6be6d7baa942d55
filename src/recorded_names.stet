// The names under which shifts, changes of times and decisions are recorded.
import ./account { name_of }
import ./desk { Desk, Shift, ShiftNames }
import ./state { State }

// What the people in this handover are called now.
pub fn present(db: State, from: Desk, to: Shift) -> ShiftNames {
  ShiftNames {
    worker: name_of(db, from.shift.worker_id),
    accepted_by: name_of(db, to.worker_id),
    stepped_in: if from.stage is :stepped_in(id) { name_of(db, id) } else { none },
  }
}
