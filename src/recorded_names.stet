// The names under which shifts, changes of times and decisions are recorded.
import ./account { name_of }
import ./desk { Desk, Handover, Shift, ShiftNames }
import ./state { State }

// What the people in this handover are called now.
pub fn present(db: State, from: Desk, to: Shift) -> ShiftNames {
  ShiftNames {
    worker: name_of(db, from.shift.worker_id),
    accepted_by: name_of(db, to.worker_id),
    stepped_in: if from.stage is :stepped_in(id) { name_of(db, id) } else { none },
  }
}

// The name to show for this person, in a record that has `saved` for them.
pub fn in_record(db: State, user_id: Str, saved: Text?) -> Text {
  // Claims about the screens call this too, so only these would notice a mistake in it.
  claim if saved is some(name) { result == name }
  claim if saved is none and db.names.row(user_id)?.at_upgrade is some(name) { result == name }

  saved else db.names.get(user_id)?.at_upgrade else ""
}

pub fn in_log(db: State, entry: Handover) -> ShiftNames {
  ShiftNames {
    worker: in_record(db, entry.from.shift.worker_id, entry.names?.worker),
    accepted_by: in_record(db, entry.to.worker_id, entry.names?.accepted_by),
    stepped_in: if entry.from.stage is :stepped_in(id) {
      in_record(db, id, entry.names?.stepped_in)
    } else {
      none
    },
  }
}

// A shift goes by its worker's present name until it ends, and then by the one in the log.
pub fn worker_of(db: State, shift: Shift) -> Text {
  claim if db.desk?.shift == shift { result == name_of(db, shift.worker_id) }
  claim if db.desk?.shift != shift and db.handovers.row(shift.number) is some(entry) {
    result == in_log(db, entry).worker
  }

  if db.desk?.shift == shift { return name_of(db, shift.worker_id) }

  // A board asks this of every bead, and `get` would copy the shift's whole list each time.
  logged = db.handovers.read(shift.number, entry => in_log(db, entry).worker)
  logged else panic("a shift that has ended is in the log")
}

// Whatever anyone comes to be called, the past reads as it did.
pub proof fn past_outlasts_renaming(db: State, renamed: State, user_id: Str) {
  require renamed.differs_only_in_names(db)
  require every id: Text {
    renamed.names.row(id)?.at_upgrade == db.names.row(id)?.at_upgrade
  }

  claim every saved: Text? {
    in_record(renamed, user_id, saved) == in_record(db, user_id, saved)
  }

  claim every entry: Handover { in_log(renamed, entry) == in_log(db, entry) }
  claim every shift: Shift {
    if db.desk?.shift != shift and db.handovers.row(shift.number) is not none {
      worker_of(renamed, shift) == worker_of(db, shift)
    }
  }
}
