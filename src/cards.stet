// Shifts and loose ends as the page gets them, with names in place of ids.
import server/backend { User }
import ./access
import ./account { name_of }
import ./desk { Shift }
import ./loose_end { Details, LooseEnd }
import ./state { State }

pub data ShownShift { number: Int, worker: Text, started: Moment, is_mine: Bool }
pub data Card { key number: Int, details: Details, author: Text }

pub fn shown_shift(db: State, user: User, shift: Shift) -> ShownShift {
  ShownShift {
    number: shift.number,
    worker: name_of(db, shift.worker_id),
    started: shift.started,
    is_mine: access.is_own(shift, user),
  }
}

pub fn card(db: State, number: Int, saved: LooseEnd) -> Card {
  Card { number, details: saved.details, author: name_of(db, saved.author_id) }
}
