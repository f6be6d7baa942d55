// Shifts and loose ends as the page gets them, with names in place of ids.
import server/backend { User }
import ./access
import ./account { name_of }
import ./circle
import ./desk { Shift }
import ./loose_end { Details, Mark, Status, Stop }
import ./marking { Marking }
import ./state { State }

pub data ShownShift { number: Int, worker: Text, started: Moment, is_mine: Bool }

pub data ShownStop {
  shift: ShownShift,
  is_author: Bool,
  mark: Mark?,
  note: Text,
  came_full_circle: Bool,
}

// `stops` is its whole journey, which ends with the shift that holds it.
pub data Card {
  key number: Int,
  details: Details,
  author: Text,
  written: Moment,
  status: Status,
  hands: Int,
  untouched_run: Int,
  stops: List<ShownStop>,
  marking: Marking,
}

pub fn shown_shift(db: State, user: User, shift: Shift) -> ShownShift {
  ShownShift {
    number: shift.number,
    worker: name_of(db, shift.worker_id),
    started: shift.started,
    is_mine: access.is_own(shift, user),
  }
}

pub fn card(db: State, user: User, number: Int) -> Card {
  saved = access.loose_end(db, user, number)
  Card {
    number,
    details: saved.details,
    author: name_of(db, saved.author_id),
    written: saved.written,
    status: saved.status,
    hands: saved.hands(),
    untouched_run: circle.untouched_run(saved.earlier),
    stops: saved.stops().map(stop => shown_stop(db, user, stop, saved.author_id)),
    marking: Marking(number, saved.latest),
  }
}

fn shown_stop(db: State, user: User, stop: Stop, author_id: Str) -> ShownStop {
  ShownStop {
    shift: shown_shift(db, user, stop.shift),
    is_author: stop.shift.worker_id == author_id,
    mark: stop.mark,
    note: stop.note,
    came_full_circle: stop.came_full_circle,
  }
}
