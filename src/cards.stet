// Shifts and loose ends as the page gets them, with names in place of ids.
import server/backend { User }
import ./access
import ./account { name_of }
import ./card_rules
import ./circle
import ./desk { Shift }
import ./loose_end { Details, Mark, Outcome, Ruling, Status, Stop }
import ./marking { Marking }
import ./state { State }

pub data ShownShift { number: Int, worker: Text, started: Moment, is_mine: Bool }

pub data ShownRuling { supervisor: Text, made: Moment, outcome: Outcome, note: Text }

pub data ShownStop {
  shift: ShownShift,
  is_author: Bool,
  mark: Mark?,
  note: Text,
  came_full_circle: Bool,
  ruling: ShownRuling?,
}

// `stops` is its whole journey, which ends with the shift that holds it.
pub data Card {
  key number: Int,
  details: Details,
  author: Text,
  written: Moment,
  status: Status,
  hands: Int,
  circles: Int,
  untouched_run: Int,
  stops: List<ShownStop>,
  marking: Marking,
  instructions: ShownRuling?,
  would_come_full_circle: Bool,  // if this user took it next
  may_reword: Bool,
  may_decide: List<Outcome>,
}

pub fn shown_shift(db: State, user: User, shift: Shift) -> ShownShift {
  ShownShift {
    number: shift.number,
    worker: name_of(db, shift.worker_id),
    started: shift.started,
    is_mine: access.is_own(shift, user),
  }
}

pub fn card(db: State, user: User, number: Int) -> Card {
  claim succeeds == (db.loose_ends.row(number) is not none)
  claim if succeeds {
    result.number == number and card_rules.is_true(result, db, user)
  }

  saved = access.loose_end(db, user, number)
  stops = saved.stops().map(stop => shown_stop(db, user, stop, saved.author_id))
  Card {
    number,
    details: saved.details,
    author: name_of(db, saved.author_id),
    written: saved.written,
    status: saved.status,
    hands: saved.hands(),
    circles: stops.count(stop => stop.came_full_circle),
    untouched_run: circle.untouched_run(saved.earlier),
    stops,
    marking: Marking(number, saved.latest),
    instructions: stops.last_where(stop => stop.ruling?.outcome == :sent_around)?.ruling,
    would_come_full_circle: saved.is_open() and saved.comes_full_circle_to(user.id),
    may_reword: access.reword_refusal(db, saved, user) is none,
    may_decide: Outcome.all.filter(outcome => access.decide_refusal(saved, user, outcome) is none),
  }
}

fn shown_stop(db: State, user: User, stop: Stop, author_id: Str) -> ShownStop {
  ShownStop {
    shift: shown_shift(db, user, stop.shift),
    is_author: stop.shift.worker_id == author_id,
    mark: stop.mark,
    note: stop.note,
    came_full_circle: stop.came_full_circle,
    ruling: stop.ruling.map(ruling => shown_ruling(db, ruling)),
  }
}

fn shown_ruling(db: State, ruling: Ruling) -> ShownRuling {
  Ruling { supervisor_id, made, outcome, note } = ruling
  ShownRuling { supervisor: name_of(db, supervisor_id), made, outcome, note }
}
