// Shifts and loose ends as the page gets them, with names in place of ids. The past has the names
// that it was recorded under, and a field that ends in `_now` has that person's present one.
import server/backend { User }
import ../share/trails { trail_length }
import ./access
import ./account { name_of }
import ./card_rules
import ./desk { Shift }
import ./loose_end { Details, LooseEnd, Mark, Outcome, Ruling, Status, Stop }
import ./marking { Marking }
import ./recorded_names { in_record, worker_of }
import ./state { State }
import ./times { TimeChange, Times }

pub data ShownShift { number: Int, worker: Text, started: Moment, is_mine: Bool }

pub data ShownRuling {
  supervisor: Text,
  supervisor_now: Text,
  made: Moment,
  outcome: Outcome,
  note: Text,
}

// What a drawing shows of one shift.
pub data ShownStop {
  shift: ShownShift,
  is_author: Bool,
  mark: Mark?,
  is_excused: Bool,
  came_full_circle: Bool,
}

pub data ShownTimeChange {
  shift_number: Int,
  changer: Text,
  changer_now: Text,
  made: Moment,
  from: Times,
  to: Times,
  reason: Text,
}

pub data LastWord { worker: Text, note: Text }

// The board has a card for every open loose end, so nothing in one may grow with its journey.
pub data Card {
  key number: Int,
  details: Details,
  times: Times,
  author: Text,
  written: Moment,
  status: Status,
  hands: Int,
  circles: Int,
  is_drifting: Bool,
  is_late: Bool,
  is_for_later: Bool,      // its Not before hasn't come
  trail: List<ShownStop>,  // the last few shifts, ending with the one that holds it
  last_word: LastWord?,    // the newest note from an earlier shift
  marking: Marking,
  instructions: ShownRuling?,
  last_time_change: ShownTimeChange?,
  would_come_full_circle: Bool,  // if this user took it next
  needs_note_to_finish: Bool,
  may_reword: Bool,
  may_retime: Bool,
  may_decide: List<Outcome>,
}

pub data JourneyEntry { stop: ShownStop, worker_now: Text, note: Text, ruling: ShownRuling? }

// All that's known of one loose end, with an entry for every shift that has held it.
pub data Journey { card: Card, entries: List<JourneyEntry>, time_changes: List<ShownTimeChange> }

pub fn shown_shift(db: State, user: User, shift: Shift) -> ShownShift {
  ShownShift {
    number: shift.number,
    worker: worker_of(db, shift),
    started: shift.started,
    is_mine: access.is_own(shift, user),
  }
}

pub fn card(db: State, user: User, now: Moment, number: Int) -> Card {
  claim succeeds == (db.loose_ends.row(number) is not none)
  claim if succeeds {
    result.number == number and card_rules.is_true(result, db, user, now)
  }

  saved = access.loose_end(db, user, number)
  stops = saved.stops()
  recent = stops[max(0, stops.size - trail_length)..]
  Card {
    number,
    details: saved.details,
    times: saved.latest.times,
    author: name_of(db, saved.author_id),
    written: saved.written,
    status: saved.status,
    hands: saved.hands(),
    circles: stops.count(stop => stop.came_full_circle),
    is_drifting: saved.is_drifting(),
    is_late: saved.is_late(now),
    is_for_later: saved.latest.times.starts_after(now),
    trail: recent.map(stop => shown_stop(db, user, stop, saved.author_id)),
    last_word: last_word(db, saved),
    marking: Marking(number, saved.latest),
    instructions: saved.instructions().map(ruling => shown_ruling(db, ruling)),
    last_time_change: saved.time_changes.last().map(change => shown_time_change(db, change)),
    would_come_full_circle: saved.is_open() and saved.comes_full_circle_to(user.id),
    needs_note_to_finish: saved.needs_note_to_finish(now),
    may_reword: access.reword_refusal(db, saved, user) is none,
    may_retime: access.retime_refusal(db, saved, user, now) is none,
    may_decide: Outcome.all.filter(
      outcome => access.decide_refusal(saved, user, now, outcome) is none
    ),
  }
}

pub fn journey(db: State, user: User, now: Moment, number: Int) -> Journey {
  claim succeeds == (db.loose_ends.row(number) is not none)
  claim if succeeds {
    result.card.number == number and card_rules.is_whole(result, db, user, now)
  }

  saved = access.loose_end(db, user, number)
  entries = saved.stops().map(stop => JourneyEntry {
    stop: shown_stop(db, user, stop, saved.author_id),
    worker_now: name_of(db, stop.shift.worker_id),
    note: stop.note,
    ruling: stop.ruling.map(ruling => shown_ruling(db, ruling)),
  })

  time_changes = saved.time_changes.map(change => shown_time_change(db, change))
  Journey { card: card(db, user, now, number), entries, time_changes }
}

fn last_word(db: State, saved: LooseEnd) -> LastWord? {
  stop = try saved.earlier.last_where(it => not it.note.is_blank())
  LastWord { worker: worker_of(db, stop.shift), note: stop.note }
}

fn shown_stop(db: State, user: User, stop: Stop, author_id: Str) -> ShownStop {
  ShownStop {
    shift: shown_shift(db, user, stop.shift),
    is_author: stop.shift.worker_id == author_id,
    mark: stop.mark,
    is_excused: stop.is_excused(),
    came_full_circle: stop.came_full_circle,
  }
}

fn shown_ruling(db: State, ruling: Ruling) -> ShownRuling {
  Ruling { supervisor_id, supervisor_name, made, outcome, note } = ruling
  supervisor = in_record(db, supervisor_id, supervisor_name)
  ShownRuling { supervisor, supervisor_now: name_of(db, supervisor_id), made, outcome, note }
}

fn shown_time_change(db: State, change: TimeChange) -> ShownTimeChange {
  TimeChange { shift_number, changer_id, changer_name, made, from, to, reason } = change
  (changer, changer_now) = (in_record(db, changer_id, changer_name), name_of(db, changer_id))
  ShownTimeChange { shift_number, changer, changer_now, made, from, to, reason }
}
