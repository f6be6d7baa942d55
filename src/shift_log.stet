// Who had the desk when, and what each of them handed over.
import calls
import fields
import extra/data_table { Query, ServerPage }
import server/backend { User }
import ./access
import ./desk { Handover, ShiftNames }
import ./loose_end { Mark, Stop }
import ./recorded_names { in_record }
import ./rules
import ./state { State }
import ./times { Times }

// A loose end as one shift left it, at the moment that its list was accepted.
pub data Line {
  key number: Int,
  title: Text,
  mark: Mark?,
  note: Text,
  times: Times,
  was_late: Bool,
}

pub data Summary {
  number: Int,
  worker: Text,
  started: Moment,
  ended: Moment,
  accepted_by: Text,
  stepped_in: Text?,  // the supervisor who offered the list, if the worker didn't
  finished: Int,
  worked_on: Int,
  untouched: Int,
}

pub Summary is fields.Fields

pub data PastShift { summary: Summary, names_now: ShiftNames, message: Text, lines: List<Line> }

// The shifts that have ended, newest first.
export query list(user: User, db: State, query: Query) -> ServerPage<Summary> {
  numbers = query.page_of(db.handovers.all().reversed().keys())
  rows = numbers.rows.map(number => past_shift(db, user, number).summary)
  ServerPage { rows, total: numbers.total, query: numbers.query }
}

export query one(user: User, db: State, number: Int) -> PastShift { past_shift(db, user, number) }

fn past_shift(db: State, user: User, number: Int) -> PastShift {
  claim if succeeds {
    db.handovers.row(number) is some(entry) and shows_entry(result, number, entry, db)
  }

  handover = access.handover(db, user, number)
    else fail calls.not_found("That shift hasn't been handed over.")
  var lines = List<Line>()
  for done, listed in handover.loose_ends {
    invariant lines.size == done
    invariant every at in 0..done { lines[at].number == handover.loose_ends[at] }
    invariant every shown in lines { has_times_as_left(shown, db, number, handover.to.started) }

    lines.push(line(db, user, listed, number, handover.to.started))
  }

  ShiftNames { worker, accepted_by, stepped_in } = recorded_names.in_log(db, handover)
  summary = Summary {
    number,
    worker,
    started: handover.from.shift.started,
    ended: handover.to.started,
    accepted_by,
    stepped_in,
    finished: lines.count(it => it.mark == :finished),
    worked_on: lines.count(it => it.mark == :worked_on),
    untouched: lines.count(it => it.mark == :untouched),
  }

  names_now = recorded_names.present(db, handover.from, handover.to)
  PastShift { summary, names_now, message: handover.from.message, lines }
}

spec fn shows_entry(past: PastShift, number: Int, entry: Handover, db: State) -> Bool {
  stepped_in: Text? = if entry.from.stage is :stepped_in(id) {
    in_record(db, id, entry.names?.stepped_in)
  } else {
    none
  }

  past.summary.worker == in_record(db, entry.from.shift.worker_id, entry.names?.worker)
    and past.summary.accepted_by == in_record(db, entry.to.worker_id, entry.names?.accepted_by)
    and past.summary.stepped_in == stepped_in
    and past.names_now == recorded_names.present(db, entry.from, entry.to)
    and past.summary.started == entry.from.shift.started
    and past.summary.ended == entry.to.started
    and past.message == entry.from.message
    and past.lines.map(it => it.number) == entry.loose_ends
    and every shown in past.lines { has_times_as_left(shown, db, number, entry.to.started) }
}

spec fn has_times_as_left(shown: Line, db: State, shift_number: Int, ended: Moment) -> Bool {
  saved = rules.inside(db.loose_ends.row(shown.number)) else return false
  shows_times(shown, saved.latest, shift_number, ended)
    or any stop in saved.earlier { shows_times(shown, stop, shift_number, ended) }
}

spec fn shows_times(shown: Line, stop: Stop, shift_number: Int, ended: Moment) -> Bool {
  was_due = stop.times.due_by is some(due) and due <= ended
  stop.shift.number == shift_number
    and shown.times == stop.times
    and shown.was_late == (was_due and stop.mark != :finished)
}

fn line(db: State, user: User, number: Int, shift_number: Int, ended: Moment) -> Line {
  claim if succeeds {
    result.number == number and has_times_as_left(result, db, shift_number, ended)
  }

  saved = access.loose_end(db, user, number)
  stop = saved.earlier.first_where(it => it.shift.number == shift_number) else saved.latest
  if stop.shift.number != shift_number { panic("a logged loose end has a stop for that shift") }
  Line {
    number,
    title: saved.details.title,
    mark: stop.mark,
    note: stop.note,
    times: stop.times,
    was_late: stop.is_late(ended),
  }
}
