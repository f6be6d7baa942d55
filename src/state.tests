// These tests break each rule in `State.rules` on purpose. The mutations never do, so nothing else
// would notice if a rule were weakened or removed. The helpers come first, and then the tests, in
// the rules' own order.
import ./account { name_of }
import ./desk { Shift, ShiftNames, Stage }
import ./loose_end { Details, Mark, Note, Outcome, Ruling, Status, Stop }
import ./recorded_names
import ./times { TimeChange, Times }

// ## Samples

// Every change in these tests is made at hour 0.
fn hour(count: Int) -> Moment { Moment.epoch() + count * 1h }

fn due_at(count: Int) -> Times { Times { due_by: hour(count) } }

fn shift(number: Int, worker_id: Str) -> Shift {
  Shift { number, worker_id, started: Moment.epoch() }
}

fn stop(number: Int, worker_id: Str, mark: Mark?) -> Stop {
  Stop { shift: shift(number, worker_id), mark }
}

fn written_by(author_id: Str) -> LooseEnd {
  LooseEnd {
    details: Details { title: "Safe" },
    author_id,
    written: Moment.epoch(),
    latest: stop(2, "bo", none),
  }
}

// Ann has handed the desk to Bo, with her loose end 1. `mark` is what Bo has said of it.
fn sample(stage: Stage = :working, mark: Mark? = :untouched) -> State {
  var db = State { desk: Desk { shift: shift(2, "bo"), stage }, last_number: 1 }
  for (id, name) in [("bo", "Bo"), ("cy", "Cy"), ("sue", "Sue")] { db.set_name(id, name) }
  db.put_loose_end(1, LooseEnd {
    ..written_by("ann"),
    earlier: [stop(1, "ann", :untouched)],
    latest: stop(2, "bo", mark),
  })

  db.handovers.insert(1, Handover {
    from: Desk { shift: shift(1, "ann") },
    loose_ends: [1],
    to: shift(2, "bo"),
  })

  db
}

fn raised_sample(mark: Mark = :untouched) -> State {
  var db = sample(stage: :offered, mark: mark)
  change(edit db, it => { it.status = :raised })
  db
}

// The sample's loose end, after three shifts that did nothing. Only the marks and rulings matter.
fn drifting_sample() -> State {
  var db = sample()
  change(edit db, it => {
    it.earlier = [stop(-1, "ann", :untouched), stop(0, "bo", none), stop(1, "cy", :untouched)]
  })

  db
}

// ## Edits, which skip the checks that a mutation would make

fn set_stage(edit db: State, stage: Stage) { db.desk = sample(stage: stage).desk }

// Starts shift 3 and logs that, but leaves the loose end where it was.
fn move_desk(edit db: State, worker_id: Str) {
  from = db.desk else panic("the sample has one")
  names = recorded_names.present(db, from, shift(3, worker_id))
  db.handovers.insert(2, Handover { from, loose_ends: [1], to: shift(3, worker_id), names })
  db.desk = Desk { shift: shift(3, worker_id) }
}

fn give_desk(edit db: State, worker_id: Str) {
  move_desk(edit db, worker_id)
  change(edit db, it => { it = it.handed_to(shift(3, worker_id)) })
}

fn change(edit db: State, make_edit: fn(edit LooseEnd)) {
  var saved = rules.inside(db.loose_ends.get(1)) else panic("the sample has it")
  make_edit(edit saved)
  db.put_loose_end(1, saved)
}

fn write_with(edit db: State, times: Times) {
  var written = written_by("bo")
  written.latest.times = times
  _ = db.add_loose_end(written)
}

fn work_on(edit db: State, note: Note) {
  change(edit db, it => { it.latest = Stop { ..it.latest, mark: :worked_on, note } })
}

fn finish(edit db: State, note: Note) {
  change(edit db, it => { it.latest = Stop { ..it.latest, mark: :finished, note } })
}

fn decide(edit db: State, supervisor_id: Str, outcome: Outcome, status: Status) {
  supervisor_name = name_of(db, supervisor_id)
  change(edit db, it => {
    it.latest.ruling = Ruling {
      supervisor_id,
      supervisor_name,
      made: Moment.epoch(),
      outcome,
      note: "Mine",
    }

    it.status = status
  })
}

fn take_off(edit db: State, supervisor_id: Str) {
  decide(edit db, supervisor_id, :taken_off, :taken_off)
}

fn retime(edit db: State, changer_id: Str, to: Times) {
  changer_name = name_of(db, changer_id)
  change(edit db, it => {
    from = it.latest.times
    it.time_changes.push(TimeChange {
      shift_number: 2,
      changer_id,
      changer_name,
      made: hour(0),
      from,
      to,
      reason: "They rang",
    })

    it.latest.times = to
  })
}

// ## Running the rules

// Returns the name of the first rule that this edit breaks. Sue is the only supervisor.
fn broken_rule(before: State, user_id: Str, make_edit: fn(edit State)) -> Text? {
  role: Role = if user_id == "sue" { :supervisor } else { :worker }
  var after = copy before, tx = saved_state.fake_tx(user_id, Moment.epoch(), role.rank())
  make_edit(edit after)
  saved_state.run_rules(before, after, edit tx)
  tx.broken_rule.map(error => "{error.text()}")
}

// Returns the name of the first rule that's broken if this caller edits someone else's name.
fn broken_by_renaming(caller: Role, target: Role, make_edit: fn(edit State, Str)) -> Text? {
  var tx = saved_state.fake_tx("sue", Moment.epoch(), caller.rank())
  id = members.add_account(edit tx, "ann@example.com", members.no_password(), database).id
  members.set_role(edit tx, id, target.rank(), members.allowed_by_app(), database)
  var before = sample()
  before.set_name(id, "Ann")
  var after = copy before
  make_edit(edit after, id)
  saved_state.run_rules(before, after, edit tx)
  tx.broken_rule.map(error => "{error.text()}")
}

// ## Names

test "only a supervisor can set someone else's name" {
  expect broken_rule(sample(), each("ann", "sue"), db => db.set_name("ann", "Ann")) is none
  expect broken_rule(sample(), "bo", db => db.set_name("ann", "Ann"))
    == "only a supervisor can set someone else's name"
}

test "a name is only changed by that person, or by someone who may disable them" {
  rule = "a name is only changed by that person, or by someone who may disable them"
  expect broken_by_renaming(:supervisor, :worker, (db, id) => db.set_name(id, "Anna")) is none
  expect broken_by_renaming(:admin, each(Role.all), (db, id) => db.set_name(id, "Anna")) is none
  higher: Role = each(:supervisor, :admin)
  expect broken_by_renaming(:supervisor, higher, (db, id) => db.set_name(id, "Anna")) == rule
}

test "a name is only removed with its account" {
  expect broken_by_renaming(:admin, :worker, (db, id) => { db.names.remove(id) })
    == "a name is only removed with its account"
}

test "a change of name isn't a change to the desk or the list" {
  part = each(0..3)
  expect broken_by_renaming(:supervisor, :worker, (db, id) => {
    db.set_name(id, "Anna")
    match part {
      0 => set_stage(edit db, :stepped_in("sue"))
      1 => change(edit db, it => { it.author_id = id })
      else => db.revision.count += 1
    }
  }) == "a change of name isn't a change to the desk or the list"
}

test "the name that someone had at the upgrade is never changed" {
  var before = sample()
  before.names.put("ann", Name { present: "Ann", at_upgrade: "Ann" })
  expect broken_rule(before, "ann", db => db.set_name("ann", "Anna")) is none

  (id, at_upgrade) = each(("ann", none), ("ann", some("Anna")), ("bo", some("Bo")))
  expect broken_rule(before, id, db => db.names.put(id, Name { present: "Anna", at_upgrade }))
    == "the name that someone had at the upgrade is never changed"
}

// ## The desk

test "the desk only changes hands when someone else accepts an offer" {
  rule = "the desk only changes hands when someone else accepts an offer"
  expect broken_rule(sample(stage: :offered), "cy", db => give_desk(edit db, "cy")) is none
  expect broken_rule(sample(stage: :working), "cy", db => give_desk(edit db, "cy")) == rule
  expect broken_rule(sample(stage: :offered), "bo", db => give_desk(edit db, "bo")) == rule
  expect broken_rule(sample(stage: :offered), each("bo", "sue"), db => give_desk(edit db, "cy"))
    == rule
  expect broken_rule(sample(stage: :offered), "bo", db => { db.desk = none }) == rule
}

test "whoever opens the desk starts shift 1" {
  expect broken_rule(State {}, "cy", db => { db.desk = Desk { shift: shift(1, "cy") } }) is none
  expect broken_rule(State {}, "cy", db => {
    db.desk = Desk { shift: each(shift(2, "cy"), shift(1, "bo")) }
  }) == "the desk only changes hands when someone else accepts an offer"
}

test "neither a visitor nor a job can take the desk" {
  rule = "only someone who is signed in takes the desk"
  expect broken_rule(State {}, "", db => { db.desk = Desk { shift: shift(1, "") } }) == rule
  expect broken_rule(sample(stage: :offered), "", db => give_desk(edit db, "")) == rule
}

test "a shift starts when it's taken, with no offer and no message" {
  rule = "a shift starts when it's taken, with no offer and no message"
  (before, taken) = each((State {}, shift(1, "cy")), (sample(stage: :offered), shift(3, "cy")))
  desk = each(
    Desk { shift: taken, stage: :offered },
    Desk { shift: taken, message: "Left over" },
    Desk { shift: Shift { ..taken, started: Moment.epoch() + 1h } },
  )

  expect broken_rule(before, "cy", db => { db.desk = desk }) == rule
}

test "only the worker on the desk or a supervisor offers the list" {
  rule = "only the worker on the desk or a supervisor offers the list"
  expect broken_rule(sample(), "bo", db => set_stage(edit db, :offered)) is none
  expect broken_rule(sample(), "sue", db => set_stage(edit db, :stepped_in("sue"))) is none
  expect broken_rule(sample(), each("cy", "sue"), db => set_stage(edit db, :offered)) == rule
  expect broken_rule(sample(), "cy", db => set_stage(edit db, :stepped_in("cy"))) == rule
}

test "nobody steps in for a worker who has marked the list and offered it" {
  rule = "nobody steps in for a worker who has marked the list and offered it"
  (ready, on_hold) = (sample(stage: :offered), sample(stage: :offered, mark: none))
  expect broken_rule(ready, "sue", db => set_stage(edit db, :stepped_in("sue"))) == rule
  expect broken_rule(on_hold, "sue", db => set_stage(edit db, :stepped_in("sue"))) is none
}

test "a supervisor who steps in can't put words in the worker's mouth" {
  expect broken_rule(sample(), "sue", db => {
    db.desk = Desk { shift: shift(2, "bo"), stage: :stepped_in("sue"), message: "All my fault" }
  }) == "only the worker on the desk writes its message"
}

// `add_to_change` keeps this rule for any edit, so this asks the rule itself.
test "a list that has changed has a new revision" {
  expect not rules.changes_are_counted(sample(stage: :working), sample(stage: :offered))
  before = sample()
  var marked = copy before
  change(edit marked, it => { it.latest.mark = :finished })
  expect not rules.changes_are_counted(before, marked)
  marked.revision.count += 1
  expect not rules.changes_are_counted(before, marked)
  expect broken_rule(sample(), "bo", db => { db.revision.count -= 1 })
    == "a list that has changed has a new revision"
}

// ## The log

test "the log is never rewritten" {
  expect broken_rule(sample(), "sue", db => db.handovers.remove(1)) == "the log is never rewritten"
}

const true_log_rule = "the log has each handover as it happened, and nothing else"

test "a handover is logged once, and nothing else is logged" {
  made_up = Handover { from: Desk { shift: shift(7, "ann") }, loose_ends: [], to: shift(8, "cy") }
  expect broken_rule(sample(), "cy", db => db.handovers.insert(7, made_up)) == true_log_rule
  expect broken_rule(sample(stage: :offered), "cy", db => {
    give_desk(edit db, "cy")
    if each(true, false) { db.handovers.remove(2) } else { db.handovers.insert(7, made_up) }
  }) == true_log_rule
}

test "the log has a handover's true workers, offer, message and list" {
  expect broken_rule(sample(stage: :offered), "cy", db => {
    give_desk(edit db, "cy")
    _ = db.handovers.update(2, entry => match each(0..6) {
      0 => entry.from.shift.worker_id = "ann"
      1 => entry.to.worker_id = "ann"
      2 => entry.from.stage = :stepped_in("sue")
      3 => entry.from.message = "All my fault"
      4 => entry.loose_ends.clear()
      else => entry.loose_ends.push(1)
    })
  }) == true_log_rule
}

test "the log has the names that people had when the list was accepted" {
  before = sample(stage: :stepped_in("sue"))
  names = ShiftNames { worker: "Bo", accepted_by: "Cy", stepped_in: "Sue" }
  logged: ShiftNames? = each(
    names,
    none,
    ShiftNames { ..names, worker: "Cy" },
    ShiftNames { ..names, accepted_by: "Bo" },
    ShiftNames { ..names, stepped_in: none },
  )

  broken = broken_rule(before, "cy", db => {
    give_desk(edit db, "cy")
    _ = db.handovers.update(2, entry => { entry.names = logged })
  })

  expect broken == if logged == names { none } else { some(true_log_rule) }
}

// ## Writing and marking

test "only the worker on the desk writes and marks loose ends" {
  rule = "only the worker on the desk writes and marks loose ends"
  expect broken_rule(sample(), "bo", db => { _ = db.add_loose_end(written_by("bo")) }) is none
  expect broken_rule(sample(), "bo", db => { _ = db.add_loose_end(written_by("ann")) }) == rule
  expect broken_rule(sample(), "ann", db => { _ = db.add_loose_end(written_by("ann")) }) == rule
  expect broken_rule(sample(), "bo", db => change(edit db, it => { it.latest.mark = :finished }))
    is none
  expect broken_rule(sample(), each("ann", "sue"), db => change(edit db, it => {
    it.latest.mark = :finished
  })) == rule
}

test "a loose end's number is never used again" {
  // Loose end 2 was written and then deleted.
  before = State { ..sample(), last_number: 2 }
  broken = broken_rule(before, "bo", db => match each(0..3) {
    0 => db.last_number = 1
    1 => db.put_loose_end(2, written_by("bo"))
    else => db.put_loose_end(3, written_by("bo"))  // The next one would be given 3 too.
  })

  expect broken == "a loose end's number is never used again"
}

test "whoever worked on a loose end says what they did, and can't then erase that" {
  expect broken_rule(sample(), "bo", db => work_on(edit db, "Rang them")) is none
  var worked = sample()
  work_on(edit worked, "Rang them")
  expect broken_rule(each(sample(), worked), "bo", db => work_on(edit db, each("", " \n")))
    == "whoever worked on a loose end says what they did"
}

test "what's raised, is due or has instructions isn't marked finished without a note" {
  rule = "what's raised, is due or has instructions isn't marked finished without a note"
  expect broken_rule(sample(), "bo", db => finish(edit db, "")) is none

  var before = sample()
  sent = Ruling { supervisor_id: "sue", made: Moment.epoch(), outcome: :sent_around, note: "Ring" }
  change(edit before, it => match each(0..4) {
    0 => it.status = :raised
    1 => it.latest.ruling = sent
    2 => it.latest.times.due_by = hour(0)
    else => it.earlier[0].ruling = sent
  })

  expect broken_rule(before, "bo", db => finish(edit db, "Reset it")) is none
  if each(false, true) { finish(edit before, "Reset it") }
  expect broken_rule(before, "bo", db => finish(edit db, each("", " \n"))) == rule
}

test "a raised loose end that an earlier release let be finished with no note still leaves" {
  before = raised_sample(mark: :finished)
  expect broken_rule(before, "cy", db => give_desk(edit db, "cy")) is none
}

// ## Handing loose ends on

test "what has been handed on is never rewritten" {
  broken = broken_rule(sample(), "bo", db => match each(0..4) {
    0 => db.loose_ends.remove(1)
    1 => change(edit db, it => { it.details.title = "Something easier" })
    2 => change(edit db, it => { it.earlier[0].mark = :worked_on })
    else => change(edit db, it => { it.author_id = "bo" })
  })

  expect broken == "what has been handed on is never rewritten"
}

test "what has left the desk is never changed, brought back or deleted" {
  var before = sample()
  before.put_loose_end(1, LooseEnd { ..written_by("bo"), status: each(:finished, :taken_off) })
  broken = broken_rule(before, "bo", db => match each(0..3) {
    0 => db.loose_ends.remove(1)
    1 => change(edit db, it => { it.latest.note = "An afterthought" })
    else => change(edit db, it => { it.status = :circulating })
  })

  expect broken == "what has been handed on is never rewritten"
}

test "nothing is handed on unmarked, unless a supervisor has stepped in" {
  (offered, stepped_in) =
    (sample(stage: :offered, mark: none), sample(stage: :stepped_in("sue"), mark: none))
  expect broken_rule(stepped_in, "cy", db => give_desk(edit db, "cy")) is none
  expect broken_rule(offered, "cy", db => give_desk(edit db, "cy"))
    == "nothing is handed on unmarked, unless a supervisor has stepped in"
}

test "a loose end comes full circle just when it's back untouched, and wasn't just sent around" {
  var before = sample(stage: :offered, mark: each(Mark.untouched, Mark.worked_on))
  if each(false, true) { decide(edit before, "sue", :sent_around, :circulating) }
  if each(false, true) {
    change(edit before, it => { it.latest.times.not_before = hour(1) })
  }

  incoming = each("ann", "cy")
  expect broken_rule(before, incoming, db => give_desk(edit db, incoming)) is none

  broken = broken_rule(before, incoming, db => {
    give_desk(edit db, incoming)
    change(edit db, it => { it.latest.came_full_circle = not it.latest.came_full_circle })
  })

  expect broken
    == "a loose end comes full circle just when it's back untouched, and wasn't just sent around"
}

test "the list is accepted as it stood" {
  expect broken_rule(raised_sample(), "sue", db => give_desk(edit db, "sue")) is none
  expect broken_rule(raised_sample(), "sue", db => {
    take_off(edit db, "sue")
    move_desk(edit db, "sue")
  }) == "the list is accepted as it stood"
}

// ## Statuses and decisions

test "a loose end isn't raised, lowered or closed without cause" {
  before = sample(mark: each(Mark.untouched, Mark.finished))
  expect broken_rule(before, each("bo", "sue"), db => change(edit db, it => {
    it.status = each(Status.finished, Status.raised)
  })) == "a loose end isn't raised, lowered or closed without cause"
}

const own_rulings_rule = "only a supervisor decides, and only on what's raised, drifting or late"

test "only a supervisor decides, and only on what's raised, drifting or late" {
  raised = raised_sample()
  expect broken_rule(raised, "sue", db => take_off(edit db, "sue")) is none
  expect broken_rule(raised, "sue", db => take_off(edit db, "sam")) == own_rulings_rule

  no_cause = "a loose end isn't raised, lowered or closed without cause"
  expect broken_rule(raised, "bo", db => take_off(edit db, "bo")) == no_cause
  expect broken_rule(sample(), "sue", db => take_off(edit db, "sue")) == no_cause
  expect broken_rule(raised, "sue", db => change(edit db, it => { it.status = :circulating }))
    == no_cause
}

test "a supervisor decides on what's drifting, unless one of its four shifts says that it isn't" {
  (outcome, status) =
    each((Outcome.taken_off, Status.taken_off), (Outcome.sent_around, Status.circulating))
  var before = drifting_sample()
  expect broken_rule(before, "sue", db => decide(edit db, "sue", outcome, status)) is none

  rule = if outcome is :taken_off {
    "a loose end isn't raised, lowered or closed without cause"
  } else {
    own_rulings_rule
  }

  expect broken_rule(before, "bo", db => decide(edit db, "bo", outcome, status)) == rule

  sent = Ruling { supervisor_id: "sam", made: Moment.epoch(), outcome: :sent_around, note: "Ring" }
  change(edit before, it => match each(0..7) {
    0 => _ = it.earlier.remove(0)
    1 => it.earlier[each(0..3)].mark = :worked_on
    2 => it.earlier[each(0..3)].ruling = sent
    3 => it.latest.mark = each(Mark.worked_on, Mark.finished)
    4 => it.earlier[each(0..3)].times.not_before = hour(1)
    5 => it.latest.times.not_before = hour(1)
    else => it.latest.ruling = sent
  })

  expect broken_rule(before, "sue", db => decide(edit db, "sue", outcome, status)) == rule
}

test "a supervisor decides on what's late, once it's handed on, unless it was just sent around" {
  var before = sample()
  change(edit before, it => { it.latest.times.due_by = hour(0) })
  expect broken_rule(before, "sue", db => decide(edit db, "sue", :sent_around, :circulating))
    is none

  sent = Ruling { supervisor_id: "sam", made: hour(0), outcome: :sent_around, note: "Ring" }
  change(edit before, it => match each(0..4) {
    0 => it.latest.times.due_by = hour(0) + 1m
    1 => it.latest.mark = :finished
    2 => it.earlier.clear()
    else => it.latest.ruling = sent
  })

  expect broken_rule(before, "sue", db => decide(edit db, "sue", :sent_around, :circulating))
    == own_rulings_rule
}

test "a decision is carried out as it's made" {
  (rule, raised) = ("a decision is carried out as it's made", raised_sample())
  expect broken_rule(raised, "sue", db => decide(edit db, "sue", :sent_around, :circulating))
    is none
  outcome = each(Outcome.taken_off, Outcome.sent_around)
  expect broken_rule(raised, "sue", db => decide(edit db, "sue", outcome, :raised)) == rule
  expect broken_rule(raised, "sue", db => {
    take_off(edit db, "sue")
    change(edit db, it => if edit it.latest.ruling is some(ruling) {
      match each(0..3) {
        0 => ruling.made += 1h
        1 => ruling.supervisor_name = "Bo"
        else => ruling.supervisor_name = none
      }
    })
  }) == rule
}

test "a supervisor can't act under another's ruling" {
  var before = raised_sample()
  decide(edit before, "sam", :taken_off, :raised)
  expect broken_rule(before, "sue", db => change(edit db, it => { it.status = :taken_off }))
    == "a decision is carried out as it's made"
}

test "what's marked finished is neither handed on nor sent around" {
  rule = "what's marked finished is neither handed on nor sent around"
  finished = raised_sample(mark: :finished)
  expect broken_rule(finished, "sue", db => take_off(edit db, "sue")) is none
  expect broken_rule(finished, "cy", db => give_desk(edit db, "cy")) is none
  expect broken_rule(finished, "sue", db => decide(edit db, "sue", :sent_around, :circulating))
    == rule
  expect broken_rule(finished, "cy", db => {
    move_desk(edit db, "cy")
    change(edit db, it => {
      it = LooseEnd { ..it, earlier: it.stops(), latest: stop(3, "cy", none) }
    })
  }) == rule
}

// ## Times

test "a new time is a minute in the next 366 days, and Not before is earlier than Due by" {
  widest = Times { not_before: hour(0) + 1m, due_by: hour(366 * 24) }
  expect broken_rule(sample(), "bo", db => write_with(edit db, widest)) is none

  wrong = each(hour(-1), hour(0), hour(1) + 1s, hour(366 * 24) + 1m)
  times = each(
    Times { not_before: wrong },
    Times { due_by: wrong },
    Times { not_before: hour(2), due_by: hour(each(1, 2)) },
  )

  expect broken_rule(sample(), "bo", db => write_with(edit db, times))
    == "a new time is a minute in the next 366 days, and Not before is earlier than Due by"
}

const recorded_rule =
  "each change to the times of what has been handed on has a true and lasting record"

test "each change to the times of what has been handed on has a true record" {
  expect broken_rule(sample(), "bo", db => retime(edit db, "bo", due_at(1))) is none
  expect broken_rule(sample(), "bo", db => {
    retime(edit db, "bo", due_at(1))
    change(edit db, it => match each(0..9) {
      0 => it.time_changes.clear()
      1 => it.time_changes[0].changer_id = "sue"
      2 => it.time_changes[0].made = hour(-1)
      3 => it.time_changes[0].shift_number = 1
      4 => it.time_changes[0].from = due_at(2)
      5 => it.time_changes[0].to = due_at(2)
      6 => it.time_changes[0].changer_name = "Sue"
      7 => it.time_changes[0].changer_name = none
      else => it.latest.times = Times {}
    })
  }) == recorded_rule
}

test "the record of a change of times lasts" {
  var before = sample()
  retime(edit before, "bo", due_at(1))
  expect broken_rule(before, "sue", db => {
    change(edit db, it => if each(true, false) {
      it.time_changes.clear()
    } else {
      it.time_changes[0].reason = "No"
    })

    if each(false, true) { retime(edit db, "sue", due_at(2)) }
  }) == recorded_rule
}

const allowed_rule = "times are only changed by those who may, and at most ten times in a shift"

test "only a supervisor changes the times of what's raised or due, even if it's marked finished" {
  expect broken_rule(sample(), "cy", db => retime(edit db, "cy", due_at(1))) == allowed_rule

  var before = sample(mark: each(Mark.untouched, Mark.finished))
  change(edit before, it => if each(true, false) {
    it.status = :raised
  } else {
    it.latest.times = due_at(0)
  })

  expect broken_rule(before, "sue", db => retime(edit db, "sue", due_at(1))) is none
  expect broken_rule(before, "bo", db => retime(edit db, "bo", due_at(1))) == allowed_rule
}

test "not even a supervisor edits the times of what hasn't been handed on" {
  var before = sample()
  before.put_loose_end(1, written_by("bo"))
  editor = each("bo", "sue")
  expect broken_rule(before, editor, db => change(edit db, it => { it.latest.times = due_at(1) }))
    == if editor == "bo" { none } else { some(allowed_rule) }
}

test "a loose end's times are changed at most ten times in a shift" {
  var before = sample()
  for count in 1..=9 { retime(edit before, "bo", due_at(count)) }
  expect broken_rule(before, "sue", db => retime(edit db, "sue", due_at(10))) is none
  retime(edit before, "sue", due_at(10))
  expect broken_rule(before, "sue", db => retime(edit db, "sue", due_at(11))) == allowed_rule
}

test "a change of times isn't a mark, a decision or a handover" {
  expect broken_rule(sample(), "bo", db => {
    retime(edit db, "bo", due_at(1))
    work_on(edit db, "Moved it")
  }) == "a change of times isn't a mark, a decision or a handover"
}

// ## The whole list

test "the list doesn't grow past 1,000 loose ends, though a longer one can be marked" {
  size = each(999, 1_000, 1_001)
  var before = sample()
  for _ in 1..size { _ = before.add_loose_end(written_by("bo")) }

  broken = broken_rule(before, "bo", db => { _ = db.add_loose_end(written_by("bo")) })
  expect broken == if size < 1_000 { none } else { some("the list doesn't grow past its limit") }
  expect broken_rule(before, "bo", db => change(edit db, it => { it.latest.mark = :finished }))
    is none
}

test "a handover leaves nothing with the outgoing shift" {
  expect broken_rule(sample(stage: :offered), "cy", db => move_desk(edit db, "cy"))
    == "a handover leaves nothing with the outgoing shift"
}
