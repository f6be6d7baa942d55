// These tests break each rule in `State.rules` on purpose. The mutations never do, so nothing else
// would notice if a rule were weakened or removed.
import ./desk { Shift, Stage }

fn shift(number: Int, worker_id: Str) -> Shift {
  Shift { number, worker_id, started: Moment.epoch() }
}

// Ann has handed the desk to Bo.
fn sample(stage: Stage = :working) -> State {
  var db = State { desk: Desk { shift: shift(2, "bo"), stage } }
  db.handovers.insert(1, Handover { from: Desk { shift: shift(1, "ann") }, to: shift(2, "bo") })
  db
}

// Returns the name of the first rule that this edit breaks. Sue is the only supervisor.
fn broken_rule(before: State, user_id: Str, make_edit: fn(edit State)) -> Text? {
  role: Role = if user_id == "sue" { :supervisor } else { :worker }
  var after = copy before, tx = saved_state.fake_tx(user_id, Moment.epoch(), role.rank())
  make_edit(edit after)
  saved_state.run_rules(before, after, edit tx)
  tx.broken_rule.map(error => "{error.text()}")
}

test "only a supervisor can set someone else's name" {
  expect broken_rule(sample(), each("ann", "sue"), db => db.names.put("ann", "Ann")) is none
  expect broken_rule(sample(), "bo", db => db.names.put("ann", "Ann"))
    == "only a supervisor can set someone else's name"
}

fn give_desk(edit db: State, worker_id: Str) { db.desk = Desk { shift: shift(3, worker_id) } }

test "the desk only changes hands when someone else accepts an offer" {
  rule = "the desk only changes hands when someone else accepts an offer"
  expect broken_rule(sample(:offered), "cy", db => give_desk(edit db, "cy")) is none
  expect broken_rule(sample(:working), "cy", db => give_desk(edit db, "cy")) == rule
  expect broken_rule(sample(:offered), "bo", db => give_desk(edit db, "bo")) == rule
  expect broken_rule(sample(:offered), each("bo", "sue"), db => give_desk(edit db, "cy")) == rule
  expect broken_rule(sample(:offered), "bo", db => { db.desk = none }) == rule
}

fn set_stage(edit db: State, stage: Stage) { db.desk = sample(stage).desk }

test "only the worker on the desk or a supervisor offers the list" {
  rule = "only the worker on the desk or a supervisor offers the list"
  expect broken_rule(sample(), "bo", db => set_stage(edit db, :offered)) is none
  expect broken_rule(sample(), "sue", db => set_stage(edit db, :stepped_in("sue"))) is none
  expect broken_rule(sample(), each("cy", "sue"), db => set_stage(edit db, :offered)) == rule
  expect broken_rule(sample(), "cy", db => set_stage(edit db, :stepped_in("cy"))) == rule
}

// `add_to_change` keeps this rule for any edit, so this asks the rule itself.
test "a list that has changed has a new revision" {
  expect not rules.changes_are_counted(sample(:working), sample(:offered))
  expect broken_rule(sample(), "bo", db => { db.revision -= 1 })
    == "a list that has changed has a new revision"
}

test "the log is never rewritten" {
  expect broken_rule(sample(), "sue", db => db.handovers.remove(1)) == "the log is never rewritten"
}
