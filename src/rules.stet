// The rules in NOTES.md, as tests of a change from `before` to `after`. `State.rules` names them,
// in this order and under these headings. They don't call the mutations' helpers, so that a slip in
// one of those can't be in a rule too. What they ask of a single loose end is in terms.stet.
import server/private_rows { Private }
import server/saved_state { Tx }
import ./circle
import ./desk { Handover, ShiftNames, max_loose_ends }
import ./loose_end { LooseEnd, Stop }
import ./roles { Role }
import ./state { State }
import ./terms {
  awaits_decision, changes_in_shift, finishing_needs_note, is_raised_or_due, is_sent_around,
  may_disable, may_replace,
}
import ./times { Times }

// ## What the rules share

fn is_supervisor(tx: Tx) -> Bool { tx.role >= Role.supervisor.rank() }

fn called(db: State, user_id: Str) -> Text { db.names.get(user_id)?.present else "" }

fn is_handover(before: State, after: State) -> Bool { after.desk?.shift != before.desk?.shift }

pub fn inside(stored: Private<LooseEnd>?) -> LooseEnd? {
  row = try stored
  row.read(private_rows.read_as(row.owner))
}

pub spec fn is_open(db: State, number: Int) -> Bool {
  inside(db.loose_ends.row(number)) is some(saved) and saved.is_open()
}

// Tests each loose end that has changed. It's none before it's written, and after it's deleted.
fn all_changes(before: State, after: State, rule: fn(LooseEnd?, LooseEnd?) -> Bool) -> Bool {
  after.loose_ends.all_changes(before.loose_ends, (_, was, now) => rule(inside(was), inside(now)))
}

// The same, for those that are there both before and after.
fn all_edits(before: State, after: State, rule: fn(LooseEnd, LooseEnd) -> Bool) -> Bool {
  all_changes(before, after, (old_row, new_row) => {
    (some(was), some(now)) = (old_row, new_row) else return true
    rule(was, now)
  })
}

fn was_passed(was: LooseEnd, now: LooseEnd) -> Bool { now.earlier.size != was.earlier.size }

fn was_decided(was: LooseEnd, now: LooseEnd) -> Bool {
  (now.status != was.status and now.status is :circulating | :taken_off)
    or (not was_passed(was, now) and now.latest.ruling != was.latest.ruling)
}

// ## Names

// `renamings_are_allowed` only looks at a name that replaces another. This also covers one that's
// added or removed, so a worker can't choose a new person's name.
pub fn names_are_own(before: State, after: State, tx: Tx) -> Bool {
  is_supervisor(tx) or after.names.all_changes(before.names, (id, _, _) => id == tx.user_id)
}

// Tests each person whose name was replaced with another.
fn all_renamed(before: State, after: State, rule: fn(Text) -> Bool) -> Bool {
  after.names.all_changes(before.names, (id, was, now) => {
    was is none or now is none or was == now or rule(id)
  })
}

pub fn renamings_are_allowed(before: State, after: State, tx: Tx) -> Bool {
  all_renamed(
    before,
    after,
    id => id == tx.user_id or may_disable(tx.user_id, tx.role, tx.members.get(id)),
  )
}

// Otherwise a name could be changed in two steps, by removing it and adding another.
pub fn names_last(before: State, after: State, tx: Tx) -> Bool {
  after.names.all_changes(before.names, (id, _, now) => {
    now is not none or tx.members.get(id) is none
  })
}

pub fn renamings_stand_alone(before: State, after: State) -> Bool {
  if all_renamed(before, after, _ => false) { return true }

  after.desk == before.desk
    and after.revision == before.revision
    and after.loose_ends.all_changes(before.loose_ends, (_, was, now) => was == now)
}

pub fn upgraded_names_are_fixed(before: State, after: State) -> Bool {
  after.names.all_changes(before.names, (_, was, now) => {
    now is none or now?.at_upgrade == was?.at_upgrade
  })
}

// ## The desk

pub fn desk_moves_by_acceptance(before: State, after: State, tx: Tx) -> Bool {
  now = after.desk else return before.desk is none
  was = before.desk else return now.shift.worker_id == tx.user_id and now.shift.number == 1
  if now.shift == was.shift { return true }

  was.stage is not :working
    and was.shift.worker_id != tx.user_id
    and now.shift.worker_id == tx.user_id
    and now.shift.number - 1 == was.shift.number
}

// A visitor's or a job's change has the id "", which the other rules would take for a worker's.
pub fn desk_goes_to_a_person(before: State, after: State, tx: Tx) -> Bool {
  tx.user_id != "" or not is_handover(before, after)
}

pub fn shifts_start_afresh(before: State, after: State, tx: Tx) -> Bool {
  now = after.desk else return true
  before.desk?.shift == now.shift
    or (now.shift.started == tx.now and now.stage is :working and now.message == "")
}

pub fn offers_are_own(before: State, after: State, tx: Tx) -> Bool {
  now = after.desk else return true
  if before.desk == now { return true }

  is_own_shift = now.shift.worker_id == tx.user_id
  match now.stage {
    :working | :offered => is_own_shift
    :stepped_in(id) => id == tx.user_id and is_supervisor(tx) and not is_own_shift
  }
}

// The log shows a step-in as the worker's failure to hand over, so it has to be one.
pub fn step_ins_are_needed(before: State, after: State) -> Bool {
  was = before.desk else return true
  if was.stage is not :offered or after.desk?.stage is not some(:stepped_in(_)) { return true }

  held = before.loose_ends.all_with_key(it => it.held_by, was.shift.number).keys()
  held.any(number => inside(before.loose_ends.get(number))?.latest.mark is none)
}

// The log shows a message as the worker's words, even if a supervisor offered the list.
pub fn messages_are_own(before: State, after: State, tx: Tx) -> Bool {
  now = after.desk else return true
  now.shift.worker_id == tx.user_id or before.desk?.message == now.message
}

pub fn changes_are_counted(before: State, after: State) -> Bool {
  is_same_list = after.desk == before.desk
    and after.loose_ends.all_changes(before.loose_ends, (_, was, now) => was == now)

  (after.revision.count > before.revision.count and after.revision.id is not none)
    or (after.revision == before.revision and is_same_list)
}

// ## The log

pub fn log_is_fixed(before: State, after: State) -> Bool {
  after.handovers.all_old_rows(before.handovers, _ => false)
}

// The entry that this change owes the log, if it's a handover.
fn entry_owed(before: State, after: State) -> Handover? {
  (was, now) = (try before.desk, try after.desk)
  if now.shift == was.shift { return none }

  held = before.loose_ends.all_with_key(it => it.held_by, was.shift.number).keys()
  names = ShiftNames {
    worker: called(before, was.shift.worker_id),
    accepted_by: called(before, now.shift.worker_id),
    stepped_in: if was.stage is :stepped_in(id) { called(before, id) } else { none },
  }

  Handover { from: was, loose_ends: held, to: now.shift, names }
}

pub fn log_is_true(before: State, after: State) -> Bool {
  owed = entry_owed(before, after)
    else return after.handovers.all_changes(before.handovers, (_, was, now) => was == now)
  ended = owed.from.shift.number
  after.handovers.get(ended) == owed
    and after.handovers.all_changes(before.handovers, (number, _, _) => number == ended)
}

// ## Writing and marking

pub fn words_are_own(before: State, after: State, tx: Tx) -> Bool {
  has_desk = before.desk?.shift.worker_id == tx.user_id
  all_changes(before, after, (old_row, new_row) => {
    now = new_row else return has_desk
    was = old_row else return has_desk and now.author_id == tx.user_id and is_fresh(now, after)
    if was_passed(was, now) { return now.latest.mark is none and now.latest.note == "" }

    has_desk
      or (now.details == was.details
        and now.latest.mark == was.latest.mark
        and now.latest.note == was.latest.note)
  })
}

fn is_fresh(written: LooseEnd, after: State) -> Bool {
  desk = after.desk else return false
  written.status is :circulating
    and written.earlier.is_empty()
    and written.latest == Stop { shift: desk.shift, times: written.latest.times }
}

// `last_number` never falls, and a new loose end's number is one that it has only just reached.
pub fn numbers_are_new(before: State, after: State) -> Bool {
  after.last_number >= before.last_number
    and after.loose_ends.all_changes(before.loose_ends, (number, was, now) => {
      was is not none or now is none or before.last_number < number <= after.last_number
    })
}

pub fn work_is_explained(before: State, after: State) -> Bool {
  all_edits(before, after, (was, now) => {
    is_same = now.latest.mark == was.latest.mark and now.latest.note == was.latest.note
    is_same or now.latest.mark != :worked_on or not now.latest.note.is_blank()
  })
}

// A mark that was saved with no note, before its Due by or by an earlier release, can stay, and can
// be handed over.
pub fn finishing_is_explained(before: State, after: State, tx: Tx) -> Bool {
  all_edits(before, after, (was, now) => {
    if now.latest.mark != :finished or not now.latest.note.is_blank() { return true }

    is_same = was.latest.mark == :finished and was.latest.note == now.latest.note
    is_same or not (finishing_needs_note(was, tx.now) or finishing_needs_note(now, tx.now))
  })
}

// ## Handing loose ends on

pub fn past_is_fixed(before: State, after: State) -> Bool {
  all_changes(before, after, (old_row, new_row) => {
    was = old_row else return true
    now = new_row else return was.is_open() and was.earlier.is_empty()
    if not was.is_open() { return now == was }

    keeps_journey = if was_passed(was, now) {
      now.earlier == was.earlier + [was.latest]
    } else {
      now.earlier == was.earlier and now.latest.shift == was.latest.shift
    }

    keeps_journey
      and now.author_id == was.author_id
      and now.written == was.written
      and (now.details == was.details or (now.is_open() and now.earlier.is_empty()))
  })
}

pub fn passes_are_marked(before: State, after: State) -> Bool {
  has_stepped_in = before.desk?.stage is some(:stepped_in(_))
  all_edits(before, after, (was, now) => {
    if not was_passed(was, now) { return true }

    is_handover(before, after)
      and after.desk?.shift == now.latest.shift
      and (was.latest.mark is not none or has_stepped_in)
  })
}

pub fn circles_are_true(before: State, after: State) -> Bool {
  all_edits(before, after, (was, now) => {
    if not was_passed(was, now) {
      return now.latest.came_full_circle == was.latest.came_full_circle
    }

    is_circle = now.latest.shift.worker_id == now.author_id
      and circle.nothing_done_since(now.earlier, now.author_id)
      and not is_sent_around(was.latest)
    now.latest.came_full_circle == is_circle and (now.status is :raised or not is_circle)
  })
}

// The revision only goes up when a change ends, so `accept` can't notice an edit in its own change.
pub fn list_is_accepted_as_it_stood(before: State, after: State) -> Bool {
  not is_handover(before, after) or all_changes(before, after, (old_row, new_row) => {
    (some(was), some(now)) = (old_row, new_row) else return false
    now.details == was.details
      and now.latest.times == was.latest.times
      and not was_decided(was, now)
  })
}

// ## Statuses and decisions

pub fn statuses_are_earned(before: State, after: State, tx: Tx) -> Bool {
  all_edits(before, after, (was, now) => {
    if now.status == was.status { return true }

    may_decide = is_supervisor(tx) and awaits_decision(was, tx.now)
    match now.status {
      :circulating => may_decide and is_sent_around(now.latest)
      :taken_off => may_decide and now.latest.ruling?.outcome == :taken_off
      :raised => was_passed(was, now) and now.latest.came_full_circle
      :finished => was.latest.mark == :finished and is_handover(before, after)
    }
  })
}

pub fn rulings_are_own(before: State, after: State, tx: Tx) -> Bool {
  all_edits(before, after, (was, now) => {
    if was_passed(was, now) { return now.latest.ruling is none }

    now.latest.ruling == was.latest.ruling
      or (awaits_decision(was, tx.now)
        and is_supervisor(tx)
        and now.latest.ruling?.supervisor_id == tx.user_id)
  })
}

// A ruling that's saved takes effect, and a status that needs a ruling gets a new one.
pub fn rulings_are_carried_out(before: State, after: State, tx: Tx) -> Bool {
  all_edits(before, after, (was, now) => {
    if not was_decided(was, now) { return true }

    ruling = now.latest.ruling else return false
    is_carried_out = match ruling.outcome {
      :taken_off => now.status is :taken_off
      :sent_around => now.status is :circulating
    }

    is_carried_out
      and ruling.supervisor_id == tx.user_id
      and ruling.supervisor_name == called(before, tx.user_id)
      and ruling.made == tx.now
  })
}

pub fn finished_goes_no_further(before: State, after: State) -> Bool {
  all_edits(before, after, (was, now) => {
    is_finished = was.latest.mark == :finished or now.latest.mark == :finished
    goes_around = was_decided(was, now) and now.status is :circulating
    not is_finished or not (was_passed(was, now) or goes_around)
  })
}

// ## Times

pub fn times_are_sensible(before: State, after: State, tx: Tx) -> Bool {
  all_changes(before, after, (old_row, new_row) => {
    now = new_row else return true
    was = old_row?.latest.times else Times {}
    now.latest.times == was or may_replace(was, now.latest.times, tx.now)
  })
}

// Times only change by their author's edit before the first handover, or with a true record. No
// other record is ever added, and none is changed or removed.
pub fn time_changes_are_recorded(before: State, after: State, tx: Tx) -> Bool {
  all_changes(before, after, (old_row, new_row) => {
    now = new_row else return true
    was = old_row else return now.time_changes.is_empty()
    if now.latest.times == was.latest.times or now.earlier.is_empty() {
      return now.time_changes == was.time_changes
    }

    record = now.time_changes.last() else return false
    now.time_changes == was.time_changes + [record]
      and record.shift_number == now.latest.shift.number
      and record.changer_id == tx.user_id
      and record.changer_name == called(before, tx.user_id)
      and record.made == tx.now
      and record.from == was.latest.times
      and record.to == now.latest.times
  })
}

pub fn time_changes_are_allowed(before: State, after: State, tx: Tx) -> Bool {
  has_desk = before.desk?.shift.worker_id == tx.user_id
  all_edits(before, after, (was, now) => {
    if now.latest.times == was.latest.times { return true }
    if now.earlier.is_empty() { return has_desk }

    (is_supervisor(tx) or (has_desk and not is_raised_or_due(was, tx.now)))
      and changes_in_shift(was) < 10
  })
}

pub fn time_changes_stand_alone(before: State, after: State) -> Bool {
  all_edits(before, after, (was, now) => {
    now.latest.times == was.latest.times
      or (now.status == was.status and now.latest == Stop { ..was.latest, times: now.latest.times })
  })
}

// ## The whole list

// A list that an earlier release let grow longer can still be marked and handed over.
pub fn list_is_bounded(before: State, after: State) -> Bool {
  after.list_size() <= max(before.list_size(), max_loose_ends)
}

pub fn nothing_is_left_behind(before: State, after: State) -> Bool {
  was = before.desk else return true
  not is_handover(before, after)
    or after.loose_ends.count_by(it => it.held_by, was.shift.number) == 0
}

// Every open loose end is with the shift that has the desk.
//
// `State.rules` has this proved of every change. The four mutations that edit a loose end in place
// also claim it, which promises nothing more. It's a step in that proof, which the prover didn't
// find by itself.
pub spec fn nothing_is_dropped(db: State) -> Bool {
  every number: Int {
    if inside(db.loose_ends.row(number)) is some(saved) and saved.is_open() {
      db.desk?.shift == saved.latest.shift
    }
  }
}

// No journey skips a shift or has one twice, which the count of hands rests on.
pub spec fn journeys_are_unbroken(db: State) -> Bool {
  every number: Int {
    if inside(db.loose_ends.row(number)) is some(saved) { saved.is_unbroken() }
  }
}

// `log_is_true` finds the list by an index, as `accept` does. This goes by the rows themselves.
pub spec fn log_misses_nothing(before: State, after: State) -> Bool {
  was = before.desk else return true
  if not is_handover(before, after) { return true }

  entry = after.handovers.row(was.shift.number) else return false
  every number: Int { entry.loose_ends.has(number) == is_open(before, number) }
}
