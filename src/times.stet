// When a loose end can be started, and when it has to be done.
import calls

pub data Times { not_before: Moment? = none, due_by: Moment? = none }

pub fn Times.starts_after(self, time: Moment) -> Bool {
  @not_before is some(start) and start > time
}

pub fn Times.is_due(self, now: Moment) -> Bool { @due_by is some(due) and due <= now }

// A form shows the message that follows the `where`.
pub type ChangeReason = Text
  where not it.is_blank() and it.char_count() <= 200, "Give a reason, in up to 200 characters."

// The record of a change to the times of a loose end that had been handed on.
pub data TimeChange {
  shift_number: Int,
  changer_id: Text,
  changer_name: Text? = none,  // as it was then, unless an earlier release saved this
  made: Moment,
  from: Times,
  to: Times,
  reason: ChangeReason,
}

pub const max_changes_per_shift = 10

const max_days_ahead = 366

// Refuses times that can't take the place of `was`. One that's kept may have passed. `part` is what
// the form calls the two together, so that a message appears at its field.
pub fn Times.check_replacing(self, was: Times, now: Moment, part: Str = "") {
  if @not_before != was.not_before { check_new(@not_before, now, "{part}not_before") }
  if @due_by != was.due_by { check_new(@due_by, now, "{part}due_by") }
  if @not_before is some(start) and @due_by is some(due) and start >= due {
    fail calls.invalid("Not before has to be earlier than Due by.", field: "{part}not_before")
  }
}

fn check_new(typed: Moment?, now: Moment, field: Str) {
  time = typed else return
  if time <= now {
    fail calls.invalid("Choose a time in the future.", field: field)
  }

  if time - now > max_days_ahead * 24h {
    fail calls.invalid("Choose a time within {max_days_ahead} days.", field: field)
  }

  if time.round_down(1m) != time {
    fail calls.invalid("Give the time to the minute.", field: field)
  }
}
