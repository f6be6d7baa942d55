// How things are named on the screens.
import locale
import time
import ../../src/cards { ShownStop, ShownTimeChange }
import ../../src/desk { ShiftNames }
import ../../src/loose_end { Mark, Status, Topic }
import ../../src/shift_log { PastShift }
import ../../src/times { Times }

pub table topic_name(topic: Topic) -> Str {
  :guest         => "Guest request"
  :maintenance   => "Maintenance"
  :housekeeping  => "Housekeeping"
  :billing       => "Billing"
  :lost_property => "Lost property"
  :other         => "Other"
}

pub table mark_name(mark: Mark?) -> Str {
  some(:finished)  => "Finished"
  some(:worked_on) => "Worked on"
  some(:untouched) => "Untouched"
  none             => "Not marked"
}

pub table status_name(status: Status) -> Str {
  :circulating => "On the desk"
  :raised      => "Full circle"
  :finished    => "Finished"
  :taken_off   => "Taken off"
}

// Names a shift by when it started on the reader's clock, as in "Monday evening". One that starts
// just after midnight belongs to the night before.
pub fn shift_name(started: Moment) -> Text {
  // This counts back on the clock's face, since the clocks may have changed in those four hours.
  from_dawn = started + (locale.utc_offset(started) else 0s) - 4h
  part = match from_dawn.ms().floor_div(1h.ms()).floor_mod(24) {
    0..=7 => "morning"
    8..=15 => "evening"
    else => "night"
  }

  "{locale.date(time.date(from_dawn), :weekday)} {part}"
}

pub fn when(moment: Moment) -> Text { locale.date_time(moment, :month_and_day) }

// A Not before or a Due by. It has its year, since it may be a whole one away.
fn full_time(moment: Moment) -> Text {
  "{locale.moment_date(moment, :weekday)}, {locale.date_time(moment)}"
}

pub fn times(shown: Times) -> Text {
  var parts = List<Text>()
  if shown.not_before is some(start) { parts.push("Not before {full_time(start)}") }
  if shown.due_by is some(due) { parts.push("Due by {full_time(due)}") }
  parts.join(" · ")
}

// As in "Due by went from Monday, Mar 8, 2027, 6:00 PM to none."
pub fn time_change(change: ShownTimeChange) -> Text {
  (from, to) = (change.from, change.to)
  [moved("Not before", from.not_before, to.not_before), moved("Due by", from.due_by, to.due_by)]
    .filter_map(sentence => sentence)
    .join(" ")
}

fn moved(name: Str, from: Moment?, to: Moment?) -> Text? {
  if from == to { return none }
  "{name} went from {time_or_none(from)} to {time_or_none(to)}."
}

fn time_or_none(moment: Moment?) -> Text { moment.map(full_time) else "none" }

// Someone in the record, as in "Bo (now Cy)".
pub fn then_and_now(recorded: Str, present: Str) -> Text {
  if recorded == present { Text(recorded) } else { "{recorded} (now {present})" }
}

// Everyone in a past shift, each named in that way.
pub fn people_of(past: PastShift) -> ShiftNames {
  (recorded, present) = (past.summary, past.names_now)
  ShiftNames {
    worker: then_and_now(recorded.worker, present.worker),
    accepted_by: then_and_now(recorded.accepted_by, present.accepted_by),
    stepped_in: recorded.stepped_in.map(name => {
      then_and_now(name, present.stepped_in else panic("the server sends both names or neither"))
    }),
  }
}

// What fits under a bead.
pub fn short_name(name: Str) -> Text {
  first = name.trim().cut(' ').0
  if first.char_count() <= 8 { Text(first) } else { "{first.first_chars(6)}…" }
}

// A drawing in words, as in "Ann: worked on. Bo: untouched."
pub fn journey(stops: [ShownStop]) -> Text {
  stops
    .map(stop => {
      circle = if stop.came_full_circle { "full circle, " } else { "" }
      excuse = if stop.is_excused { "excused, " } else { "" }
      "{stop.shift.worker}: {circle}{excuse}{mark_name(stop.mark).lower_ascii()}."
    })
    .join(" ")
}
