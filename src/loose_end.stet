// A loose end: something that one shift leaves for the next. Its journey has a stop for each shift
// that has held it.
import ./circle
import ./desk { Shift }
import ./times { TimeChange, Times }

// A form shows the message that follows each `where`.
pub type Title = Text
  where not it.is_blank() and it.char_count() <= 120,
    "Say what's left to do, in up to 120 characters."

pub type Room = Text where it.char_count() <= 20, "Keep the room to 20 characters."
pub type Note = Text where it.char_count() <= 1_000, "Keep it to 1,000 characters."

pub type Reason = Text
  where not it.is_blank() and it.char_count() <= 1_000, "Write a note of up to 1,000 characters."

pub type Topic = guest | maintenance | housekeeping | billing | lost_property | other

// What the author wrote.
pub data Details {
  title: Title,
  room: Room = "",
  topic: Topic = :guest,
  background: Note = "",
  is_urgent: Bool = false,
}

pub type Mark = finished | worked_on | untouched

pub type Outcome = sent_around | taken_off

// What a supervisor decided. If they sent it around, `note` is their instructions.
pub data Ruling {
  supervisor_id: Text,
  supervisor_name: Text? = none,  // as it was then, unless an earlier release saved this
  made: Moment,
  outcome: Outcome,
  note: Reason,
}

// One shift's time with a loose end. It only ends with no mark if a supervisor has stepped in, or
// has taken the loose end off the desk. `times` are the loose end's, as this shift leaves them.
pub data Stop {
  shift: Shift,
  mark: Mark? = none,
  note: Note = "",
  came_full_circle: Bool = false,
  ruling: Ruling? = none,
  times: Times = Times {},
}

pub fn Stop.was_sent_around(self) -> Bool { @ruling?.outcome == :sent_around }

pub fn Stop.is_late(self, now: Moment) -> Bool { @times.is_due(now) and @mark != :finished }

// A shift that began before it could be started isn't to blame for leaving it.
pub fn Stop.is_excused(self) -> Bool {
  // The rules and the code both call this, so only this claim would notice a mistake in it.
  claim result == (@times.not_before is some(start) and @shift.started < start)

  @times.starts_after(@shift.started)
}

fn Stop.is_idle(self) -> Bool {
  @mark is none | some(:untouched) and not @was_sent_around() and not @is_excused()
}

// A loose end is raised when it comes full circle. It's still on the desk, and is still passed on.
pub type Status = circulating | raised | finished | taken_off

pub data LooseEnd {
  details: Details,
  author_id: Text,
  written: Moment,
  earlier: List<Stop> = [],  // the shifts that have handed it on, in order
  latest: Stop,              // the shift that holds it, or in which it left the desk
  status: Status = :circulating,
  time_changes: List<TimeChange> = [],  // oldest first
}

pub fn LooseEnd.is_open(self) -> Bool {
  // The rules and the code both call this, so only this claim would notice a mistake in it.
  claim result == (@status != :finished and @status != :taken_off)

  @status is :circulating | :raised
}

pub fn LooseEnd.stops(self) -> List<Stop> { @earlier + [@latest] }

pub fn LooseEnd.hands(self) -> Int { @earlier.size + 1 }

pub fn LooseEnd.is_late(self, now: Moment) -> Bool { @is_open() and @latest.is_late(now) }

pub fn LooseEnd.changes_this_shift(self) -> Int {
  @time_changes.count(change => change.shift_number == @latest.shift.number)
}

// The latest decision to send it around, however long ago that was.
pub fn LooseEnd.instructions(self) -> Ruling? {
  if @latest.was_sent_around() { return @latest.ruling }

  @earlier.last_where(stop => stop.was_sent_around())?.ruling
}

// Once it's a supervisor's business, they have to be able to see how it ended.
pub fn LooseEnd.needs_note_to_finish(self, now: Moment) -> Bool {
  @status is :raised or @latest.times.is_due(now) or @instructions() is not none
}

// A day's worth of shifts, before the present one.
const drifting_after = 3

// This doesn't wait for its author, who may have left.
pub fn LooseEnd.is_drifting(self) -> Bool {
  @status is :circulating
    and @latest.is_idle()
    and @earlier.size >= drifting_after
    and @earlier[@earlier.size - drifting_after..].all(stop => stop.is_idle())
}

// Nothing that was written, worked on, given instructions or excused within a day is called
// neglected. This goes by the shifts' own numbers, and not by their places in the journey.
pub proof fn recent_effort_is_respected(saved: LooseEnd) {
  require saved.is_unbroken() and saved.is_drifting()

  spec day_began = saved.latest.shift.number - 3
  claim saved.first_shift().number <= day_began
  claim every stop in saved.stops() {
    if stop.mark == :worked_on or stop.ruling?.outcome == :sent_around or stop.is_excused() {
      stop.shift.number < day_began
    }
  }
}

pub spec fn LooseEnd.first_shift(self) -> Shift {
  if @earlier.is_empty() { @latest.shift } else { @earlier[0].shift }
}

// The journey begins with its author, and has one stop for each shift since.
pub spec fn LooseEnd.is_unbroken(self) -> Bool {
  opaque

  first = @first_shift()
  first.worker_id == @author_id
    and @latest.shift.number == first.number + @earlier.size
    and every at in 0..@earlier.size { @earlier[at].shift.number == first.number + at }
}

// Nothing that's said or decided during a shift can break a journey.
pub proof fn journey_is_kept(was: LooseEnd, now: LooseEnd) {
  require now.author_id == was.author_id and now.latest.shift == was.latest.shift
  require identical(now.earlier, was.earlier)
  claim now.is_unbroken() == was.is_unbroken()
}

pub spec fn LooseEnd.may_go_on_to(self, next: Shift) -> Bool {
  @is_unbroken() and next.number == @latest.shift.number + 1
}

pub fn LooseEnd.comes_full_circle_to(self, worker_id: Str) -> Bool {
  // Nobody may have had the time to act on instructions from this very shift.
  if @latest.was_sent_around() { return false }

  worker_id == @author_id and circle.is_idle_lap(@stops(), @author_id)
}

// What becomes of a loose end when the shift that holds it hands over to `next`.
pub fn LooseEnd.handed_to(self, next: Shift) -> LooseEnd {
  claim result.follows(self, next)
  claim if @may_go_on_to(next) { result.is_unbroken() }

  if @latest.mark == :finished { return LooseEnd { ..self, status: :finished } }

  came_full_circle = @comes_full_circle_to(next.worker_id)
  status: Status = if came_full_circle { :raised } else { @status }
  latest = Stop { shift: next, came_full_circle, times: @latest.times }
  LooseEnd { ..self, earlier: @stops(), latest, status }
}

// A supervisor who has just sent a loose end around doesn't find it raised again by the next
// handover, whoever accepts it and whatever its journey has been.
pub proof fn instructions_get_a_chance(sent: LooseEnd, next: Shift) {
  require sent.status is :circulating and sent.latest.ruling?.outcome == :sent_around
  claim sent.handed_to(next).status is not :raised
}

// Nobody is blamed for leaving what can't be started yet, whatever its journey has been.
pub proof fn waiting_is_not_neglect(waiting: LooseEnd, next: Shift) {
  require waiting.status is :circulating and waiting.latest.shift.started <= next.started
  require waiting.latest.times.not_before is some(start) and next.started < start
  claim not waiting.is_drifting() and waiting.handed_to(next).status is not :raised
}

// Whether this is what a handover to `next` should make of `was`.
pub spec fn LooseEnd.follows(self, was: LooseEnd, next: Shift) -> Bool {
  if was.latest.mark == :finished { return self == LooseEnd { ..was, status: :finished } }

  came_full_circle = next.worker_id == was.author_id
    and circle.nothing_done_since(@earlier, was.author_id)
    and was.latest.ruling?.outcome != :sent_around
  status: Status = if came_full_circle { :raised } else { was.status }
  @earlier == was.earlier + [was.latest]
    and self == LooseEnd {
      ..was,
      earlier: @earlier,
      latest: Stop { shift: next, came_full_circle, times: was.latest.times },
      status,
    }
}
