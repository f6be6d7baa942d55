// Noticing that a loose end has gone around with nothing done.
import ./loose_end { Stop }

// The rule as the spec words it: the author held it, at least one other shift has held it since,
// and each of those marked it untouched and wasn't excused. This judges `is_idle_lap`, so don't
// merge the two.
pub fn nothing_done_since(stops: [Stop], author_id: Str) -> Bool {
  any held in 0..stops.size - 1 {
    stops[held].shift.worker_id == author_id and every later in held + 1..stops.size {
      stops[later].shift.worker_id != author_id
        and stops[later].mark == :untouched
        and not stops[later].is_excused()
    }
  }
}

// Whether a loose end that has made these stops would come full circle if its author took it next.
pub fn is_idle_lap(stops: [Stop], author_id: Str) -> Bool {
  claim result == nothing_done_since(stops, author_id)

  held = stops.find_last_where(stop => stop.shift.worker_id == author_id) else return false
  lap = stops[held + 1..]
  not lap.is_empty() and lap.all(stop => stop.mark == :untouched and not stop.is_excused())
}

// Nobody who worked on a loose end is reported to a supervisor for having done nothing: their work
// counts until the author has held it again.
pub proof fn work_is_never_overlooked(stops: [Stop], author_id: Str, worked: Size) {
  require worked < stops.size and stops[worked].mark == :worked_on
  require every at in worked..stops.size { stops[at].shift.worker_id != author_id }
  claim not is_idle_lap(stops, author_id)
}

// Nor is a lap reported if it has a shift that was excused, however that shift marked it.
pub proof fn excuse_is_never_overlooked(stops: [Stop], author_id: Str, excused: Size) {
  require excused < stops.size and stops[excused].is_excused()
  require every at in excused..stops.size { stops[at].shift.worker_id != author_id }
  claim not is_idle_lap(stops, author_id)
}
