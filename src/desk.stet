// The front desk, and who is responsible for it.
import json { Json }
import server/store
import ./loose_end { Note }

// One worker's time on the desk. Shifts are numbered from 1.
pub data Shift { number: Int, worker_id: Text, started: Moment }

// Whether the list is on offer. A supervisor steps in to offer it for a worker who has left.
pub type Stage = working | offered | stepped_in(supervisor_id: Text)

// `message` is what the worker has to say to the next one, apart from the loose ends.
pub data Desk { shift: Shift, stage: Stage = :working, message: Note = "" }

// `stepped_in` is the supervisor who offered the list, if the worker didn't.
pub data ShiftNames { worker: Text, accepted_by: Text, stepped_in: Text? }

// A desk as it was handed over, the numbers of its loose ends, and the shift that accepted it.
// `names` are as they were at that moment, and are none if an earlier release logged it.
pub data Handover { from: Desk, loose_ends: List<Int>, to: Shift, names: ShiftNames? = none }

// Names one version of the list. `count` goes up with each change, but a restore from a backup
// takes it back, so each change also draws a new `id`. That's none until one has been drawn.
pub data Revision { count: Int = 0, id: Text? = none }

pub Revision is Json

pub Revision is store.Row {
  version = 2
  fn upgrade(take old: Int) -> Revision { Revision { count: old } }
}

// The most loose ends that the desk holds. It's far more than a shift could mark by hand, and keeps
// one worker from writing a list that's too large for anyone to read or accept.
pub const max_loose_ends = 1_000
