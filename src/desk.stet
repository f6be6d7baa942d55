// The front desk, and who is responsible for it.
import ./loose_end { Note }

// One worker's time on the desk. Shifts are numbered from 1.
pub data Shift { number: Int, worker_id: Text, started: Moment }

// Whether the list is on offer. A supervisor steps in to offer it for a worker who has left.
pub type Stage = working | offered | stepped_in(supervisor_id: Text)

// `message` is what the worker has to say to the next one, apart from the loose ends.
pub data Desk { shift: Shift, stage: Stage = :working, message: Note = "" }

// A desk as it was handed over, the numbers of its loose ends, and the shift that accepted it.
pub data Handover { from: Desk, loose_ends: List<Int>, to: Shift }

// The most loose ends that the desk holds. It's far more than a shift could mark by hand, and keeps
// one worker from writing a list that's too large for anyone to read or accept.
pub const max_loose_ends = 1_000
