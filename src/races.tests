// Two people act at once, each from a screen that shows the same list.
import server/scenarios
import ./desk_model { Deed, Model, Person, Plan }
import ./main { play }
import ./model { Hotel, expect_same_board, expect_same_record }
import ./scenes { board_of }
import ./upsets { race }

with scenarios

data Move { person: Person, deed: Deed }

// Expects the answers, the board and the record to be as if one had gone after the other. Returns
// whether each was allowed.
fn race_moves(first: Move, second: Move) -> List<Bool> {
  (hotel, moves) = (Hotel(), [first, second])
  answers = race(at => hotel.send(moves[at].person, moves[at].deed, hotel.board))

  // A change of name and an acceptance get the same answers in either order, so the log tells
  // which.
  board = board_of(hotel.team[0])
  fitting = [[0, 1], [1, 0]]
    .filter_map(order => in_turn(hotel.model, moves, order, answers))
    .filter(desk => desk.log.last()?.from.name == board.last_handover?.from)
  expect not fitting.is_empty() and fitting.all(desk => desk == fitting[0])
  expect_same_board(board, fitting[0], :ann)
  expect_same_record(hotel.team[0], fitting[0])
  answers
}

// The desk after the moves in this order, or none if that wouldn't give these answers.
fn in_turn(start: Model, moves: [Move], order: [Int], answers: [Bool]) -> Model? {
  var desk = copy start
  for at in order {
    if desk.attempt(moves[at].person, moves[at].deed, start) != answers[at] { return none }
  }

  desk
}

fn expect_one_winner(first: Move, second: Move) {
  play(() => {
    expect race_moves(first, second).count(is_allowed => is_allowed) == 1
  })
}

const bo_accepts = Move { person: :bo, deed: :accept }

test "of an acceptance and a last-moment change to a loose end, just one goes through" {
  set_time_limit(5m)
  deed: Deed = each(:mark(2, :worked_on, :taxi), :write, :reword(3, :taxi), :delete(3))
  expect_one_winner(bo_accepts, Move { person: :ann, deed })
}

test "of an acceptance and a withdrawal or a new message, just one goes through" {
  set_time_limit(5m)
  expect_one_winner(bo_accepts, Move { person: :ann, deed: each(:withdraw, :offer(:taxi)) })
}

test "of an acceptance and anything that a supervisor does, just one goes through" {
  set_time_limit(5m)
  deed: Deed =
    each(:decide(1, :taken_off, :safe), :decide(1, :sent_around, :safe), :step_in, :accept)
  expect_one_winner(bo_accepts, Move { person: :sue, deed })
}

test "a loose end that's being finished is either finished or taken off" {
  set_time_limit(5m)
  finishing = Move { person: :ann, deed: :mark(1, :finished, :safe) }
  expect_one_winner(finishing, Move { person: :sue, deed: :decide(1, :taken_off, :safe) })
}

test "instructions that cross with a mark don't wipe it out" {
  set_time_limit(5m)
  working = Move { person: :ann, deed: :mark(1, :worked_on, :safe) }
  play(() => {
    expect race_moves(working, Move { person: :sue, deed: :decide(1, :sent_around, :safe) })[0]
  })
}

const postponing: Deed = :retime(2, Plan { not_before: :in_three_hours })

test "the desk's change of times goes through, or else an acceptance or a supervisor's change does" {
  set_time_limit(5m)
  hurrying = Move { person: :sue, deed: :retime(2, Plan { due_by: :next_hour }) }
  expect_one_winner(each(bo_accepts, hurrying), Move { person: :ann, deed: postponing })
}

test "a supervisor's change of times stops an acceptance, or else falls in the new shift" {
  set_time_limit(5m)
  play(() => {
    expect race_moves(Move { person: :sue, deed: postponing }, bo_accepts)[0]
  })
}

test "an acceptance and a change of name both go through" {
  set_time_limit(5m)
  renaming = Move { person: each(:ann, :sue), deed: :rename(:ann, :bo) }
  play(() => { expect race_moves(renaming, bo_accepts) == [true, true] })
}
