// The desk as it is now, which is what most screens show.
import server/backend { Now, User }
import ./access
import ./account
import ./card_rules
import ./cards { Card, Journey, ShownShift }
import ./desk { Revision }
import ./loose_end { Note }
import ./recorded_names
import ./rules
import ./state { State }
import ./terms

// The id lets a page tell another supervisor's step-in from a change of name.
pub type ShownStage = working | offered | stepped_in(supervisor_id: Text, supervisor: Text)

pub data LastHandover { from: Text, message: Text }

pub data Board {
  revision: Revision,
  shift: ShownShift,
  stage: ShownStage,
  message: Note,
  last_handover: LastHandover?,
  cards: List<Card>,
  unmarked: Int,
  may_accept: Bool,
  may_step_in: Bool,
}

// There's no board until someone has opened the desk. A query that takes `now` is run again every
// two seconds for an open screen, which is how that learns that a loose end is late.
export query current(user: User, db: State, now: Now) -> Board? {
  claim succeeds and (result is none) == (db.desk is none)
  claim if succeeds and result is some(board) { shows_desk(board, db) }
  claim if succeeds and result is some(board) and db.is_valid() {
    shows_list(board.cards, db, user, now)
  }

  desk = try access.current_desk(db, user)
  listed = access.numbers_on(db, desk).map(number => cards.card(db, user, now, number))

  Board {
    revision: db.revision,
    shift: cards.shown_shift(db, user, desk.shift),
    stage: match desk.stage {
      :working => :working
      :offered => :offered
      :stepped_in(id) => :stepped_in(id, account.name_of(db, id))
    },
    message: desk.message,
    last_handover: access.handover(db, user, desk.shift.number - 1).map(last => {
      LastHandover { from: recorded_names.in_log(db, last).worker, message: last.from.message }
    }),
    cards: listed,
    unmarked: listed.count(card => card.marking.mark is none),
    may_accept: access.accept_refusal(db, desk, user) is none,
    may_step_in: access.step_in_refusal(db, desk, user) is none,
  }
}

spec fn shows_desk(board: Board, db: State) -> Bool {
  desk = db.desk else return false
  board.revision == db.revision
    and board.shift.number == desk.shift.number
    and board.shift.worker == account.name_of(db, desk.shift.worker_id)
    and board.message == desk.message
}

// Each open loose end has one card, and no other has any.
spec fn shows_list(listed: [Card], db: State, user: User, now: Moment) -> Bool {
  (every number: Int {
    listed.any(card => card.number == number) == rules.is_open(db, number)
  })
    and (every i in 0..listed.size {
      every j in 0..i { listed[i].number != listed[j].number }
    })
    and (every card in listed { card_rules.is_true(card, db, user, now) })
}

// This also finds one that has left the desk.
export query loose_end(user: User, db: State, now: Now, number: Int) -> Journey {
  cards.journey(db, user, now, number)
}

// The red count: what's raised or late, unless the desk has marked it finished.
export query red_count(user: User, db: State, now: Now) -> Int {
  claim if succeeds and db.desk is some(open) {
    result == access.numbers_on(db, open).count(number => is_red(db, now, number))
  }

  desk = access.current_desk(db, user) else return 0
  access.numbers_on(db, desk).count(number => {
    saved = access.loose_end(db, user, number)
    saved.is_late(now) or (saved.status is :raised and saved.latest.mark != :finished)
  })
}

spec fn is_red(db: State, now: Moment, number: Int) -> Bool {
  saved = rules.inside(db.loose_ends.row(number)) else return false
  saved.latest.mark != :finished and terms.is_raised_or_due(saved, now)
}
