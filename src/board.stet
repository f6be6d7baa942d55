// The desk as it is now, which is what most screens show.
import server/backend { User }
import ./access
import ./account
import ./cards { Card, ShownShift }
import ./loose_end { Note }
import ./state { State }

pub type ShownStage = working | offered | stepped_in(supervisor: Text)

pub data LastHandover { from: Text, message: Text }

pub data Board {
  revision: Int,
  shift: ShownShift,
  stage: ShownStage,
  message: Note,
  last_handover: LastHandover?,
  cards: List<Card>,
  unmarked: Int,
  may_accept: Bool,
  may_step_in: Bool,
}

// There's no board until someone has opened the desk.
export query current(user: User, db: State) -> Board? {
  desk = try access.current_desk(db, user)
  listed = access.numbers_on(db, desk).map(number => cards.card(db, user, number))
  Board {
    revision: db.revision,
    shift: cards.shown_shift(db, user, desk.shift),
    stage: match desk.stage {
      :working => :working
      :offered => :offered
      :stepped_in(id) => :stepped_in(account.name_of(db, id))
    },
    message: desk.message,
    last_handover: access.handover(db, user, desk.shift.number - 1).map(last => {
      LastHandover {
        from: account.name_of(db, last.from.shift.worker_id),
        message: last.from.message,
      }
    }),
    cards: listed,
    unmarked: listed.count(card => card.marking.mark is none),
    may_accept: access.accept_refusal(db, desk, user) is none,
    may_step_in: access.step_in_refusal(desk, user) is none,
  }
}

// This also finds one that has left the desk.
export query loose_end(user: User, db: State, number: Int) -> Card { cards.card(db, user, number) }

export query raised_count(user: User, db: State) -> Int {
  desk = access.current_desk(db, user) else return 0
  access.numbers_on(db, desk).count(number => access.loose_end(db, user, number).status is :raised)
}
