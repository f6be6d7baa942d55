// The desk as it is now, which is what most screens show.
import server/backend { User }
import ./access
import ./account
import ./cards { Card, ShownShift }
import ./state { State }

pub type ShownStage = working | offered | stepped_in(supervisor: Text)

pub data Board {
  revision: Int,
  shift: ShownShift,
  stage: ShownStage,
  message: Text,
  cards: List<Card>,
  may_accept: Bool,
  may_step_in: Bool,
}

// There's no board until someone has opened the desk.
export query current(user: User, db: State) -> Board? {
  desk = try db.desk
  Board {
    revision: db.revision,
    shift: cards.shown_shift(db, user, desk.shift),
    stage: match desk.stage {
      :working => :working
      :offered => :offered
      :stepped_in(id) => :stepped_in(account.name_of(db, id))
    },
    message: desk.message,
    cards: access.numbers_on(db, desk).map(number => cards.card(db, user, number)),
    may_accept: access.accept_refusal(db, desk, user) is none,
    may_step_in: access.step_in_refusal(desk, user) is none,
  }
}
