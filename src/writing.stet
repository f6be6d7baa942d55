// Writing loose ends down.
import server/backend { Tx, User }
import ./access
import ./loose_end { Details, LooseEnd, Stop }
import ./state { State }

// Returns the new loose end's number.
export mutation add(
  user: User,
  edit db: State,
  edit tx: Tx,
  shift_number: Int,
  details: Details,
) -> Int {
  desk = access.own_desk(db, user, shift_number)
  latest = Stop { shift: desk.shift }
  db.add_loose_end(LooseEnd { details, author_id: user.id, written: tx.now, latest })
}
