// Writing loose ends down.
import server/backend { Tx, User }
import server/private_rows { Private }
import ./access
import ./loose_end { Details, LooseEnd }
import ./state { State }

// Returns the new loose end's number.
export mutation add(
  user: User,
  edit db: State,
  edit tx: Tx,
  shift_number: Int,
  details: Details,
) -> Int {
  _ = access.own_desk(db, user, shift_number)
  written = LooseEnd { details, author_id: user.id, written: tx.now }
  db.last_number += 1
  db.loose_ends.insert(db.last_number, Private(state.team, written))
  db.last_number
}
