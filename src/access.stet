// Who may see and do what. Queries and mutations get their rows from these functions, and don't
// test the user themselves. Everyone with an account is on the team, so having a `User` is what it
// takes to read.
import server/backend { User }
import server/private_rows { Private }
import ./loose_end { LooseEnd }
import ./state { State }

pub fn opened(_user: User, stored: Private<LooseEnd>) -> LooseEnd {
  stored.read(private_rows.read_as(stored.owner)) else panic("a row's owner can read it")
}

// The loose ends that are on the desk, with their numbers, oldest first.
pub fn open_loose_ends(db: State, user: User) -> List<(Int, LooseEnd)> {
  db.loose_ends.all().map(row => (row.key(), opened(user, row.value())))
}
