// The desk as it is now, which is what most screens show.
import server/backend { User }
import ./access
import ./account
import ./loose_end { Details }
import ./state { State }

pub data Card { key number: Int, details: Details, author: Text }
pub data Board { cards: List<Card> }

export query current(user: User, db: State) -> Board {
  cards = access.open_loose_ends(db, user).map(((number, saved)) => {
    Card { number, details: saved.details, author: account.name_of(db, saved.author_id) }
  })

  Board { cards }
}
