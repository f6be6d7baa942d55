// Finding any loose end, on the desk or off it.
import calls
import fields
import text_search
import extra/data_table { Query, ServerPage }
import server/backend { User }
import ./access
import ./account { name_of }
import ./loose_end { LooseEnd, Status, Topic }
import ./state { State }

pub data Found {
  number: Int,
  title: Text,
  room: Text,
  topic: Topic,
  author: Text,
  written: Moment,
  hands: Int,
  status: Status,
}

pub Found is fields.Fields

// The time that a Query takes to split a field grows with the square of its length. This leaves
// room for a whole note and every filter.
const max_query_chars = 2_000

export query search(user: User, db: State, query: Query) -> ServerPage<Found> {
  if "{query.search}{query.filter}{query.sort}".char_count() > max_query_chars {
    fail calls.invalid("That search is too long.")
  }

  words = query.search_words()
  (statuses, topics) = (query.filter_values("status"), query.filter_values("topic"))
  var found = List<Found>()
  for number in db.loose_ends.all().keys() {
    saved = access.loose_end(db, user, number)
    if passes(statuses, saved.status.name)
        and passes(topics, saved.details.topic.name)
        and has_words(db, number, saved, words) {
      found.push(summary(db, number, saved))
    }
  }

  order = query.order("-written")
  match order.field {
    "title" => found.sort_by(row => text_search.fold(row.title))
    "author" => found.sort_by(row => text_search.fold(row.author))
    "hands" => found.sort_by(row => row.hands)
    else => {}  // They're already in the order in which they were written.
  }

  if order.is_descending { found.reverse() }
  query.page_of(found)
}

fn passes(wanted: [Text], value: Str) -> Bool { wanted.is_empty() or wanted.has(value) }

// This looks in the notes and reasons too, which is where a booking's reference would be. The room
// is worded as it is on the card.
fn has_words(db: State, number: Int, saved: LooseEnd, words: [Text]) -> Bool {
  if words.is_empty() { return true }

  details = saved.details
  var text = "#{number} {details.title} {details.background} {name_of(db, saved.author_id)}"
  if not details.room.is_blank() { text.add(" Room {details.room}") }
  for stop in saved.stops() { text.add(" {stop.note} {stop.ruling?.note else ""}") }
  for change in saved.time_changes { text.add(" {change.reason}") }

  folded = text_search.fold(text)
  words.all(word => folded.contains(word))
}

fn summary(db: State, number: Int, saved: LooseEnd) -> Found {
  Found {
    number,
    title: saved.details.title,
    room: saved.details.room,
    topic: saved.details.topic,
    author: name_of(db, saved.author_id),
    written: saved.written,
    hands: saved.hands(),
    status: saved.status,
  }
}
