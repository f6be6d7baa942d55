// The search against the loose ends' own pages, after generated typing in every field.
import test_tabs { css }
import extra/data_table { Query }
import server/scenarios { TestClient }
import ./archive
import ./loose_end { Details, Outcome }
import ./main { play }
import ./scenes { card_of, decision, hand_over, mark, retime, shift_now, write }
import ./times { Times }
import ./week { Week, at }
import ./writing

with scenarios, test_tabs

// A field to type in. Each is about loose end 1, but for the message, which also ends the shift.
type Field = note | reason | decision(Outcome) | message

// Each step and each search is a call, so an unbounded list is slow.
type Fields = List<Field> where it.size <= 12

// No other word on a page has this one in it.
fn word(count: Int) -> Text { "Zq{count}x" }

fn found_by(reader: TestClient, search: Str) -> List<Int> {
  reader.send(Server.archive.search(Query { search, sort: "written" })).rows.map(row => row.number)
}

// Loose end 1 has the first three words, and has come full circle. Loose end 2 has no room.
fn begin() -> Week {
  week = Week()
  details = Details { title: word(0), room: word(1), background: word(2) }
  _ = week.ann.send(Server.writing.add(1, details))
  write(week.ann, "Taxi")
  week.go_to(at(:tuesday, 8))
  week
}

test "whatever was typed finds just the loose ends whose own pages show it" (fields: Fields) {
  set_time_limit(5m)
  play(() => {
    week = begin()
    ruth = week.ruth
    for done, field in fields {
      (typed, shift) = (word(3 + done), shift_now(ruth))
      card = card_of(ruth, 1)
      match field {
        :note => mark(week.worker(shift), 1, :untouched, typed)
        :reason if card.may_retime =>
          retime(ruth, 1, Times { due_by: at(:friday, done) }, reason: typed)
        :decision(outcome) if card.may_decide.has(outcome) => {
          ruth.send(decision(ruth, 1, outcome, typed))
          if outcome is :taken_off { break }
        }
        else => hand_over(week.worker(shift), week.worker(shift + 1), typed)
      }
    }

    tab = ruth.open_tab("/loose-ends/2")
    second = tab.screen()
    tab.visit("/loose-ends/1")
    pages = [tab.screen(), second]
    room = tab.texts(css(".facts .badge")).last() else panic("it has a room")
    for search in List.filled_by(3 + fields.size, word) + [room, "Room"] {
      expect found_by(ruth, search) == [1, 2].filter(number => pages[number - 1].contains(search))
    }
  })
}
