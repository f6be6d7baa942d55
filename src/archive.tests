// The search on Loose ends, with its filters and its order.
import test_tabs { css, role }
import server/scenarios { TestClient, wait }
import ./busy_hotel { busy_hotel }
import ./loose_end { Details, Outcome }
import ./main { play }
import ./scenes { card_of, decision, hand_over, mark, on_desk, retime, shift_now, take_name, write }
import ./times { Times }
import ./week { Week, at }
import ./writing

with scenarios, test_tabs

fn numbers(reader: TestClient, query: Query) -> List<Int> {
  reader.send(Server.archive.search(query)).rows.map(row => row.number)
}

test "loose ends are found by their words, notes, status and topic, in the order asked for" {
  play(() => {
    mei = busy_hotel().mei
    expect numbers(mei, Query {}) == [6, 5, 4, 3, 2, 1]
    expect numbers(mei, Query { search: "OKAFOR 412" }) == [1]
    expect numbers(mei, Query { search: "okafor 207" }) == []
    expect numbers(mei, Query { search: "extension" }) == [2]
    expect numbers(mei, Query { filter: "status:finished,status:raised" }) == [3, 1]
    expect numbers(mei, Query { filter: "topic:lost_property" }) == [4]
    expect numbers(mei, Query { sort: "hands" }) == [6, 3, 5, 4, 1, 2]
    expect numbers(mei, Query { sort: "title" }) == [3, 6, 5, 4, 1, 2]
    expect numbers(mei, Query { page: 2, page_size: 4 }) == [2, 1]
  })
}

test "a worker finds a finished loose end by a booking's reference" {
  play(() => {
    tab = busy_hotel().mei.open_tab("/loose-ends")
    tab.type(css("input[type=search]"), "88213")
    wait(2s)
    taxi = "Book a 5:30 airport taxi for Ms. Lindqvist"
    expect tab.texts(css("tbody td"))
      == [taxi, "318", "Guest request", "Amara", "Mar 1, 2027, 9:00 AM", "2", "Finished"]
    tab.click(taxi)
    expect tab.address() == "/loose-ends/3"
  })
}

test "what's raised has a status of its own, and authors are sorted by their present names" {
  play(() => {
    Week { ann, bo, .. } = Week()
    write(ann, "Safe")
    hand_over(ann, bo)
    write(bo, "Cot")
    hand_over(bo, ann)
    take_name(ann, "Zoe")

    tab = bo.open_tab("/loose-ends")
    tab.click("Filter by Status")
    for (status, title) in [("On the desk", "Cot"), ("Full circle", "Safe")] {
      tab.click(role(:checkbox, name: status))
      expect tab.texts(css(".row-link")) == [title]
      tab.click(role(:checkbox, name: status))
    }

    tab.press("escape")
    tab.click("Author")
    expect tab.attribute(css("th[aria-sort]"), "aria-sort") == "ascending"
    expect tab.texts(css("th[aria-sort], .row-link")) == ["Author", "Cot", "Safe"]
  })
}

test "a search can have a whole note and every filter, but can't be twice that long" {
  play(() => {
    (ann, note) = (on_desk("Ann"), "Ключ ".repeat(200))
    for title in ["Safe", "Taxi"] { write(ann, title) }
    mark(ann, 1, :worked_on, note)
    choices = Status.all.map(it => "status:{it.name}") + Topic.all.map(it => "topic:{it.name}")
    query = Query { search: note, filter: choices.join(","), sort: "-written" }
    expect numbers(ann, query) == [1]
    expect numbers(ann, Query { ..query, search: note + note }) fails e
      and e.message == "That search is too long."
  })
}

test "a loose end is found by its room as the card has it, and by why its times were changed" {
  play(() => {
    Week { ann, bo, .. } = Week()
    write(ann, "Airport taxi")
    _ = ann.send(Server.writing.add(1, Details { title: "Cot", room: "412" }))
    hand_over(ann, bo, "The Lindqvist wedding is tonight")
    retime(bo, 1, Times { due_by: at(:monday, 22) }, reason: "Mr Okafor's flight LH4711 is delayed")
    retime(bo, 1, Times { due_by: at(:monday, 20) }, reason: "Landed early")

    tab = bo.open_tab("/loose-ends")
    searches: List<Text> = [
      "okafor", "LH4711", "taxi landed", "Room 412", "412", "Room 413", "Lindqvist",
    ]
    found = searches.map(search => {
      tab.type(css("input[type=search]"), search)
      wait(2s)
      tab.texts(css(".row-link")).join(", ")
    })

    expect found == ["Airport taxi", "Airport taxi", "Airport taxi", "Cot", "Cot", "", ""]
  })
}

// ## The search beside each loose end's own page, after generated typing in every field

// A field to type in. Each is about loose end 1, but for the message, which also ends the shift.
type Field = note | reason | decision(Outcome) | message

// Each step and each search is a call, so an unbounded list is slow.
type Fields = List<Field> where it.size <= 12

// No other word on a page has this one in it.
fn word(count: Int) -> Text { "Zq{count}x" }

// Loose end 1 has the first three words, and has come full circle. Loose end 2 has no room.
fn begin() -> Week {
  week = Week()
  details = Details { title: word(0), room: word(1), background: word(2) }
  _ = week.ann.send(Server.writing.add(1, details))
  write(week.ann, "Taxi")
  week.go_to(at(:tuesday, 8))
  week
}

test "whatever was typed finds just the loose ends whose own pages show it" (fields: Fields) {
  set_time_limit(5m)
  play(() => {
    week = begin()
    ruth = week.ruth
    for done, field in fields {
      (typed, shift) = (word(3 + done), shift_now(ruth))
      card = card_of(ruth, 1)
      match field {
        :note => mark(week.worker(shift), 1, :untouched, typed)
        :reason if card.may_retime =>
          retime(ruth, 1, Times { due_by: at(:friday, done) }, reason: typed)
        :decision(outcome) if card.may_decide.has(outcome) => {
          ruth.send(decision(ruth, 1, outcome, typed))
          if outcome is :taken_off { break }
        }
        else => hand_over(week.worker(shift), week.worker(shift + 1), typed)
      }
    }

    tab = ruth.open_tab("/loose-ends/2")
    second = tab.screen()
    tab.visit("/loose-ends/1")
    pages = [tab.screen(), second]
    room = tab.texts(css(".facts .badge")).last() else panic("it has a room")
    for search in List.filled_by(3 + fields.size, word) + [room, "Room"] {
      expect numbers(ruth, Query { search, sort: "written" })
        == [1, 2].filter(number => pages[number - 1].contains(search))
    }
  })
}
