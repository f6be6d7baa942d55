import test_tabs { css }
import server/scenarios { TestClient, wait }
import ./busy_hotel { busy_hotel }
import ./main { play }
import ./scenes { mark, on_desk, write }

with scenarios, test_tabs

fn numbers(reader: TestClient, query: Query) -> List<Int> {
  reader.send(Server.archive.search(query)).rows.map(row => row.number)
}

test "loose ends are found by their words, notes, status and topic, in the order asked for" {
  play(() => {
    mei = busy_hotel().mei
    expect numbers(mei, Query {}) == [6, 5, 4, 3, 2, 1]
    expect numbers(mei, Query { search: "OKAFOR 412" }) == [1]
    expect numbers(mei, Query { search: "okafor 207" }) == []
    expect numbers(mei, Query { search: "extension" }) == [2]
    expect numbers(mei, Query { filter: "status:finished,status:raised" }) == [3, 1]
    expect numbers(mei, Query { filter: "topic:lost_property" }) == [4]
    expect numbers(mei, Query { sort: "hands" }) == [6, 3, 5, 4, 1, 2]
    expect numbers(mei, Query { sort: "title" }) == [3, 6, 5, 4, 1, 2]
    expect numbers(mei, Query { page: 2, page_size: 4 }) == [2, 1]
  })
}

test "a worker finds a finished loose end by a booking's reference" {
  play(() => {
    tab = busy_hotel().mei.open_tab("/loose-ends")
    tab.type(css("input[type=search]"), "88213")
    wait(2s)
    taxi = "Book a 5:30 airport taxi for Ms. Lindqvist"
    expect tab.texts(css("tbody td"))
      == [taxi, "318", "Guest request", "Amara", "Mar 1, 2027, 9:00 AM", "2", "Finished"]
    tab.click(taxi)
    expect tab.address() == "/loose-ends/3"
  })
}

test "a search can have a whole note and every filter, but can't be twice that long" {
  play(() => {
    (ann, note) = (on_desk("Ann"), "Ключ ".repeat(200))
    for title in ["Safe", "Taxi"] { write(ann, title) }
    mark(ann, 1, :worked_on, note)
    choices = Status.all.map(it => "status:{it.name}") + Topic.all.map(it => "topic:{it.name}")
    query = Query { search: note, filter: choices.join(","), sort: "-written" }
    expect numbers(ann, query) == [1]
    expect numbers(ann, Query { ..query, search: note + note }) fails e
      and e.message == "That search is too long."
  })
}
