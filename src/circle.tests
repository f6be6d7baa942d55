import ./desk { Shift }
import ./loose_end { Details, LooseEnd, Mark }

// Plays a journey such as "a- b+ c? a". Each word is a worker and their mark: - is untouched, + is
// worked on, and anything else is none. The first worker is the author.
fn after(journey: Str) -> LooseEnd {
  words = journey.words().list()
  shifts = List.filled_by(words.size, i => Shift {
    number: i + 1,
    worker_id: words[i][..1],
    started: Moment.epoch(),
  })

  var item = LooseEnd {
    details: Details { title: "Safe" },
    author_id: shifts[0].worker_id,
    written: Moment.epoch(),
    latest: Stop { shift: shifts[0] },
  }

  for i in 1..words.size {
    item.latest.mark = mark_for(words[i - 1][1..])
    item = item.handed_to(shifts[i])
  }

  item
}

table mark_for(sign: Str) -> Mark? {
  "-"  => :untouched
  "+"  => :worked_on
  else => none
}

test "a loose end comes full circle if every other shift left it untouched" {
  expect after(each("a- b- a", "a- b- c- b- a")).status is :raised
}

test "the author's own mark doesn't matter" {
  expect after(each("a+ b- a", "a? b- a")).status is :raised
}

test "one shift's work, or a missing mark, breaks the circle" {
  expect after(each("a- b+ c- a", "a- b- c+ a", "a- b- c? a")).status is :circulating
}

test "it has to reach its author, by way of someone else" {
  expect after(each("a", "a- b- c- b", "a- a")).status is :circulating
}

test "only the shifts since the author last held it count" {
  expect after("a- b+ a- b- a").status is :raised
}

test "it stays raised as it's passed on, even if someone works on it" {
  item = after("a- b- a- b+ a")
  expect item.status is :raised
  expect item.stops().map(stop => stop.came_full_circle) == [false, false, true, false, false]
}

test "a run of untouched marks ends at any other mark" {
  expect untouched_run(after("a").earlier) == 0
  expect untouched_run(after("a- b- c- d").earlier) == 3
  expect untouched_run(after("a- b+ c- d").earlier) == 1
  expect untouched_run(after("a- b- c? d").earlier) == 0
}
