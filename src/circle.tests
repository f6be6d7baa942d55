import ./desk { Shift }
import ./loose_end { Details, LooseEnd, Mark, Status }

// Plays a journey such as "a- b+ c? a". Each word is a worker and their mark: - is untouched, + is
// worked on, * is untouched but excused, and anything else is none. The first worker is the author.
fn after(journey: Str) -> LooseEnd {
  words = journey.words().list()
  shifts = List.filled_by(words.size, i => Shift {
    number: i + 1,
    worker_id: words[i][..1],
    started: Moment.epoch(),
  })

  var item = LooseEnd {
    details: Details { title: "Safe" },
    author_id: shifts[0].worker_id,
    written: Moment.epoch(),
    latest: Stop { shift: shifts[0] },
  }

  for i in 1..words.size {
    item.latest.mark = mark_for(words[i - 1][1..])

    // Each shift starts at the epoch, and a Not before at that very moment isn't an excuse.
    item.latest.times.not_before = Moment.epoch()
      + if words[i - 1].ends_with("*") { 1m } else { 0m }
    item = item.handed_to(shifts[i])
    item.latest.times.not_before = none
  }

  item
}

table mark_for(sign: Str) -> Mark? {
  "-" or "*" => :untouched
  "+"        => :worked_on
  else       => none
}

test "a loose end comes full circle if every other shift left it untouched" {
  expect after(each("a- b- a", "a- b- c- b- a")).status is :raised
}

test "the author's own mark doesn't matter" {
  expect after(each("a+ b- a", "a? b- a")).status is :raised
}

test "one shift's work, or a missing mark, breaks the circle" {
  expect after(each("a- b+ c- a", "a- b- c+ a", "a- b- c? a")).status is :circulating
}

test "it has to reach its author, by way of someone else" {
  expect after(each("a", "a- b- c- b", "a- a")).status is :circulating
}

test "only the shifts since the author last held it count" {
  expect after("a- b+ a- b- a").status is :raised
}

test "it stays raised as it's passed on, even if someone works on it" {
  item = after("a- b- a- b+ a")
  expect item.status is :raised
  expect item.stops().map(stop => stop.came_full_circle) == [false, false, true, false, false]
}

test "it's drifting once four shifts in a row have left it untouched or not marked" {
  expect after(each("a- b- c- b", "a? b? c? b", "a- b? c- a", "a+ b- c- b- c")).is_drifting()
  expect not after(each("a", "a- b- c", "a+ b- c- b", "a- b+ c- b", "a- b- c+ b")).is_drifting()
}

test "it isn't drifting while it's raised, once this shift has done something, or off the desk" {
  expect not after("a- b- a- b- c- b").is_drifting()

  var item = after("a- b- c- b")
  item.latest.mark = each(Mark.untouched, Mark.worked_on, Mark.finished)
  item.status = each(Status.circulating, Status.taken_off, Status.finished)
  expect item.is_drifting() == (item.latest.mark == :untouched and item.status is :circulating)
}

test "an excused shift breaks the circle, unless it's the author's or is in an earlier lap" {
  expect after(each("a- b* c- a", "a- b- c* a")).status is :circulating
  expect after(each("a* b- c- a", "a* b* a* b- a")).status is :raised
}

test "it isn't drifting if any of the four shifts is excused, even its author's" {
  expect not after(each("a* b- c- b", "a- b* c- b", "a- b- c* b")).is_drifting()

  var item = after("a* b- c- b- c")
  expect item.is_drifting()
  item.latest.times.not_before = Moment.epoch() + 1m
  expect not item.is_drifting()
}
