import test_tabs
import server/scenarios
import ./loose_end { Details }
import ./main { play }
import ./scenes { mark, offer, write }
import ./screens { listing }
import ./times { Times }
import ./upsets { restart }
import ./week { Week, at }
import ./writing

with scenarios, test_tabs

test "the urgent come first and then the soonest due, and what's for later is last but is marked" {
  play(() => {
    week = Week()
    write(week.ann, "#1")
    write(week.ann, "#2", times: Times { due_by: at(:wednesday, 12) })
    write(week.ann, "#3", times: Times { due_by: at(:tuesday, 12) })
    _ = week.ann.send(Server.writing.add(1, Details { title: "#4", is_urgent: true }))
    write(week.ann, "#5", times: Times { not_before: at(:thursday, 12) })
    write(week.ann, "#6", times: Times { not_before: at(:wednesday, 12) })
    expect listing(week.ann, "/") == ["New this shift", "#4", "#3", "#2", "#1", "Later", "#6", "#5"]

    week.go_to(at(:monday, 16))
    for number in 1..=6 {
      expect offer(week.bo) fails e and e.message.contains("Mark every loose end")
      mark(week.bo, number, :untouched)
    }

    offer(week.bo)
    if each(false, true) { restart() }

    expect listing(week.cy, each("/", "/handover"))
      == ["Passed along", "#4", "#3", "#2", "#1", "Later", "#6", "#5"]
  })
}

test "the oldest is first in a tie, and being urgent only counts once its Not before has come" {
  play(() => {
    week = Week()
    (due, later) = (Times { due_by: at(:friday, 12) }, Times { not_before: at(:monday, 9) })
    write(week.ann, "#1", times: later)
    _ = week.ann.send(Server.writing.add(1, Details { title: "#2", is_urgent: true }, later))
    write(week.ann, "#3", times: due)
    write(week.ann, "#4", times: due)
    write(week.ann, "#5", times: Times { ..later, due_by: at(:monday, 12) })
    week.go_to(at(:monday, 8, minute: 59))
    expect listing(week.bo, "/") == ["New this shift", "#3", "#4", "Later", "#1", "#2", "#5"]
    week.go_to(at(:monday, 9))
    expect listing(week.bo, "/") == ["New this shift", "#2", "#5", "#3", "#4", "#1"]
  })
}
