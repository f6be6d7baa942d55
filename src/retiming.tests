import server/scenarios
import ./loose_end { Mark }
import ./main { play }
import ./scenes { card_of, decision, excused_shifts, mark, retime, write }
import ./week { Week, at }

with scenarios

fn due(moment: Moment) -> Times { Times { due_by: moment } }

test "the worker on the desk changes the times until Due by has come, and then only a supervisor" {
  play(() => {
    week = Week()
    write(week.ann, "Cot", times: due(at(:monday, 18)))
    week.go_to(at(:monday, 16))
    for other in [week.ann, week.cy] {
      expect retime(other, 1, due(at(:monday, 20))) fails e and e.kind is :forbidden
    }

    retime(week.bo, 1, due(at(:monday, 20)))
    expect card_of(week.bo, 1).marking.mark is none

    week.go_to(at(:monday, 20))
    for chosen in [Mark.finished, :untouched] {
      mark(week.bo, 1, chosen, "Found one")
      for times in [due(at(:monday, 22)), Times {}] {
        expect retime(week.bo, 1, times) fails e and e.message.contains("Its Due by has come")
      }
    }

    expect card_of(week.bo, 1).is_late
    retime(week.ruth, 1, due(at(:tuesday, 12)))
    expect not card_of(week.bo, 1).is_late
  })
}

test "a change needs a reason of 1 to 200 characters, and times that are new and sensible" {
  play(() => {
    week = Week()
    (was, typed) = (due(at(:monday, 18)), due(at(:monday, 20)))
    write(week.ann, "Cot", times: was)
    week.go_to(at(:monday, 16))
    call = Server.retiming.change(1, Edit.of(was, typed), "REASON")
    for reason in ["", " ", "é".repeat(201)] {
      expect week.bo.post(call.path, call.body.replace("REASON", reason)).contains("Give a reason")
    }

    for times in [was, due(at(:monday, 15)), Times { ..was, not_before: at(:monday, 18) }] {
      expect retime(week.bo, 1, times) fails e and e.kind is :invalid
    }

    retime(week.bo, 1, Times {}, reason: "é".repeat(200))
    expect week.ruth.send(call) fails e and e.code == "changed_elsewhere"
  })
}

test "nobody makes a change before the first handover, or once it has left the desk" {
  play(() => {
    week = Week()
    (was, typed) = (due(at(:monday, 9)), due(at(:tuesday, 12)))
    write(week.ann, "Cot", times: was)
    week.go_to(at(:monday, 10))
    call = Server.retiming.change(1, Edit.of(was, typed), "They rang")
    expect each(week.ann, week.ruth).send(call) fails e and e.message.contains("still its author's")

    is_finished = each(true, false)
    if is_finished { mark(week.ann, 1, :finished, "Found one") }
    week.go_to(at(:monday, 15))
    if not is_finished { week.ruth.send(decision(week.ruth, 1, :taken_off, "Mine")) }
    expect week.ruth.send(call) fails e and e.message.contains("no longer on the desk")
  })
}

fn wednesday() -> Times { Times { not_before: at(:wednesday, 9) } }

test "a shift stays excused when a later one clears the Not before" {
  play(() => {
    week = Week()
    write(week.ann, "Flowers")
    week.go_to(at(:monday, 16))
    retime(week.bo, 1, wednesday())
    week.go_to(at(:monday, 23, minute: 30))
    retime(week.cy, 1, Times {})
    week.go_to(at(:tuesday, 7))
    expect excused_shifts(week.ann, 1) == [2] and card_of(week.ann, 1).status is :circulating
  })
}

test "a shift that clears its own Not before isn't excused, and what's raised stays raised" {
  play(() => {
    week = Week()
    write(week.ann, "Flowers")
    week.go_to(at(:monday, 16))
    retime(week.bo, 1, wednesday())
    retime(week.bo, 1, Times {})
    week.go_to(at(:tuesday, 7))
    expect excused_shifts(week.ann, 1) == [] and card_of(week.ann, 1).status is :raised

    expect retime(week.ann, 1, wednesday()) fails e and e.message.contains("only a supervisor")
    retime(week.ruth, 1, wednesday())
    expect card_of(week.ann, 1).status is :raised
  })
}

test "an eleventh change in one shift is refused, whoever makes it" {
  play(() => {
    week = Week()
    for title in ["Cot", "Taxi"] { write(week.ann, title) }
    week.go_to(at(:monday, 16))
    changers = [week.bo, week.ruth]
    for count in 1..=10 { retime(changers[count % 2], 1, due(at(:friday, count))) }
    for changer in changers {
      expect retime(changer, 1, Times {}) fails e and e.message.contains("in one shift")
    }

    retime(week.bo, 2, wednesday())
    week.go_to(at(:monday, 23))
    retime(week.cy, 1, Times {})
  })
}
