import test_tabs { css }
import server/scenarios
import ./main { play }
import ./scenes { card_of, excused_shifts, mark, write }
import ./times { Times }
import ./week { Week, at, start_of }

with scenarios, test_tabs

test "flowers for Friday are neither raised nor drifting until shifts could have seen to them" {
  play(() => {
    week = Week()
    (hour, last_excused, drifting, warned, raised) =
      each((9, 13, List<Int>(), [14, 15], 16), (16, 14, [18], [17, 18], 19))
    write(week.ann, "Flowers for 501", times: Times { not_before: at(:friday, hour) })
    for shift in 1..raised {
      week.go_to(start_of(shift))
      mark(week.worker(shift), 1, :untouched)
      card = card_of(week.ann, 1)
      expect card.status is :circulating and card.is_for_later == (shift <= last_excused)
      expect card.is_drifting == drifting.has(shift)
      expect card.would_come_full_circle == warned.has(shift)
    }

    week.go_to(start_of(raised))
    card = card_of(week.ann, 1)
    expect card.status is :raised and card.hands == raised and card.circles == 1
    expect excused_shifts(week.ann, 1) == List.filled_by(last_excused, i => i + 1)
  })
}

test "an open screen has a loose end under Later until its Not before, and shows who was excused" {
  play(() => {
    week = Week()
    write(week.ann, "Flowers", times: Times { not_before: at(:monday, 16) })
    week.go_to(at(:monday, 15, minute: 59))
    desk = week.bo.open_tab("/")
    expect desk.texts(css(".group h3")) == ["Later"]
    week.go_to(at(:monday, 16, minute: 1))
    expect desk.texts(css(".group h3")) == ["Passed along"]
    desk.close()

    week.go_to(at(:monday, 23))
    tab = week.cy.open_tab("/")
    expect tab.count(css(".trail .excused")) == 2
    tab.click("Flowers")
    expect tab.name_of(css(".ring"))
      == "Lap 1, under way. Ann: excused, untouched. Bo: excused, untouched. Cy: not marked."
    excuse = "Excused: this shift began earlier than its Not before."
    expect tab.texts(css(".timeline p"))
      == ["Cy has it now", "Bo left it untouched", excuse, "Ann left it untouched", excuse]
  })
}
