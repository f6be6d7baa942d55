// What pointing at a bead says, in every drawing, under generated rotas.
import test_tabs { BrowserTab, css }
import server/scenarios { wait }
import ./main { play }
import ./scenes { hand_over, mark, write }
import ./week { Week, start_of }

with scenarios, test_tabs

// Whether a shift works on Ann's loose end, and whether it skips a colleague as it hands over.
data Turn { has_worked: Bool, skips: Bool }

// A trail draws seven shifts, and the last is still under way.
type Rota = List<Turn> where it.size <= 6

const workers: List<Text> = ["Ann", "Bo", "Cy"]

fn shift_name(shift: Int) -> Text {
  day = ["Monday", "Tuesday", "Wednesday"][(shift - 1) / 3]
  "{day} {["morning", "evening", "night"][(shift - 1) % 3]}"
}

fn tip(shift: Int, holder: Int, is_circle: Bool, deed: Str) -> Text {
  "{shift_name(shift)}. {workers[holder]}: {if is_circle { "full circle, " } else { "" }}{deed}."
}

fn expect_beads(tab: BrowserTab, drawing: Str, tips: [Text]) {
  expect tab.count(css("{drawing} .stop")) == tips.size
  expect tips.filter(it => tab.count(css("{drawing} .stop[data-tip='{it}']")) != 1) == []
}

test "each bead says what's true of its shift, in the laps, the list and the trail" (rota: Rota) {
  set_time_limit(5m)
  play(() => {
    week = Week()
    write(week.ann, "Safe")

    var tips = List<Text>(), holder = 0, is_idle = true, is_circle = false
    for done, turn in rota {
      (worker, next) = (week.worker(holder + 1), (holder + if turn.skips { 2 } else { 1 }) % 3)
      if turn.has_worked { mark(worker, 1, :worked_on, "Rang Keyline") }
      deed = if turn.has_worked { "worked on" } else { "untouched" }
      tips.push(tip(done + 1, holder, is_circle, deed))

      wait(start_of(done + 2) - Clock.now())
      hand_over(worker, week.worker(next + 1))
      is_idle = holder == 0 or (is_idle and not turn.has_worked)
      (holder, is_circle) = (next, next == 0 and is_idle)
    }

    tips.push(tip(rota.size + 1, holder, is_circle, "not marked"))
    tab = week.ruth.open_tab("/")
    expect_beads(tab, ".trail", tips)
    tab.click("Safe")
    expect_beads(tab, ".timeline", tips)
    expect_beads(tab, ".laps", tips)

    // Each full circle is drawn once: at the top of the lap that it ends, and beside its shift.
    circles = tips.count(it => it.contains("full circle"))
    for drawing in [".laps", ".ring-full_circle .place:first-of-type", ".timeline"] {
      expect tab.count(css("{drawing} .returned")) == circles
    }
  })
}
