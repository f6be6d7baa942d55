import test_tabs { BrowserTab, css }
import server/scenarios
import ./busy_hotel { busy_hotel }
import ./cast { invited }
import ./main { play }
import ./scenes { hand_over, mark, on_desk, pass_around, write }
import ./week { Week, at }

with scenarios, test_tabs

test "a journey shows each lap, each shift and the supervisor's instructions" {
  play(() => {
    tab = busy_hotel().mei.open_tab("/")
    tab.click("The room safe won't lock")
    expect tab.texts(css(".stats dt, .stats dd"))
      == ["Hands", "7", "Worked on", "1", "Untouched", "5", "Full circles", "1"]
    expect tab.texts(css(".ring .caption")) == ["Full circle", "Came back", "Under way"]
    expect tab.texts(css(".ring-came_back text")) == ["Lap 2", "Came back", "Amara", "Tomas", "Mei"]
    expect tab.attribute(css(".ring-full_circle .run"), "stroke-dasharray") == "100.0 100"
    expect tab.texts(css(".timeline p")) == [
      "Amara has it now",
      "Mei left it untouched",
      "Tomas worked on it",
      "Keyline are coming on Wednesday before noon.",
      "Amara left it untouched",
      "It came full circle as this shift began.",
      "Ruth sent it around again: Ring Keyline on extension 41, and offer the desk safe meanwhile.",
      "Mei left it untouched",
      "Tomas left it untouched",
      "Amara left it untouched",
    ]
  })
}

test "a finished loose end's ring stops at the shift that finished it" {
  play(() => {
    tab = busy_hotel().mei.open_tab("/loose-ends/3")
    expect tab.name_of(css(".ring")) == "Lap 1, finished. Amara: untouched. Tomas: finished."

    // Two beads and a gap put Tomas a third of the way around, at 58 × (sin 120°, −cos 120°).
    expect tab.attribute(css(".run"), "stroke-dasharray") == "33.3 100"
    expect tab.count(css(`.place[transform^="translate(50 29)"] .finished`)) == 1

    tab.visit("/loose-ends/99")
    expect tab.is_visible("There's no such loose end. It may have been deleted.")
  })
}

test "a long journey draws its latest laps, and lists every shift" {
  play(() => {
    (ann, bo) = (on_desk("Ann"), invited("Bo"))
    write(ann, "Safe")
    for lap in 1..=9 {
      hand_over(ann, bo)
      hand_over(bo, ann, "That was lap {lap}")
    }

    tab = ann.open_tab("/")
    expect tab.texts(css(".message p")) == ["From Bo", "That was lap 9"]
    expect [24, 74, 174, 274].all(x => tab.count(css(".arc[d^='M {x} ']")) == 1)
    tab.click("Safe")
    expect tab.texts(css(".ring .number")) == List.filled_by(8, i => "Lap {i + 3}")
    expect tab.count(css(".timeline li")) == 19
  })
}

test "a lap of ten shifts names every bead, and a longer one only its author's" {
  play(() => {
    Week { ann, bo, cy, ruth } = Week()
    write(ann, "Safe")
    pass_around([ann, bo, cy, bo, cy, bo, cy, bo, cy, bo])
    tab = ruth.open_tab("/loose-ends/1")
    expect tab.count(css(".ring .stop")) == 10
    expect tab.texts(css(".ring .name"))
      == ["Ann", "Bo", "Cy", "Bo", "Cy", "Bo", "Cy", "Bo", "Cy", "Bo"]

    hand_over(bo, cy)
    tab.reload()
    expect tab.count(css(".ring .stop")) == 11 and tab.texts(css(".ring .name")) == ["Ann"]
  })
}

// Both are counted from 1.
fn bead_in(lap: Int, place: Int) -> Text { ".ring:nth-child({lap}) .place:nth-of-type({place})" }

fn tip_of(tab: BrowserTab, selector: Str) -> Text? {
  tab.attribute(css("{selector} .stop"), "data-tip")
}

test "a full circle is drawn on the lap that it ends, and told of in the shift that it began" {
  play(() => {
    week = Week()
    write(week.ann, "Safe")
    mark(week.ann, 1, :worked_on, "Rang Keyline")
    week.go_to(at(:tuesday, 8))

    tab = week.ann.open_tab("/loose-ends/1")
    expect tip_of(tab, bead_in(1, 1)) == "Monday morning. Ann: worked on."
    expect tip_of(tab, bead_in(2, 1)) == "Tuesday morning. Ann: full circle, not marked."
    expect tab.texts(css(".ring .caption")) == ["Full circle", "Under way"]
    expect tab.count(css(".ring .returned")) == 1
      and tab.count(css("{bead_in(1, 1)} .returned")) == 1
  })
}
