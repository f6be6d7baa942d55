// Reading a handover while the server's data is put back to a backup.
import calls { ExportCall }
import test_tabs { css }
import server/scenarios { TestClient, becomes_true, consistently, wait }
import ./main { play }
import ./scenes {
  ListChange, acceptance, board_of, change_list, hand_over, mark, offer, take_name, write,
}
import ./upsets { Backup, back_up, restart, restore }
import ./week { Week }

with scenarios, test_tabs

// Returns a backup from one change before the list that's then on offer.
fn offer_safe(ann: TestClient) -> Backup {
  write(ann, "Safe")
  mark(ann, 1, :untouched)
  offer(ann)
  backup = back_up()
  mark(ann, 1, :untouched, "Still locked")
  backup
}

test "a list that was read before a restore isn't accepted until its changes have been read" {
  play(() => {
    Week { ann, bo, .. } = Week()
    backup = offer_safe(ann)
    (as_read, tab) = (acceptance(bo), bo.open_tab("/handover"))
    restore(backup)
    mark(ann, 1, :finished)

    expect bo.send(as_read) fails e and e.message.starts_with("The list has changed")
    expect board_of(bo).shift.worker == "Ann"
    expect becomes_true(
      1m,
      () => tab.texts(css(".changed li")) == ["“Safe” is now marked finished."],
    )
    expect tab.is_disabled("Accept the list")
    tab.click("I've read the changes")
    tab.click("Accept the list")
    expect tab.is_visible("You have the desk")
  })
}

test "a reader is told if a restore has left someone else with a shift of the same number" {
  play(() => {
    Week { ann, bo, cy, ruth } = Week()
    backup = back_up()
    hand_over(ann, cy)
    offer(cy)
    tab = bo.open_tab("/handover")
    restore(backup)
    hand_over(ann, ruth)
    offer(ruth)
    wait(1m)
    expect tab.texts(css(".changed li")) == ["Ruth has the desk now, so this is a new list."]
  })
}

test "an ordinary restart doesn't interrupt a reading" {
  play(() => {
    Week { ann, bo, .. } = Week()
    _ = offer_safe(ann)
    tab = bo.open_tab("/handover")
    restart()
    expect consistently(1m, () => tab.count(css(".changed")) == 0)
    tab.click("Accept the list")
    expect tab.is_visible("You have the desk")
  })
}

// ## Generated histories

// Before each step Bo reads the list, and the server is restarted for a backup. `restore` picks any
// of those, even one from a history that was given up.
type Step = change(ListChange) | restore(u8, then: ListChange?) | rename

// Each step tries every earlier reading, so an unbounded list is slow.
type Steps = List<Step> where it.size <= 8

test "whatever is restored, Bo can accept the list that he was shown and no other" (steps: Steps) {
  set_time_limit(5m)
  play(() => {
    week = Week()
    _ = offer_safe(week.ann)

    // A list is known by the step that made it.
    var list = -1, backups = List<(Int, Backup)>(), readings = List<(Int, ExportCall<()>)>()
    for at, step in steps {
      backups.push((list, back_up()))
      readings.push((list, acceptance(week.bo)))
      if step is :restore(drawn, _) {
        (saved, backup) = backups[drawn % backups.size]
        restore(backup)
        list = saved
      }

      match step {
        :change(change) | :restore(_, some(change)) => {
          change_list(change, week.ann, week.cy, at)
          list = at
        }
        :rename => take_name(week.ann, "Ann {at}")
        :restore(_, none) => {}
      }

      for (read, call) in readings {
        if read != list { expect week.bo.post_call(call).status() is 400..=499 }
      }
    }

    if readings.first_where(it => it.0 == list) is some((_, call)) { week.bo.send(call) }
  })
}
