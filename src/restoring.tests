// Reading a handover while the server's data is put back to a backup.
import test_tabs { css }
import server/scenarios { TestClient, becomes_true, consistently, kill, main_host, start }
import ./main { play }
import ./scenes { acceptance, board_of, mark, offer, write }
import ./week { Week }

with scenarios, test_tabs

// Each file on the server's disk, by its path.
pub type Backup = Map<Text, List<u8>>

pub fn back_up() -> Backup {
  kill()
  files = main_host().edit_disk(disk => copy disk.files)
  start([])
  files
}

pub fn restore(backup: Backup) {
  kill()
  main_host().edit_disk(disk => { disk.files = copy backup })
  start([])
}

// Returns a backup from one change before the list that's then on offer.
fn offer_safe(ann: TestClient) -> Backup {
  write(ann, "Safe")
  mark(ann, 1, :untouched)
  offer(ann)
  backup = back_up()
  mark(ann, 1, :untouched, "Still locked")
  backup
}

test "a list that was read before a restore isn't accepted until its changes have been read" {
  play(() => {
    Week { ann, bo, .. } = Week()
    backup = offer_safe(ann)
    (as_read, tab) = (acceptance(bo), bo.open_tab("/handover"))
    restore(backup)
    mark(ann, 1, :finished)

    expect bo.send(as_read) fails e and e.message.starts_with("The list has changed")
    expect board_of(bo).shift.worker == "Ann"
    expect becomes_true(
      1m,
      () => tab.texts(css(".changed li")) == ["“Safe” is now marked finished."],
    )
    expect tab.is_disabled("Accept the list")
    tab.click("I've read the changes")
    tab.click("Accept the list")
    expect tab.is_visible("You have the desk")
  })
}

test "an ordinary restart doesn't interrupt a reading" {
  play(() => {
    Week { ann, bo, .. } = Week()
    _ = offer_safe(ann)
    tab = bo.open_tab("/handover")
    kill()
    start([])
    expect consistently(1m, () => tab.count(css(".changed")) == 0)
    tab.click("Accept the list")
    expect tab.is_visible("You have the desk")
  })
}
