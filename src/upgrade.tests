// Starting on data from the release before names were recorded and revisions had ids.
//
// That release saved old_data/ in a scene, on Monday morning. Ann wrote "Cot" and handed over to
// Bo, who set a Due by and handed back. Ruth sent it around and stepped in. Cy accepted, marked it
// and offered the list. Ann then changed her name to Anna.
import server/scenarios { kill, start, wait }
import ./account { signed_in }
import ./main { play }
import ./restoring { Backup, restore }
import ./scenes { acceptance, board_of }
import ./week { at }

with scenarios

const journal: [u8] = embed "old_data/state.0"
const spare_journal: [u8] = embed "old_data/state.1"
const journal_end: [u8] = embed "old_data/state.end"

fn start_on_old_data() {
  var files = Backup()
  files["data/state.0"] = journal
  files["data/state.1"] = spare_journal
  files["data/state.end"] = journal_end
  restore(files)
}

test "an earlier release's list gets its own revision each time that its data is restored" {
  play(() => {
    wait(at(:monday, 9) - Clock.now())
    start_on_old_data()
    as_first_read = acceptance(signed_in("bo"))

    // For all that its count shows, this could be another backup, with another list.
    start_on_old_data()
    bo = signed_in("bo")
    expect bo.send(as_first_read) fails e and e.message.starts_with("The list has changed")

    as_read = acceptance(bo)
    kill()
    start([])
    bo.send(as_read)
    expect board_of(bo).shift.number == 5
  })
}
