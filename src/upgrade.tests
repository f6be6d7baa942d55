// Starting on data from the release before names were recorded and revisions had ids.
//
// That release saved old_data/ in a scene, on Monday morning. Ann wrote "Cot" and handed over to
// Bo, who set a Due by and handed back. Ruth sent it around and stepped in. Cy accepted, marked it
// and offered the list. Ann then changed her name to Anna.
import test_tabs
import server/scenarios { wait }
import ./cast { signed_in }
import ./main { play }
import ./scenes { acceptance, board_of, take_name }
import ./screens { logged_shifts, texts_at }
import ./upsets { Backup, restart, restore }
import ./week { at }

with scenarios, test_tabs

const journal: [u8] = embed "old_data/state.0"
const spare_journal: [u8] = embed "old_data/state.1"
const journal_end: [u8] = embed "old_data/state.end"

fn start_on_old_data() {
  var files = Backup()
  files["data/state.0"] = journal
  files["data/state.1"] = spare_journal
  files["data/state.end"] = journal_end
  restore(files)
}

test "an earlier release's list gets its own revision each time that its data is restored" {
  play(() => {
    wait(at(:monday, 9) - Clock.now())
    start_on_old_data()
    as_first_read = acceptance(signed_in("bo"))

    // For all that its count shows, this could be another backup, with another list.
    start_on_old_data()
    bo = signed_in("bo")
    expect bo.send(as_first_read) fails e and e.message.starts_with("The list has changed")

    as_read = acceptance(bo)
    restart()
    bo.send(as_read)
    expect board_of(bo).shift.number == 5
  })
}

test "what an earlier release saved keeps the names that people had at the upgrade" {
  play(() => {
    wait(at(:monday, 9) - Clock.now())
    start_on_old_data()
    (ann, bo, ruth) = (signed_in("ann"), signed_in("bo"), signed_in("ruth"))
    shifts: List<Text> = ["Anna to Bo", "Bo to Anna", "Anna Ruth stepped in to Cy"]
    expect logged_shifts(bo) == shifts

    for name in ["Annie", "Annabel"] { take_name(ann, name) }
    take_name(bo, "Bob")
    take_name(ruth, "Ruth Adler")
    restart()
    expect logged_shifts(bo) == shifts
    expect texts_at(bo, "/", ".trail text") == ["Anna", "Bo", "Anna", "Cy"]
    expect texts_at(bo, "/", ".time-change b, .instructions b")
      == ["Bo changed the times:", "Instructions from Ruth:"]
    expect texts_at(bo, "/shifts/1", "hgroup p")[0] == "Anna (now Annabel)"

    bo.send(acceptance(bo))
    expect logged_shifts(bo) == shifts + ["Cy to Bob"]
  })
}
