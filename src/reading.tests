// Generated readings of a handover, in which the reader wanders off and the list changes.
import test_tabs { BrowserTab }
import server/scenarios { TestClient, wait }
import ./cast { invited }
import ./main { play }
import ./scenes { acceptance, board_of, mark, offer, on_desk, write }

with scenarios, test_tabs

table Place  | link: Str {
  journey    | "Safe"
  desk       | "Desk"
  loose_ends | "Loose ends"
  shifts     | "Shifts"
}

type Change = note | message | handover

type Step = stay(Change) | go_and_come_back(Place, Change?) | catch_up

// Each step waits for the page, so an unbounded list is slow.
type Steps = List<Step> where it.size <= 8

// Makes the change, leaves the list ready to accept, and waits for the reader's page to hear of it.
fn make(change: Change, ann: TestClient, cy: TestClient) {
  board = board_of(ann)
  (holder, other) = if board.shift.is_mine { (ann, cy) } else { (cy, ann) }
  match change {
    :note => mark(holder, 1, :untouched, "Note {board.revision.count}")
    :message => offer(holder, "Message {board.revision.count}")
    :handover => {
      other.send(acceptance(other))
      mark(other, 1, :untouched)
      offer(other)
    }
  }

  wait(15s)
}

fn come_back(tab: BrowserTab, from: Place) {
  if from is :desk { tab.click("Read the handover") } else { tab.back() }
}

test "a reader can accept just when they've caught up with every change" (steps: Steps) {
  set_time_limit(5m)
  play(() => {
    (ann, cy) = (on_desk("Ann"), invited("Cy"))
    write(ann, "Safe")
    mark(ann, 1, :untouched)
    offer(ann)
    tab = invited("Bo").open_tab("/handover")
    var is_behind = false
    for step in steps {
      match step {
        :stay(change) => {
          make(change, ann, cy)
          is_behind = true
        }
        :go_and_come_back(place, meanwhile) => {
          tab.click(place.link)
          if meanwhile is some(change) {
            make(change, ann, cy)
            is_behind = true
          }

          come_back(tab, place)
        }
        :catch_up => {
          if is_behind { tab.click("I've read the changes") }
          is_behind = false
        }
      }

      expect tab.is_disabled("Accept the list") == is_behind
      expect tab.is_visible("The list changed while you were reading") == is_behind
    }
  })
}
