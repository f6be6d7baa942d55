// Generated readings of a handover, in which the reader wanders off and the list changes.
import test_tabs { BrowserTab }
import server/scenarios { wait }
import ./cast { invited }
import ./main { play }
import ./scenes { ListChange, change_list, mark, offer, on_desk, write }

with scenarios, test_tabs

table Place  | link: Str {
  journey    | "Safe"
  desk       | "Desk"
  loose_ends | "Loose ends"
  shifts     | "Shifts"
}

type Step = stay(ListChange) | go_and_come_back(Place, ListChange?) | catch_up

// Each step waits for the page, so an unbounded list is slow.
type Steps = List<Step> where it.size <= 8

// How long an open page may take to hear of a change.
const time_to_hear = 15s

fn come_back(tab: BrowserTab, from: Place) {
  if from is :desk { tab.click("Read the handover") } else { tab.back() }
}

test "a reader can accept just when they've caught up with every change" (steps: Steps) {
  set_time_limit(5m)
  play(() => {
    (ann, cy) = (on_desk("Ann"), invited("Cy"))
    write(ann, "Safe")
    mark(ann, 1, :untouched)
    offer(ann)
    tab = invited("Bo").open_tab("/handover")
    var is_behind = false
    for at, step in steps {
      match step {
        :stay(change) => {
          change_list(change, ann, cy, at)
          wait(time_to_hear)
          is_behind = true
        }
        :go_and_come_back(place, meanwhile) => {
          tab.click(place.link)
          if meanwhile is some(change) {
            change_list(change, ann, cy, at)
            wait(time_to_hear)
            is_behind = true
          }

          come_back(tab, place)
        }
        :catch_up => {
          if is_behind { tab.click("I've read the changes") }
          is_behind = false
        }
      }

      expect tab.is_disabled("Accept the list") == is_behind
      expect tab.is_visible("The list changed while you were reading") == is_behind
    }
  })
}
