// A week at a hotel, for scenes in which the time matters. Ann opens the desk on Monday at 07:00.
// Every day Bo takes it at 15:00, Cy at 23:00 and Ann at 07:00. Ruth is a supervisor.
import test_tabs { BrowserTab, css, open_blank_tab }
import time
import server/scenarios { TestClient, wait }
import ./board
import ./cast { invited, sign_in_by_form }
import ./handover
import ./scenes { hand_over, shift_now }

pub type Day = monday | tuesday | wednesday | thursday | friday | saturday | sunday

// Monday is March 8, 2027, and the hotel's clocks show UTC.
pub fn at(day: Day, hour: Int, minute: Int = 0) -> Moment {
  monday = time.parse("2027-03-08T00:00:00Z") else panic("it's a time")
  monday + Int(day) * 24h + hour * 1h + minute * 1m
}

pub data Week { ann: TestClient, bo: TestClient, cy: TestClient, ruth: TestClient }

// It's Monday at 08:00, and the desk is empty.
pub fn Week.new() -> Week {
  wait(at(:monday, 6) - Clock.now())
  (ann, bo, cy, ruth) = (invited("Ann"), invited("Bo"), invited("Cy"), invited("Ruth", :supervisor))
  wait(at(:monday, 7) - Clock.now())
  ann.send(Server.handover.open_desk())
  wait(at(:monday, 8) - Clock.now())
  Week { ann, bo, cy, ruth }
}

pub fn Week.worker(self, shift: Int) -> TestClient { [@ann, @bo, @cy][(shift - 1) % 3] }

pub fn start_of(shift: Int) -> Moment { at(:monday, 7) + (shift - 1) * 8h }

// Lets time pass, with each handover that's due. Whatever has no mark is marked untouched.
pub fn Week.go_to(self, moment: Moment) {
  var shift = shift_now(@ruth)
  while start_of(shift + 1) <= moment {
    wait(start_of(shift + 1) - Clock.now())
    hand_over(@worker(shift), @worker(shift + 1))
    shift += 1
  }

  if moment > Clock.now() { wait(moment - Clock.now()) }
}

// A tab on a device whose clock shows this zone's time.
pub fn tab_in(zone: Str, name: Str, address: Str) -> BrowserTab {
  tab = open_blank_tab(browser: zone)
  tab.set_time_zone(zone)
  tab.visit(address)
  sign_in_by_form(tab, name, "a-password")
  tab
}

// The red count, and each group with its loose ends, on a screen that has just been opened.
pub fn listing(reader: TestClient, address: Str) -> List<Text> {
  texts_at(reader, address, "nav .badge, .group h2, .group h3, .group h4")
}

pub fn texts_at(reader: TestClient, address: Str, selector: Str) -> List<Text> {
  tab = reader.open_tab(address)
  texts = tab.texts(css(selector))
  tab.close()
  texts
}

// The numbers of the shifts that a loose end's journey shows as excused.
pub fn excused_shifts(reader: TestClient, number: Int) -> List<Int> {
  entries = reader.send(Server.board.loose_end(number)).entries
  entries.filter(it => it.stop.is_excused).map(it => it.stop.shift.number)
}
