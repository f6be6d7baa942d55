// A week at a hotel, for scenes in which the time matters. Ann opens the desk on Monday at 07:00.
// Every day Bo takes it at 15:00, Cy at 23:00 and Ann at 07:00. Ruth is a supervisor.
import time
import server/scenarios { TestClient, wait }
import ./cast { invited }
import ./handover
import ./scenes { hand_over, shift_now }

pub type Day = monday | tuesday | wednesday | thursday | friday | saturday | sunday

// Monday is March 8, 2027, and the hotel's clocks show UTC.
pub fn at(day: Day, hour: Int, minute: Int = 0) -> Moment {
  monday = time.parse("2027-03-08T00:00:00Z") else panic("it's a time")
  monday + Int(day) * 24h + hour * 1h + minute * 1m
}

pub data Week { ann: TestClient, bo: TestClient, cy: TestClient, ruth: TestClient }

// It's Monday at 08:00, and the desk is empty.
pub fn Week.new() -> Week {
  wait(at(:monday, 6) - Clock.now())
  (ann, bo, cy, ruth) = (invited("Ann"), invited("Bo"), invited("Cy"), invited("Ruth", :supervisor))
  wait(at(:monday, 7) - Clock.now())
  ann.send(Server.handover.open_desk())
  wait(at(:monday, 8) - Clock.now())
  Week { ann, bo, cy, ruth }
}

pub fn Week.worker(self, shift: Int) -> TestClient { [@ann, @bo, @cy][(shift - 1) % 3] }

pub fn start_of(shift: Int) -> Moment { at(:monday, 7) + (shift - 1) * 8h }

// Lets time pass, with each handover that's due. Whatever has no mark is marked untouched.
pub fn Week.go_to(self, moment: Moment) {
  var shift = shift_now(@ruth)
  while start_of(shift + 1) <= moment {
    wait(start_of(shift + 1) - Clock.now())
    hand_over(@worker(shift), @worker(shift + 1))
    shift += 1
  }

  if moment > Clock.now() { wait(moment - Clock.now()) }
}
