// What the page calls a shift, as in "Monday morning".
import test_tabs { css }
import tzdata
import zone { LocalTime }
import server/scenarios { wait }
import ./cast { invited }
import ./main { play }
import ./scenes { board_of, hand_over, on_desk }
import ./screens { tab_in }

with scenarios, test_tabs

test "a shift is named by the reader's clock, and one after midnight by the night before" {
  play(() => {
    // It's 09:00 UTC on a Monday.
    (zone, name) = each(
      ("UTC", "Monday morning"),
      ("Asia/Tokyo", "Monday evening"),
      ("Australia/Sydney", "Monday night"),
      ("America/Los_Angeles", "Sunday night"),
    )
    _ = on_desk("Ann")
    expect tab_in(zone, "ann", "/").has_text(css(".eyebrow"), name)
  })
}

test "an early shift is named for its own day when the clocks have gone forward" {
  play(() => {
    wait(13 * 24h - 30m)
    _ = on_desk("Ann")
    expect tab_in("America/New_York", "ann", "/").texts(css(".eyebrow"))
      == ["Sunday morning · since Mar 14, 4:30 AM"]
  })
}

// This goes by the zone's own rules, and not by the page's arithmetic.
fn name_at(wall: LocalTime) -> Text {
  today = zone.format("%A", wall.date.start_of_day())
  yesterday = zone.format("%A", wall.date.start_of_day() - 24h)
  match wall.time.hour {
    0..=3 => "{yesterday} night"
    4..=11 => "{today} morning"
    12..=19 => "{today} evening"
    else => "{today} night"
  }
}

test "a shift is named by the reader's clock at every hour around a change of the clocks" {
  set_time_limit(2m)
  play(() => {
    // The first two go forward next. Santiago goes back at midnight, and Lord Howe by half an hour.
    name = each("America/New_York", "Europe/Berlin", "America/Santiago", "Australia/Lord_Howe")
    clock = tzdata.load(name) else panic("it's a zone")
    change = clock.next_change(Clock.now()) else panic("it has summer time")
    wait(change - Clock.now() - 12h + 15m)

    team = [on_desk("Ann"), invited("Bo")]
    var expected = List<Text>()
    for hour in 0..24 {
      expected.push(name_at(clock.to_local(board_of(team[0]).shift.started)))
      wait(1h)
      hand_over(team[hour % 2], team[(hour + 1) % 2])
    }

    expect tab_in(name, "ann", "/shifts").texts(css("tbody .row-link")) == expected.reversed()
  })
}
