import test_tabs { css }
import server/scenarios
import ./busy_hotel { busy_hotel }
import ./handover
import ./main { play }
import ./scenes { acceptance }

with scenarios, test_tabs

test "the log counts what each shift did, and opens its list as it was accepted" {
  play(() => {
    tab = busy_hotel().mei.open_tab("/shifts")
    expect tab.texts(css("tbody td")).chunks(7).map(row => row.join(" | ")) == [
      "Tuesday night | Mei | Amara | Mar 3, 2027, 9:00 AM | 0 | 0 | 4",
      "Tuesday evening | Tomas | Mei | Mar 3, 2027, 1:00 AM | 0 | 1 | 2",
      "Tuesday morning | Amara | Tomas | Mar 2, 2027, 5:00 PM | 0 | 1 | 2",
      "Monday night | Mei | Amara | Mar 2, 2027, 9:00 AM | 0 | 0 | 3",
      "Monday evening | Tomas | Mei | Mar 2, 2027, 1:00 AM | 1 | 0 | 3",
      "Monday morning | Amara | Tomas | Mar 1, 2027, 5:00 PM | 0 | 0 | 3",
    ]

    tab.click("Monday evening")
    expect tab.is_visible("Tomas's Monday evening") and tab.is_visible("City Cabs, booking 88213.")
    expect tab.texts(css(".mark")) == ["Untouched", "Untouched", "Finished", "Untouched"]
    tab.visit("/shifts/7")
    expect tab.is_visible("That shift hasn't been handed over.")
  })
}

test "the log says when a supervisor stepped in, and what was left unmarked" {
  play(() => {
    team = busy_hotel()
    team.ruth.send(Server.handover.step_in(7))
    team.mei.send(acceptance(team.mei))
    tab = team.mei.open_tab("/shifts")
    expect tab.texts(css("tbody .badge")) == ["Ruth stepped in"]
    tab.click("Wednesday morning")
    expect tab.texts(css(".mark"))
      == ["Not marked", "Not marked", "Not marked", "Finished", "Not marked"]

    second = team.mei.send(Server.shift_log.list(Query { page: 2, page_size: 5 }))
    expect second.total == 7 and second.rows.map(row => row.number) == [2, 1]
  })
}
