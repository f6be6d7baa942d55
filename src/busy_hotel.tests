// Two days at a hotel, for screenshots and for tests that want a realistic board.
import server/scenarios { TestClient, wait }
import ./cast { invited }
import ./loose_end { Details }
import ./scenes { decision, hand_over, mark, on_desk, shift_now }
import ./writing

pub data Team { amara: TestClient, tomas: TestClient, mei: TestClient, ruth: TestClient }

// Amara, Tomas and Mei have taken turns twice, and Amara has just accepted shift 7. Ruth is their
// supervisor.
pub fn busy_hotel() -> Team {
  (amara, tomas, mei) = (on_desk("Amara"), invited("Tomas"), invited("Mei"))
  ruth = invited("Ruth", :supervisor)

  add(amara, Details {
    title: "Refund the doubled minibar charge",
    room: "412",
    topic: :billing,
    background: "Mr. Okafor was charged $38 twice. He checks out on Thursday.",
  })

  add(amara, Details { title: "The room safe won't lock", room: "207", topic: :maintenance })
  add(amara, Details { title: "Book a 5:30 airport taxi for Ms. Lindqvist", room: "318" })
  end_shift(amara, tomas)
  mark(tomas, 3, :finished, "City Cabs, booking 88213.")
  add(tomas, Details { title: "Post the blue scarf to Mrs. Haddad", topic: :lost_property })
  end_shift(tomas, mei)
  end_shift(mei, amara)

  ruth.send(
    decision(
      ruth,
      2,
      :sent_around,
      "Ring Keyline on extension 41, and offer the desk safe meanwhile.",
    )
  )
  mark(amara, 4, :worked_on, "Emailed her for an address.")
  end_shift(amara, tomas)
  mark(tomas, 2, :worked_on, "Keyline are coming on Wednesday before noon.")
  end_shift(tomas, mei)
  add(mei, Details {
    title: "Find a cot for the Brandts before 2 pm",
    room: "501",
    topic: :housekeeping,
    is_urgent: true,
  })

  end_shift(
    mei,
    amara,
    "A quiet night. The coach party checks out at 10, and the card reader by the window is slow.",
  )

  add(amara, Details { title: "Call back about the wedding block in June", topic: :other })
  mark(amara, 5, :finished)
  Team { amara, tomas, mei, ruth }
}

fn add(worker: TestClient, details: Details) {
  _ = worker.send(Server.writing.add(shift_now(worker), details))
}

fn end_shift(from: TestClient, to: TestClient, message: Str = "") {
  wait(8h)
  hand_over(from, to, message)
}
