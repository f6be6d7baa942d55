// What people do in scenes, each from a screen that's up to date.
//
// `Server.FILE.NAME(…)` makes the call that the page would. A client's `send` sends it and returns
// the result, or fails as it would on the page. `post_call` returns the whole reply.
import calls { Edit, ExportCall, Seen }
import server/scenarios { TestClient }
import ./account
import ./board { Board }
import ./cards { Card }
import ./cast { invited }
import ./handover
import ./loose_end { Details, Mark, Outcome }
import ./marking
import ./retiming
import ./supervising
import ./times { Times }
import ./writing { Wording }

pub fn board_of(person: TestClient) -> Board {
  person.send(Server.board.current()) else panic("the desk hasn't been opened")
}

pub fn shift_now(person: TestClient) -> Int { board_of(person).shift.number }

// Returns a worker who has opened the desk.
pub fn on_desk(name: Str) -> TestClient {
  worker = invited(name)
  worker.send(Server.handover.open_desk())
  worker
}

pub fn write(worker: TestClient, title: Str, times: Times = Times {}) {
  _ = worker.send(Server.writing.add(shift_now(worker), Details { title }, times))
}

pub fn titled(title: Str) -> Wording { Wording { details: Details { title } } }

pub fn wording_on(card: Card) -> Wording { Wording { details: card.details, times: card.times } }

pub fn card_of(person: TestClient, number: Int) -> Card {
  board_of(person).cards.first_where(card => card.number == number)
    else panic("it's not on the desk")
}

// The numbers of the shifts that a loose end's journey shows as excused.
pub fn excused_shifts(reader: TestClient, number: Int) -> List<Int> {
  entries = reader.send(Server.board.loose_end(number)).entries
  entries.filter(it => it.stop.is_excused).map(it => it.stop.shift.number)
}

pub fn mark(worker: TestClient, number: Int, chosen: Mark, note: Str = "") {
  worker.send(Server.marking.mark(Seen.of(card_of(worker, number).marking), chosen, note))
}

pub fn offer(worker: TestClient, message: Str = "") {
  shown = board_of(worker)
  _ = worker.send(Server.handover.offer(shown.shift.number, Edit.of(shown.message, message)))
}

// The call that accepts the list as it is now, which can be sent later.
pub fn acceptance(reader: TestClient) -> ExportCall<()> {
  shown = board_of(reader)
  Server.handover.accept(shown.shift.number, Seen.of(shown.revision))
}

// Whatever has no mark yet is marked untouched.
pub fn hand_over(from: TestClient, to: TestClient, message: Str = "") {
  for card in board_of(from).cards {
    if card.marking.mark is none { mark(from, card.number, :untouched) }
  }

  offer(from, message)
  to.send(acceptance(to))
}

// The first of these workers has the desk, and each hands it to the next.
pub fn pass_around(workers: [TestClient]) {
  for at in 1..workers.size { hand_over(workers[at - 1], workers[at]) }
}

pub type ListChange = note | message | handover

// Changes a list that's on offer and has just loose end 1, and leaves it ready to accept. One of
// the two workers has the desk. A note or a message quotes `step`, so the list has never had its
// words.
pub fn change_list(change: ListChange, first: TestClient, second: TestClient, step: Int) {
  (holder, other) = if board_of(first).shift.is_mine { (first, second) } else { (second, first) }
  match change {
    :note => mark(holder, 1, :untouched, "Note {step}")
    :message => offer(holder, "Message {step}")
    :handover => {
      other.send(acceptance(other))
      mark(other, 1, :untouched)
      offer(other)
    }
  }
}

// The call that decides on a loose end as it is now, which can be sent later.
pub fn decision(reader: TestClient, number: Int, outcome: Outcome, note: Str) -> ExportCall<()> {
  Server.supervising.decide(Seen.of(card_of(reader, number).marking), outcome, note)
}

pub fn retime(person: TestClient, number: Int, to: Times, reason: Str = "The guest rang") {
  _ = person.send(
    Server.retiming.change(number, Edit.of(card_of(person, number).times, to), reason)
  )
}

pub fn name_of(person: TestClient) -> Text { person.send(Server.account.my_name()) }

pub fn take_name(person: TestClient, name: Str) {
  _ = person.send(Server.account.change_name(Edit.of(name_of(person), name)))
}
