// Generated weeks at the desk, played through the server and compared with a plain model.
import server/scenarios { TestClient }
import ./account { joined, signed_in }
import ./handover
import ./loose_end { Mark, Outcome }
import ./main { play }
import ./scenes { acceptance, board_of, decision, hand_over, mark, on_desk, write }

type Offset = Int where 1 <= it <= 2

// A handover goes to the worker who is that many places on, in a team of three.
type Step =
  | write
  | mark(pick: u8, chosen: Mark)
  | hand_over(Offset)
  | step_in(Offset)
  | decide(Outcome)

// Each step reads the whole board, so an unbounded list takes many minutes in a thorough run.
type Week = List<Step> where it.size <= 50

// The model keeps no journey. `is_idle` says that everyone since its author has left it untouched.
data Item {
  number: Int,
  author: Int,
  hands: Int = 1,
  mark: Mark? = none,
  is_idle: Bool = true,
  is_raised: Bool = false,
}

data Model { holder: Int = 0, written: Int = 0, items: List<Item> = [] }

fn Model.pass(edit self, offset: Offset, if_unmarked: Mark?) {
  next = (@holder + offset) % 3
  @items.retain(item => item.mark != :finished)
  for edit item in @items {
    if item.mark is none { item.mark = if_unmarked }
    item.is_idle = @holder == item.author or (item.is_idle and item.mark == :untouched)
    if next == item.author and item.is_idle { item.is_raised = true }
    item.hands += 1
    item.mark = none
  }

  @holder = next
}

// Takes the step both in the model and on the server.
fn Model.follow(edit self, step: Step, team: [TestClient], supervisor: TestClient) {
  worker = copy team[@holder]
  match step {
    :write => {
      @written += 1
      @items.push(Item { number: @written, author: @holder })
      write(worker, "Something")
    }
    :mark(pick, chosen) => {
      if @items.is_empty() { return }
      at = Int(pick) % @items.size
      @items[at].mark = chosen
      mark(worker, @items[at].number, chosen, "A note")
    }
    :hand_over(offset) => {
      @pass(offset, :untouched)
      hand_over(worker, team[@holder])
    }
    :step_in(offset) => {
      @pass(offset, none)
      supervisor.send(Server.handover.step_in(board_of(worker).shift.number))
      team[@holder].send(acceptance(worker))
    }
    :decide(outcome) => {
      at = @items.find_where(item => item.is_raised) else return
      call = decision(worker, @items[at].number, outcome, "A note")
      if outcome is :sent_around and @items[at].mark == :finished {
        expect supervisor.send(call) fails e and e.message.contains("marked it finished")
        return
      }

      supervisor.send(call)
      @items[at].is_raised = false
      if outcome is :taken_off { _ = @items.remove(at) }
    }
  }
}

test "the board's loose ends, hands and full circles match the model" (steps: Week) with scenarios {
  set_time_limit(5m)
  play(() => {
    (team, supervisor) = ([on_desk("Ann"), joined("Bo"), joined("Cy")], signed_in("admin"))
    var model = Model {}
    model.follow(:write, team, supervisor)
    for step in steps {
      model.follow(step, team, supervisor)
      expect board_of(supervisor).cards
          .map(card => (card.number, card.hands, card.status is :raised))
        == model.items.map(item => (item.number, item.hands, item.is_raised))
    }
  })
}
