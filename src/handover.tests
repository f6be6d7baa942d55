import tasks
import server/scenarios { wait }
import ./cast { id_of, invited }
import ./main { play }
import ./scenes { acceptance, board_of, card_of, hand_over, mark, on_desk, write }
import ./upsets { restart }

with scenarios

test "the desk is only opened once" {
  play(() => {
    (ann, bo) = (on_desk("Ann"), invited("Bo"))
    expect bo.send(Server.handover.open_desk()) fails e and e.message.contains("already opened")
    expect board_of(ann).shift.worker == "Ann"
  })
}

test "the outgoing worker is responsible until someone accepts, however long that takes" {
  play(() => {
    (ann, bo) = (on_desk("Ann"), invited("Bo"))
    scenes.offer(ann)
    wait(30h)
    restart()
    expect board_of(bo).shift.worker == "Ann"
    bo.send(acceptance(bo))
    expect board_of(ann).shift.worker == "Bo" and board_of(ann).stage is :working
  })
}

test "a list can't be accepted before it's offered, once it's withdrawn, or by its own worker" {
  play(() => {
    (ann, bo) = (on_desk("Ann"), invited("Bo"))
    expect bo.send(acceptance(bo)) fails e and e.message == "The list isn't on offer right now."
    expect bo.send(Server.handover.offer(1, Edit.of("", ""))) fails e and e.kind is :forbidden
    scenes.offer(ann)
    expect ann.send(acceptance(ann)) fails e and e.message.contains("Someone else has to accept")
    expect bo.send(Server.handover.withdraw(1)) fails e and e.kind is :forbidden
    ann.send(Server.handover.withdraw(1))
    expect bo.send(acceptance(bo)) fails e and e.message == "The list isn't on offer right now."
  })
}

test "accepting fails if the message has changed since it was read, even if it was changed back" {
  play(() => {
    (ann, bo) = (on_desk("Ann"), invited("Bo"))
    scenes.offer(ann, "Quiet night")
    as_read = acceptance(bo)
    scenes.offer(ann, "The lift is out")
    expect bo.send(as_read) fails e and e.message == list_changed
    scenes.offer(ann, "Quiet night")
    expect bo.send(as_read) fails e and e.message == list_changed
  })
}

test "a change that isn't to the list doesn't stop an acceptance" {
  play(() => {
    (ann, bo) = (on_desk("Ann"), invited("Bo"))
    scenes.offer(ann)
    as_read = acceptance(bo)
    scenes.offer(ann)
    _ = invited("Cy")
    bo.send(as_read)
  })
}

test "of four workers who accept at once, exactly one gets the desk, and the rest are told who" {
  play(() => {
    ann = on_desk("Ann")
    names = ["Bo", "Cy", "Di", "Ed"]
    workers = names.map(name => invited(name))
    scenes.offer(ann)
    call = acceptance(ann)
    simulate(only: [], () => {
      replies = tasks.map_index(workers.size, i => workers[i].post_call(call))
      winner = names[replies.find_where(reply => reply.status() == 200) else panic("nobody won")]
      expect replies.count(reply => reply.contains("{winner} has the desk now")) == 3
      expect board_of(ann).shift.worker == winner and board_of(ann).shift.number == 2
    })
  })
}

test "a call that's left over from a worker's earlier shift is refused" {
  play(() => {
    (ann, bo) = (on_desk("Ann"), invited("Bo"))
    hand_over(ann, bo)
    hand_over(bo, ann)
    expect ann.send(Server.handover.offer(1, Edit.of("", ""))) fails e
      and e.message == "That shift is over. Ann has the desk now."
  })
}

test "only a supervisor can step in, and not for themselves" {
  play(() => {
    (ann, bo, sue) = (on_desk("Ann"), invited("Bo"), invited("Sue", :supervisor))
    write(ann, "Fix the safe")
    expect bo.send(Server.handover.step_in(1)) fails e and e.kind is :forbidden
    sue.send(Server.handover.step_in(1))
    expect board_of(bo).shift.worker == "Ann"
    expect board_of(bo).stage == :stepped_in(id_of(sue, "sue"), "Sue")
    sue.send(acceptance(sue))
    expect sue.send(Server.handover.step_in(2)) fails e and e.kind is :forbidden
  })
}

test "a handover carries everything that isn't finished, and counts one more pair of hands" {
  play(() => {
    (ann, bo) = (on_desk("Ann"), invited("Bo"))
    for title in ["Safe", "Taxi", "Refund"] { write(ann, title) }
    mark(ann, 1, :worked_on, "Called the locksmith")
    mark(ann, 2, :finished)
    hand_over(ann, bo)
    expect board_of(bo).cards.map(card => (card.number, card.hands)) == [(1, 2), (3, 2)]
    expect card_of(bo, 1).trail.map(stop => stop.mark) == [some(:worked_on), none]
  })
}

test "a list with an unmarked loose end only moves once a supervisor has stepped in" {
  play(() => {
    (ann, bo, sue) = (on_desk("Ann"), invited("Bo"), invited("Sue", :supervisor))
    scenes.offer(ann)
    write(ann, "Safe")
    expect scenes.offer(ann) fails e and e.message == "Mark every loose end before you hand over."
    expect bo.send(acceptance(bo)) fails e and e.message.contains("has to be marked")
    sue.send(Server.handover.step_in(1))
    bo.send(acceptance(bo))
    expect card_of(bo, 1).trail.all(stop => stop.mark is none) and card_of(bo, 1).hands == 2
  })
}

test "accepting fails if a loose end has changed since the list was read" {
  play(() => {
    (ann, bo) = (on_desk("Ann"), invited("Bo"))
    write(ann, "Safe")
    mark(ann, 1, :untouched)
    scenes.offer(ann)
    as_read = acceptance(bo)
    match each(0..3) {
      0 => mark(ann, 1, :finished)
      1 => mark(ann, 1, :untouched, "The guest is angry")
      else => {
        write(ann, "Taxi")
        mark(ann, 2, :untouched)
      }
    }

    expect bo.send(as_read) fails e and e.message == list_changed
    bo.send(acceptance(bo))
  })
}

test "a handover happens whole and once, even if the server crashes or its disk fails" {
  play(() => {
    (ann, bo) = (on_desk("Ann"), invited("Bo"))
    for number in 1..=2 {
      write(ann, "Loose end {number}")
      mark(ann, number, :untouched)
    }

    scenes.offer(ann)
    (same_call, call) = (bo.with_header("idempotency-key", "k1"), acceptance(bo))
    _ = simulate(() => same_call.post_call(call))
    same_call.send(call)
    expect board_of(bo).shift.number == 2 and board_of(bo).cards.map(card => card.hands) == [2, 2]
  })
}
