import server/scenarios { anonymous }
import ./board
import ./cast { invited }
import ./main { play }
import ./scenes { board_of, card_of, hand_over, on_desk, titled, write }
import ./upsets { restart }

with scenarios

test "a loose end is written once, even if it's sent again after the server is killed" {
  play(() => {
    ann = on_desk("Ann")
    same_call = ann.with_header("idempotency-key", "k1")
    expect same_call.send(Server.writing.add(1, Details { title: "Fix the safe" })) == 1
    restart()
    expect same_call.send(Server.writing.add(1, Details { title: "Fix the safe" })) == 1
    expect board_of(ann).cards.size == 1
    expect anonymous().send(Server.board.current()) fails e and e.kind is :signed_out
  })
}

test "only the worker on the desk can write, reword or delete" {
  play(() => {
    (ann, bo, safe) = (on_desk("Ann"), invited("Bo"), titled("Safe"))
    write(ann, "Safe")
    expect not card_of(bo, 1).may_reword
    expect write(bo, "Taxi") fails e and e.kind is :forbidden
    expect bo.send(Server.writing.reword(1, Edit.of(safe, safe))) fails e and e.kind is :forbidden
    expect bo.send(Server.writing.delete(1, Seen.of(safe))) fails e and e.kind is :forbidden
  })
}

test "a deleted loose end's number isn't used again, and an old screen can't delete new words" {
  play(() => {
    (ann, safe, taxi) = (on_desk("Ann"), titled("Safe"), titled("Taxi"))
    write(ann, "Safe")
    expect ann.send(Server.writing.reword(1, Edit.of(safe, taxi))) == taxi
    expect ann.send(Server.writing.delete(1, Seen.of(safe))) fails e
      and e.code == "changed_elsewhere"
    ann.send(Server.writing.delete(1, Seen.of(taxi)))
    write(ann, "Refund")
    expect board_of(ann).cards.map(card => card.number) == [2]
  })
}

test "an author can't reword or delete a loose end that has come back to them" {
  play(() => {
    (ann, bo, safe) = (on_desk("Ann"), invited("Bo"), titled("Safe"))
    write(ann, "Safe")
    hand_over(ann, bo)
    hand_over(bo, ann)
    expect ann.send(Server.writing.reword(1, Edit.of(safe, safe))) fails e and e.kind is :forbidden
    expect ann.send(Server.writing.delete(1, Seen.of(safe))) fails e
      and e.message.contains("stays as it was written")
  })
}
