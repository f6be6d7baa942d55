import server/scenarios { anonymous, kill, start }
import ./board
import ./main { play }
import ./scenes { board_of, on_desk }

with scenarios

test "a loose end is written once, even if it's sent again after the server is killed" {
  play(() => {
    ann = on_desk("Ann")
    same_call = ann.with_header("idempotency-key", "k1")
    expect same_call.send(Server.writing.add(1, Details { title: "Fix the safe" })) == 1
    kill()
    start([])
    expect same_call.send(Server.writing.add(1, Details { title: "Fix the safe" })) == 1
    expect board_of(ann).cards.size == 1
    expect anonymous().send(Server.board.current()) fails e and e.kind is :signed_out
  })
}
