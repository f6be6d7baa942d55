import server/scenarios { anonymous, kill, start }
import ./account { joined }
import ./board
import ./main { play }

with scenarios

test "a loose end is written once, even if it's sent again after the server is killed" {
  play(() => {
    ann = joined("ann")
    same_call = ann.with_header("idempotency-key", "k1")
    expect same_call.send(Server.writing.add(Details { title: "Fix the safe" })) == 1
    kill()
    start([])
    expect same_call.send(Server.writing.add(Details { title: "Fix the safe" })) == 1
    expect ann.send(Server.board.current()).cards.size == 1
    expect anonymous().send(Server.board.current()) fails e and e.kind is :signed_out
  })
}
