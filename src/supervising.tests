import tasks
import server/scenarios { TestClient }
import ./cast { invited, signed_in }
import ./main { play }
import ./scenes {
  acceptance, board_of, card_of, decision, hand_over, mark, offer, on_desk, pass_around, shift_now,
  write,
}
import ./upsets { race }

with scenarios

// Ann has the desk, and her loose end 1 has just come back from Bo. Sue is a supervisor.
fn full_circle() -> (TestClient, TestClient, TestClient) {
  (ann, bo, sue) = (on_desk("Ann"), invited("Bo"), invited("Sue", :supervisor))
  write(ann, "Safe")
  hand_over(ann, bo)
  hand_over(bo, ann)
  (ann, bo, sue)
}

// The same, but loose end 1 is drifting, since Cy wrote it and has left.
fn drifting() -> (TestClient, TestClient, TestClient) {
  (cy, ann, bo) = (on_desk("Cy"), invited("Ann"), invited("Bo"))
  write(cy, "Safe")
  pass_around([cy, ann, bo, ann])
  (ann, bo, invited("Sue", :supervisor))
}

test "a loose end that's sent around carries its instructions, and can come full circle again" {
  play(() => {
    (ann, bo, sue) = full_circle()
    sue.send(decision(sue, 1, :sent_around, "Call the locksmith"))
    hand_over(ann, bo)
    expect card_of(bo, 1).status is :circulating
    expect card_of(bo, 1).instructions?.note == "Call the locksmith"
    hand_over(bo, ann)
    expect card_of(ann, 1).status is :raised and card_of(ann, 1).circles == 2
    sue.send(decision(sue, 1, :sent_around, "Today, please"))
    expect card_of(ann, 1).instructions?.note == "Today, please"
  })
}

test "instructions only spare a loose end at the handover that ends their own shift" {
  play(() => {
    ((ann, bo, sue), cy) = (full_circle(), invited("Cy"))
    hand_over(ann, bo)
    sue.send(decision(sue, 1, :sent_around, "Call the locksmith"))
    has_worked = each(false, true)
    if has_worked { mark(bo, 1, :worked_on, "Left them a message") }
    pass_around([bo, cy, ann])
    expect shift_now(ann) == 6
    expect card_of(ann, 1).status == if has_worked { :circulating } else { :raised }
  })
}

test "only a supervisor decides, and not on what isn't raised, drifting or late" {
  play(() => {
    (ann, _, sue) = full_circle()
    write(ann, "Taxi")
    for outcome in Outcome.all {
      expect ann.send(decision(ann, 1, outcome, "Mine")) fails e
        and e.message.contains("Only a supervisor")
      expect sue.send(decision(sue, 2, outcome, "Mine")) fails e
        and e.message.contains("isn't waiting")
    }
  })
}

test "instructions can't be blank, even for someone who calls the server directly" {
  play(() => {
    (_, _, sue) = full_circle()
    call = decision(sue, 1, :sent_around, "BLANK")
    expect sue.post(call.path, call.body.replace("BLANK", " ")).contains("Write a note")
    expect card_of(sue, 1).status is :raised
  })
}

test "what the desk has marked finished isn't sent around, and leaves at the handover" {
  play(() => {
    (ann, bo, sue) = full_circle()
    mark(ann, 1, :finished, "Reset it")
    expect sue.send(decision(sue, 1, :sent_around, "Again")) fails e
      and e.message.contains("marked it finished")
    hand_over(ann, bo)
    expect board_of(bo).cards.is_empty()
  })
}

test "a decision is refused if the desk has said something new since the supervisor looked" {
  play(() => {
    (ann, _, sue) = full_circle()
    as_seen = decision(sue, 1, :taken_off, "Mine")
    mark(ann, 1, :worked_on, "The locksmith is here")
    expect sue.send(as_seen) fails e and e.code == "changed_elsewhere"
  })
}

test "a decision changes the list that an incoming worker has read" {
  play(() => {
    (ann, bo, sue) = if each(true, false) { full_circle() } else { drifting() }
    mark(ann, 1, :untouched)
    offer(ann)
    as_read = acceptance(bo)
    sue.send(decision(sue, 1, each(Outcome.taken_off, Outcome.sent_around), "Noted"))
    expect bo.send(as_read) fails e and e.message.contains("The list has changed")
  })
}

test "of two supervisors who decide at once, only one does" {
  play(() => {
    (ann, _, sue) = if each(true, false) { full_circle() } else { drifting() }
    supervisors = [sue, signed_in("admin")]
    choices = [decision(ann, 1, :taken_off, "Mine"), decision(ann, 1, :sent_around, "Again")]
    simulate(only: [], () => {
      replies = tasks.map_index(2, i => supervisors[i].post_call(choices[i]))
      expect replies.count(reply => reply.status() == 200) == 1
      expect board_of(ann).cards.is_empty() == (replies[0].status() == 200)
    })
  })
}

test "a drifting loose end can't be both sent around and finished with no note" {
  play(() => {
    (ann, _, sue) = drifting()
    finishing = Server.marking.mark(Seen.of(card_of(ann, 1).marking), :finished, "")
    (people, moves) = ([ann, sue], [finishing, decision(sue, 1, :sent_around, "Again")])
    replies = race(at => people[at].post_call(moves[at]))

    expect replies.all(reply => reply.status() < 500)
    (is_finished, is_sent) = (replies[0].status() == 200, replies[1].status() == 200)
    expect is_finished != is_sent
    expect (card_of(ann, 1).marking.mark == :finished) == is_finished
    expect (card_of(ann, 1).instructions is not none) == is_sent
  })
}
