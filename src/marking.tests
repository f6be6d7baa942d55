import server/scenarios
import ./cast { invited, signed_in }
import ./main { play }
import ./scenes { card_of, decision, hand_over, on_desk, pass_around, write }

with scenarios

test "only the worker on the desk can mark, and they can change their mind" {
  play(() => {
    (ann, bo) = (on_desk("Ann"), invited("Bo"))
    write(ann, "Safe")
    hand_over(ann, bo)
    for other in [ann, signed_in("admin")] {
      expect scenes.mark(other, 1, :finished) fails e
        and e.message == "Only the worker who has the desk can do that."
    }

    scenes.mark(bo, 1, :finished)
    scenes.mark(bo, 1, :untouched)
    expect card_of(bo, 1).marking.mark == :untouched
  })
}

test "a worker who has worked on something has to say what they did" {
  play(() => {
    ann = on_desk("Ann")
    write(ann, "Safe")
    expect scenes.mark(ann, 1, :worked_on, " ") fails e and e.field == "note"
  })
}

test "finishing needs a note while a loose end is raised or has instructions, however old" {
  play(() => {
    (ann, bo, ruth) = (on_desk("Ann"), invited("Bo"), invited("Ruth", :supervisor))
    for title in ["Safe", "Taxi"] { write(ann, title) }
    hand_over(ann, bo)
    scenes.mark(bo, 2, :worked_on, "Asked for a price")
    hand_over(bo, ann)

    blank = each("", "   ", "\n\u{3000}")
    expect scenes.mark(ann, 1, :finished, blank) fails e and e.field == "note"
    scenes.mark(ann, 1, :finished, "Engineering reset the safe")
    expect scenes.mark(ann, 1, :finished, blank) fails e and e.field == "note"
    expect card_of(ann, 1).marking.note == "Engineering reset the safe"
    scenes.mark(ann, 2, :finished, blank)

    scenes.mark(ann, 1, :untouched, blank)
    ruth.send(decision(ruth, 1, :sent_around, "Ring Keyline"))
    expect scenes.mark(ann, 1, :finished, blank) fails e and e.field == "note"
    pass_around([ann, bo, ruth, bo])
    expect card_of(bo, 1).status is :circulating
    expect scenes.mark(bo, 1, :finished, blank) fails e and e.field == "note"
    scenes.mark(bo, 1, :finished, "Keyline came")
  })
}

test "a mark that was meant for an earlier shift, or for a closed loose end, is refused" {
  play(() => {
    (ann, bo) = (on_desk("Ann"), invited("Bo"))
    for title in ["Safe", "Taxi"] { write(ann, title) }
    (safe, taxi) = (Seen.of(card_of(ann, 1).marking), Seen.of(card_of(ann, 2).marking))
    scenes.mark(ann, 2, :finished)
    hand_over(ann, bo)
    hand_over(bo, ann)
    expect ann.send(Server.marking.mark(safe, :finished, "")) fails e
      and e.code == "changed_elsewhere"
    expect ann.send(Server.marking.mark(taxi, :untouched, "")) fails e
      and e.message == "That loose end is no longer on the desk."
  })
}
