#!/usr/bin/env -S python3 -B
"""A full desk with long journeys is handed over, survives a restart and can be finished."""
from hotel import Person, change_times_ten_times, end_shift, server, side_by_side

# The most bytes that a note can have.
NOTE = "\N{BELLHOP BELL}" * 1_000

# The same for a name, which each card has for its author and every shift in its trail.
NAME = NOTE[:100]

# These come to over 70 MB, and by default the store refuses a change of over 64 MiB.
COUNT, SHIFTS = 1_000, 18
NUMBERS = range(1, COUNT + 1)

with server("ann"):
    ann = Person("ann")
    ann.send("handover/open_desk")
    arguments = {"shift_number": 1, "details": {"title": "Safe", "background": NOTE}}
    reasons = side_by_side(lambda _: ann.refusal("writing/add", **arguments), range(COUNT + 100))
    assert reasons.count(None) == COUNT
    assert all("The desk is full." in reason for reason in reasons if reason)

with server("bo"):
    ann = Person("ann")
    ann.send("account/change_name", name={"was": "Admin", "now": NAME})
    bo = next(person for person in ann.send("people/list") if person["may_change"])
    ann.send("people/change_name", id=bo["id"], name={"was": "Admin", "now": NAME})

    for shift in range(1, SHIFTS + 1):
        if shift == 2:
            change_times_ten_times(Person("bo"), NOTE[:200])

        cards = end_shift(shift, NUMBERS, "untouched", NOTE)
        assert [card["hands"] for card in cards] == [shift] * COUNT
        assert {stop["shift"]["worker"] for card in cards for stop in card["trail"]} == {NAME}

with server("bo"):
    end_shift(SHIFTS + 1, NUMBERS, "finished", NOTE)
    assert Person("ann").send("board/current")["cards"] == []
    assert len(Person("ann").send("board/loose_end", number=COUNT)["time_changes"]) == 10
