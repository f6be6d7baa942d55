#!/usr/bin/env -S python3 -B
"""The desk can change hands however large its list has grown."""
from hotel import Person, server, side_by_side

# The most bytes that a note can have.
NOTE = "\N{BELLHOP BELL}" * 1_000

with server("ann"):
    pass

with server("bo"):
    ann, bo = Person("ann"), Person("bo")
    ann.send("handover/open_desk")

    def write_and_mark(_):
        number = ann.send("writing/add", shift_number=1, details={"title": "Safe", "background": NOTE})
        seen = {"number": number, "shift_number": 1, "note": ""}
        ann.send("marking/mark", seen=seen, chosen="untouched", note=NOTE)

    side_by_side(write_and_mark, range(8_500))
    ann.send("handover/offer", shift_number=1, message={"was": "", "now": ""})
    bo.send("handover/accept", shift_number=1, revision=bo.send("board/current")["revision"])
