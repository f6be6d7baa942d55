#!/usr/bin/env -S python3 -B
"""The desk can change hands however large its list has grown. slow/long_lists.py tries more."""
from hotel import Person, server, side_by_side

# The most bytes that a note can have.
NOTE = "\N{BELLHOP BELL}" * 1_000


def end_shift(shift, count, mark):
    """Ann works the odd shifts, and Bo the even ones."""
    worker, reader = map(Person, ["ann", "bo"] if shift % 2 else ["bo", "ann"])

    def mark_one(number):
        seen = {"number": number, "shift_number": shift, "note": ""}
        worker.send("marking/mark", seen=seen, chosen=mark, note=NOTE)

    side_by_side(mark_one, range(1, count + 1))
    worker.send("handover/offer", shift_number=shift, message={"was": "", "now": ""})
    board = reader.send("board/current")
    assert [card["hands"] for card in board["cards"]] == [shift] * count
    reader.send("handover/accept", shift_number=shift, revision=board["revision"])


def pass_along(count, shifts):
    with server("ann"):
        ann = Person("ann")
        ann.send("handover/open_desk")
        arguments = {"shift_number": 1, "details": {"title": "Safe", "background": NOTE}}
        side_by_side(lambda _: ann.send("writing/add", **arguments), range(count))

    with server("bo"):
        for shift in range(1, shifts + 1):
            end_shift(shift, count, "untouched")


if __name__ == "__main__":
    pass_along(count=8_500, shifts=1)  # about 70 MB
