#!/usr/bin/env -S python3 -B
"""However long a query is, it's answered or refused quickly."""
import time
from itertools import product
from hotel import Person, end_shift, server, side_by_side

# A fair answer takes about a tenth of a second, so this allows for a slow machine.
MAX_SECONDS = 5

# The longest that a search takes, and nearly the 2 MB that a request's body may have.
LONGEST, TOO_LONG = 2_000, 1_800_000

EXPORTS = ["archive/search", "shift_log/list"]

# Each is repeated to fill a field. Those with {} are different every time.
PIECES = ["a", "taxi ", "w{} ", "topic:guest,", "topic:{},", "status:{},", "f{}:x,", "-hands,"]


def filled_with(piece, size):
    return "".join(piece.format(count) for count in range(size // len(piece)))[:size]


with server("ann"):
    ann = Person("ann")
    ann.send("handover/open_desk")

with server("bo"):
    for shift, worker in enumerate([ann, Person("bo"), ann], start=1):
        arguments = {"shift_number": shift, "details": {"title": "Book a taxi"}}
        numbers = side_by_side(lambda _: worker.send("writing/add", **arguments), range(1_000))
        end_shift(shift, numbers, "finished")

    for piece, size in product(PIECES, [LONGEST, TOO_LONG]):
        text = filled_with(piece, size)
        for export, field in product(EXPORTS, ["search", "filter", "sort"]):
            print(f"{export}, with {size} characters of {piece!r} in its {field}", flush=True)
            began = time.monotonic()
            reason = ann.refusal(export, query={field: text, "page_size": 10**9})
            assert time.monotonic() - began < MAX_SECONDS
            if export == "archive/search" and size == TOO_LONG:
                assert reason and "That search is too long." in reason, reason
            else:
                assert reason is None, reason

    found = ann.send("archive/search", query={"filter": filled_with("topic:guest,", LONGEST)})
    assert found["total"] == 3_000
