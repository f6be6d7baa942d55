#!/usr/bin/env -S python3 -B
"""A long query mustn't cost its length again for each row."""
import itertools
import time
from hotel import Person, server, side_by_side

# A fair answer takes about a tenth of a second, and one that rereads the query takes over 30.
MAX_SECONDS = 5

# A request's body may have 2 MB.
SIZE = 1_800_000

# Each is repeated to fill a field. Those with {} are different every time.
PIECES = ["a", "taxi ", "w{} ", "topic:guest,", "topic:{},", "status:{},", "f{}:x,", "-hands,"]


def filled_with(piece):
    return "".join(piece.format(count) for count in range(SIZE // len(piece)))[:SIZE]


with server("ann"):
    ann = Person("ann")
    ann.send("handover/open_desk")
    details = {"title": "Book a taxi"}
    side_by_side(lambda _: ann.send("writing/add", shift_number=1, details=details), range(3_000))

    for piece in PIECES:
        text = filled_with(piece)
        for export, field in itertools.product(
            ["archive/search", "shift_log/list"], ["search", "filter", "sort"]
        ):
            print(f"{export}, with its {field} full of {piece!r}", flush=True)
            began = time.monotonic()
            ann.send(export, query={field: text, "page_size": 10**9})
            assert time.monotonic() - began < MAX_SECONDS

    found = ann.send("archive/search", query={"filter": filled_with("topic:guest,")})
    assert found["total"] == 3_000
