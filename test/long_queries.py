#!/usr/bin/env -S python3 -B
"""A long query mustn't cost its length again for each row."""
import time
from hotel import Person, server, side_by_side

# A fair answer takes about a tenth of a second, and one that rereads the query takes over 30.
MAX_SECONDS = 5

with server("ann"):
    ann = Person("ann")
    ann.send("handover/open_desk")
    details = {"title": "Book a taxi"}
    side_by_side(lambda _: ann.send("writing/add", shift_number=1, details=details), range(3_000))

    began = time.monotonic()
    found = ann.send("archive/search", query={"filter": "topic:guest," * 150_000})
    assert found["total"] == 3_000
    assert time.monotonic() - began < MAX_SECONDS
