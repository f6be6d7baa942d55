#!/usr/bin/env -S python3 -B
"""A full desk, with the longest note on each loose end in each shift, goes on changing hands.

This takes minutes, so the gate doesn't run it. Run it after `stet build`. To find the size at which
the desk stops, give it a larger number of shifts than the usual 40. With `retimed` after that, each
loose end also has its times changed ten times in each shift, with the longest reason.
"""
import contextlib
import os
import sys
import tempfile
import time
from pathlib import Path

project = Path(__file__).resolve().parent.parent
sys.path.append(str(project / "test"))
os.environ.update(PROGRAM=str(project / "tmp/main"), PORT="8097", URL="http://127.0.0.1:8097")

from hotel import Person, change_times_ten_times, end_shift, server, side_by_side

NOTE = "\N{GRINNING FACE}" * 1_000
NUMBERS = range(1, 1_001)
LAST_SHIFT = int(sys.argv[1]) if len(sys.argv) > 1 else 40
RESTART = LAST_SHIFT * 9 // 10
IS_RETIMED = sys.argv[2:] == ["retimed"]


def work(shifts):
    for shift in shifts:
        began = time.monotonic()
        if IS_RETIMED and shift > 1:
            change_times_ten_times(Person("bo"), NOTE[:200])

        cards = end_shift(shift, NUMBERS, "worked_on", NOTE)
        assert [card["hands"] for card in cards] == [shift] * len(NUMBERS)
        print(f"shift {shift} was handed over, in {time.monotonic() - began:.1f} s", flush=True)


with tempfile.TemporaryDirectory() as folder, contextlib.chdir(folder):
    with server("ann"):
        ann = Person("ann")
        ann.send("handover/open_desk")
        arguments = {"shift_number": 1, "details": {"title": "Safe"}}
        side_by_side(lambda _: ann.send("writing/add", **arguments), NUMBERS)

    with server("bo"):
        work(range(1, RESTART))

    with server("bo"):
        work(range(RESTART, LAST_SHIFT + 1))
        assert Person("ann").send("board/current")["shift"]["number"] == LAST_SHIFT + 1
