#!/usr/bin/env -S python3 -B
"""However a list has grown large, it's handed over, survives a restart and can be finished.

This takes minutes, so the gate doesn't run it. Run it after `stet build`.
"""
import contextlib
import os
import sys
import tempfile
from pathlib import Path

project = Path(__file__).resolve().parent.parent
sys.path.append(str(project / "test"))
os.environ.update(PROGRAM=str(project / "tmp/main"), PORT="8097", URL="http://127.0.0.1:8097")

from hotel import Person, server
from long_list import end_shift, pass_along

# Each comes to over 70 MB, by the number of its loose ends or by the length of their journeys.
for count, shifts in [(1_000, 18), (4_000, 4), (17_000, 1)]:
    print(f"{count} loose ends, for {shifts} shifts", flush=True)
    with tempfile.TemporaryDirectory() as folder, contextlib.chdir(folder):
        pass_along(count, shifts)
        with server("bo"):
            end_shift(shifts + 1, count, "finished")
            assert Person("ann").send("board/current")["cards"] == []
