#!/usr/bin/env python3
"""Feeds two mills at 9600 baud for three minutes, and then at full speed. Only one reports meanwhile.

After `stet build`, run: PROGRAM=tmp/main PORT=9000 slow/slow_mill.py
"""
import sys
import tempfile
import time
from concurrent.futures import ThreadPoolExecutor
from pathlib import Path

sys.path.append(str(Path(__file__).parent.parent / "test"))
from shop import LONG, MILLS, Operator, ReportingMill, Server


def cut_slowly(name, size, reports):
    job = Operator().queue("long", name)
    mill = ReportingMill(name, size, job)
    began = time.monotonic()
    while time.monotonic() - began < 180:
        mill.read_at_9600_baud()
        if reports:
            mill.confirm(mill.count)

    assert Operator().ask(f"STATUS {job}").startswith(f"OK {job} running ")
    while mill.count < len(LONG) + 6:
        if reports:
            mill.confirm(mill.count)
        mill.take(1 << 16)
    assert mill.ask(f"RECEIVED {mill.count}\nEXECUTED {mill.count}") == f"DONE {job}"


with tempfile.TemporaryDirectory() as data, Server(data):
    assert Operator().upload("long", LONG) == "OK 100003"
    with ThreadPoolExecutor() as pool:
        list(pool.map(cut_slowly, MILLS[:2], [524_288, 4_194_304], [True, False]))
