#!/usr/bin/env python3
"""Feeds two mills at 9600 baud for three minutes, and then at full speed. Only one reports meanwhile.

After `stet build`, run: PROGRAM=tmp/main PORT=9000 slow/slow_mill.py
"""
import sys
import tempfile
import time
from concurrent.futures import ThreadPoolExecutor
from pathlib import Path

sys.path.append(str(Path(__file__).parent.parent / "test"))
from shop import LONG, MILLS, Client, ReportingMill, start_server, token


def cut_slowly(job, size, reports):
    mill = ReportingMill(MILLS[job], size, job)
    began = time.monotonic()
    while time.monotonic() - began < 180:
        mill.read_at_9600_baud()
        if reports:
            mill.confirm(mill.count)

    assert Client(f"OPERATOR {token('ann')}").ask(f"STATUS {job}").startswith(f"OK {job} running ")
    while mill.count < len(LONG) + 6:
        if reports:
            mill.confirm(mill.count)
        mill.take(1 << 16)
    assert mill.ask(f"RECEIVED {mill.count}\nEXECUTED {mill.count}") == f"DONE {job}"


with tempfile.TemporaryDirectory() as data:
    server = start_server(data)
    try:
        ann = Client(f"OPERATOR {token('ann')}")
        assert ann.upload("long", LONG) == "OK 100003"
        for job in [1, 2]:
            assert ann.ask(f"QUEUE long {MILLS[job]}") == f"OK {job}"
        with ThreadPoolExecutor() as pool:
            list(pool.map(cut_slowly, [1, 2], [524_288, 4_194_304], [True, False]))
    finally:
        server.kill()
        server.wait()
