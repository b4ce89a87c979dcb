#!/usr/bin/env python3
"""Ends real connections with lines unread, and checks that every confirmation was counted."""
import itertools
import time
from concurrent.futures import ThreadPoolExecutor

from shop import LONG, MILLS, Client, ReportingMill, start_server, token


def queue(name):
    ann = Client(f"OPERATOR {token('ann')}")
    return ann, int(ann.ask(f"QUEUE long {name}").removeprefix("OK "))


def expect_interrupted(ann, job, executed):
    deadline = time.monotonic() + 30
    while " running " in (status := ann.ask(f"STATUS {job}")) and time.monotonic() < deadline:
        time.sleep(0.01)
    assert " interrupted " in status and status.endswith(f" executed={executed}"), status


def hang_up_slowly(name, says_stop):
    ann, job = queue(name)
    mill = ReportingMill(name, 524_288, job)
    while mill.count < 1042:
        mill.read_at_9600_baud()
        mill.confirm(min(mill.count, 1042))
    if says_stop:
        mill.send("STOP")
    time.sleep(2)
    mill.hang_up()
    expect_interrupted(ann, job, 1036)
    assert ann.ask(f"OFFER {job}") == "OK 10 run=1 line=1037 executed=1036"


def hang_up_at_once(name, says_stop):
    ann, job = queue(name)
    mill = ReportingMill(name, 4096, job)
    arriving = itertools.chain.from_iterable(iter(lambda: mill.take(96), None))
    for count in itertools.islice(arriving, 506):
        mill.confirm(count)
    if says_stop:
        mill.send("STOP")
    mill.hang_up()
    expect_interrupted(ann, job, 500)
    assert ann.ask(f"CANCEL {job}") == "OK"


server = start_server()
try:
    assert Client(f"OPERATOR {token('ann')}").upload("long", LONG) == "OK 100003"
    with ThreadPoolExecutor() as pool:
        slow = pool.map(hang_up_slowly, MILLS[1:3], [True, False])
        for says_stop in [True, False] * 100:
            hang_up_at_once(MILLS[0], says_stop)
        list(slow)
finally:
    server.kill()
    server.wait()
