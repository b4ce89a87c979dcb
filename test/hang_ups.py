#!/usr/bin/env python3
"""Ends real connections with lines unread, and checks that every confirmation was counted."""
import fcntl
import itertools
import signal
import time
from concurrent.futures import ThreadPoolExecutor

from shop import LONG, MILLS, Operator, ReportingMill, Server

SIOCOUTQNSD = 0x894B  # asks Linux how many bytes it hasn't sent yet


def expect_interrupted(ann, job, executed):
    deadline = time.monotonic() + 30
    while " running " in (status := ann.ask(f"STATUS {job}")) and time.monotonic() < deadline:
        time.sleep(0.01)
    assert " interrupted " in status and status.endswith(f" executed={executed}"), status


def hang_up_slowly(name, says_stop):
    ann = Operator()
    job = ann.queue("long", name)
    mill = ReportingMill(name, 524_288, job)
    while mill.count < 1042:
        mill.read_at_9600_baud()
        mill.confirm(min(mill.count, 1042))
    if says_stop:
        mill.send("STOP")
    time.sleep(2)
    mill.hang_up()
    expect_interrupted(ann, job, 1036)
    assert ann.ask(f"OFFER {job}") == "OK 10 run=1 line=1037 executed=1036"


def hang_up_at_once(name, says_stop):
    ann = Operator()
    job = ann.queue("long", name)
    mill = ReportingMill(name, 4096, job)
    arriving = itertools.chain.from_iterable(iter(lambda: mill.take(96), None))
    for count in itertools.islice(arriving, 506):
        mill.confirm(count)
    if says_stop:
        mill.send("STOP")

    # Hanging up with lines unread throws away any report that hasn't left the mill's own system.
    while any(fcntl.ioctl(mill.socket, SIOCOUTQNSD, bytes(4))):
        pass
    mill.hang_up()
    expect_interrupted(ann, job, 500)
    assert ann.ask(f"CANCEL {job}") == "OK"


def end_unseen(server, size, shuts_down):
    """The spool is frozen, so it finds the reports and the end waiting together."""
    job = Operator().queue("long", MILLS[0])
    mill = ReportingMill(MILLS[0], size, job)
    while mill.count < 100:
        mill.take(96)
    time.sleep(0.2)
    server.process.send_signal(signal.SIGSTOP)
    time.sleep(0.1)
    reports = [f"RECEIVED {n}\nEXECUTED {n}" + f"\nSPACE {size}" * 10 for n in range(1, 101)]
    mill.send("\n".join(reports))
    time.sleep(0.1)
    if shuts_down:
        server.process.terminate()
    else:
        mill.hang_up()
    server.process.send_signal(signal.SIGCONT)
    if shuts_down:
        server.expect_clean_exit()
        server.start()

    ann = Operator()
    expect_interrupted(ann, job, 94)
    assert ann.ask(f"CANCEL {job}") == "OK"


with Server() as spool:
    assert Operator().upload("long", LONG) == "OK 100003"
    with ThreadPoolExecutor() as pool:
        slow = pool.map(hang_up_slowly, MILLS[1:3], [True, False])
        for says_stop in [True, False] * 100:
            hang_up_at_once(MILLS[0], says_stop)
        list(slow)

    for size, shuts_down in itertools.product([4096, 4_194_304], [False, True]):
        end_unseen(spool, size, shuts_down)
