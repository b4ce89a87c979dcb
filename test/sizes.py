#!/usr/bin/env python3
"""Uploads files at the size limit, and checks that they're sent whole after the server is killed."""
from shop import Client, start_server, token

MAX_BYTES = 48 << 20
OPENING = ["G21 T1 M6", "G0 X0. Y0. Z5. F200. S900 M3"]


def compact(cut):
    cuts = [cut.format(1_000_000 + i, 1000 + i % 8000) for i in range(999_997)]
    return OPENING + cuts + ["M30"]


def densest(cut):
    return OPENING + ["G43 Z5. H1"] + [cut] * 999_996 + ["M30"]


def padded(lines, size):
    """Adds spaces to a thousand of the lines, so that they all have `size` bytes without their ends."""
    each, extra = divmod(size - sum(map(len, lines)), 1000)
    return [line + " " * (each + (at < extra)) for at, line in enumerate(lines[:1000])] + lines[1000:]


def expect_kept(job, name, source, sent):
    global server
    ann = Client(f"OPERATOR {token('ann')}")
    reply = ann.upload(name, source)
    assert reply == f"OK {len(source)}", reply
    server.kill()
    server.wait()
    server = start_server()

    ann = Client(f"OPERATOR {token('ann')}")
    assert ann.ask(f"QUEUE {name} mill0") == f"OK {job}"
    mill = Client(f"MACHINE {token('mill0')} {1 << 30}")
    count = len(sent) + 6
    assert mill.ask(f"READY {job}") == f"JOB {job} {name} from=1 preamble=6 lines={count}"
    assert list(mill.read_run(1, count))[6:] == sent
    assert mill.ask(f"RECEIVED {count}\nEXECUTED {count}") == f"DONE {job}"


server = start_server()
try:
    # This has 44.8 MiB, and more than 48 MiB as it's sent.
    written = compact("N{}G1X-{}.1234Y-1234.5678Z-10.0625F1200")
    expect_kept(1, "compact", written, compact("N{} G1 X-{}.1234 Y-1234.5678 Z-10.0625 F1200."))

    # No file grows more than this one, since each of its words is as short as a word can be.
    written = densest("N1G2X1Y1Z1I1J1F1S1T1M3M8G43H1G17G21G40G54G80G90G94")
    sent = densest("N1 G2 G17 G21 G40 G43 G54 G80 G90 G94 X1. Y1. Z1. I1. J1. H1 F1. S1 T1 M3 M8")
    expect_kept(2, "densest", padded(written, MAX_BYTES), sent)

    ann = Client(f"OPERATOR {token('ann')}")
    reply = ann.upload("over", padded(written, MAX_BYTES + 1))
    assert reply == "ERR gcode line 1000000 makes the program too big", reply

    # Comments aren't sent, so they don't make a file too big.
    assert ann.upload("remarks", OPENING + [f"X1 ({'a' * 1000})"] * 60_000 + ["M30"]) == "OK 60003"
finally:
    server.kill()
    server.wait()
