#!/usr/bin/env python3
"""Uploads files at the limits on size and just over. Those that fit are sent whole after a kill."""
from shop import Mill, Operator, Server

MAX_BYTES = 48 << 20
OPENING = ["G21 T1 M6", "G0 X0. Y0. Z5. F200. S900 M3"]


def compact(cut):
    cuts = [cut.format(1_000_000 + i, 1000 + i % 8000) for i in range(999_997)]
    return OPENING + cuts + ["M30"]


def largest(extra):
    """Returns a million lines of 48 MiB, and the same as they're sent, in 60 MiB and `extra` bytes."""
    sent = OPENING + ["G1 G17 G21 G40 G54 G80 G90 G94 X1. Y1. Z1. F1. S900 T1 M3 M8"] * 999_997 + ["M30"]
    each, rest = divmod((60 << 20) + extra - sum(map(len, sent)), 999_997)
    for at in range(999_997):
        sent[at + 2] = sent[at + 2].replace("F1.", "F1" + "0" * (each + (at < rest)) + ".")
    written = [line.replace(" ", "").replace(".", "") for line in sent]
    return padded(written, MAX_BYTES), sent


def padded(lines, size):
    """Adds spaces to the first lines, so that they all have `size` bytes without their ends."""
    each, rest = divmod(size - sum(map(len, lines)), 10_000)
    assert each >= 0
    return [line + " " * (each + (at < rest)) for at, line in enumerate(lines[:10_000])] + lines[10_000:]


def expect_kept(server, name, source, sent):
    reply = Operator().upload(name, source)
    assert reply == f"OK {len(source)}", reply
    server.kill_and_start()

    job = Operator().queue(name, "mill0")
    mill = Mill("mill0", 1 << 30)
    mill.send(f"READY {job}")
    mill.expect_run(job, name, sent)
    mill.finish(job)


with Server() as spool:
    # This has 44.8 MiB, and more than 48 MiB as it's sent.
    written = compact("N{}G1X-{}.1234Y-1234.5678Z-10.0625F1200")
    expect_kept(spool, "compact", written, compact("N{} G1 X-{}.1234 Y-1234.5678 Z-10.0625 F1200."))

    written, sent = largest(0)
    expect_kept(spool, "largest", written, sent)

    ann = Operator()
    for over in [padded(written, MAX_BYTES + 1), largest(1)[0]]:
        reply = ann.upload("over", over)
        assert reply == "ERR gcode line 1000000 makes the program too big", reply

    reply = ann.upload("over", [""] + compact("N{} G1 X-{}.1234 Y-1234.5678 Z-10.0625"))
    assert reply == "ERR gcode line 1000001 makes the program too big", reply
    wide = OPENING + ["N999999999 G1 X-9999.9999 Y-9999.9999 Z-9999.9999 F99999.9999"] * 900_000
    assert ann.upload("wide", wide).endswith(" makes the program too big")

    # Comments aren't sent, so they don't make a file too big.
    assert ann.upload("remarks", OPENING + [f"X1 ({'a' * 1000})"] * 60_000 + ["M30"]) == "OK 60003"
