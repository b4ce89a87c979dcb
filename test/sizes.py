#!/usr/bin/env python3
"""Uploads files at the size limit, and checks that they're sent whole after the server is killed."""
from shop import Client, start_server, token

OPENING = ["G21 T1 M6", "G0 X0. Y0. Z5. F200. S900 M3"]


def compact(cut):
    cuts = [cut.format(1_000_000 + i, 1000 + i % 8000) for i in range(999_997)]
    return OPENING + cuts + ["M30"]


def expect_kept(job, name, source, sent):
    global server
    ann = Client(f"OPERATOR {token('ann')}")
    reply = ann.upload(name, source)
    assert reply == f"OK {len(source)}", reply
    server.kill()
    server.wait()
    server = start_server()

    ann = Client(f"OPERATOR {token('ann')}")
    assert ann.ask(f"QUEUE {name} mill0") == f"OK {job}"
    mill = Client(f"MACHINE {token('mill0')} {1 << 30}")
    count = len(sent) + 6
    assert mill.ask(f"READY {job}") == f"JOB {job} {name} from=1 preamble=6 lines={count}"
    assert list(mill.read_run(1, count))[6:] == sent
    assert mill.ask(f"RECEIVED {count}\nEXECUTED {count}") == f"DONE {job}"


server = start_server()
try:
    # This has 44.8 MiB, and more than 48 MiB as it's sent.
    written = compact("N{}G1X-{}.1234Y-1234.5678Z-10.0625F1200")
    expect_kept(1, "compact", written, compact("N{} G1 X-{}.1234 Y-1234.5678 Z-10.0625 F1200."))
finally:
    server.kill()
    server.wait()
