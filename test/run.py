#!/usr/bin/env python3
"""Runs the built server: with bad settings, twice at once, with several mills, and with
programs of a million lines."""
import time
from concurrent.futures import ThreadPoolExecutor

from shop import FIRST_PREAMBLE, MILLS, PORT, Mill, Operator, Server, launch, token

MAX_LINES = 1_000_000

# A program of that size is stopped after the first of these lines, and restarts at the second.
STOP_LINE = 999_850
RESTART_LINE = 999_800


def make_program(size):
    """Each line is as the server would write it. The tool is raised before each 100th line."""
    lines = ["G21", "T1 M6", "G0 X0. Y0. Z5. F200. S900 M3"]
    for number in range(4, size):
        cut = f"N{number} G1 X-{number % 9000}.1234 Y-1234.5678 Z-10.0625"
        lines.append("G0 Z5." if number % 100 == 99 else cut)
    return lines + ["M30"]


def make_holes(size):
    """Each line drills 9,999 holes, and only each 100th goes back to the starting height."""
    lines = ["G21 T1 M6", "G0 X0. Y0. Z5. F200. S900 M3", "G83 Z-8. R2. Q3. L0"]
    for number in range(4, size):
        retract = "G98" if number % 100 == 99 else "G99"
        step = "-0.5001" if number % 2 else "0.5001"
        lines.append(f"N{number} G91 {retract} X{step} Y{step} Q0.125 L9999")
    return lines + ["M30"]


def make_stops(size):
    """Nearly every line is an M1, and only each 100th turns the spindle and the coolant on again."""
    lines = ["G21 T1 M6", "G0 X0. Y0. Z5. F200. S900 M3 M8", "M0"]
    for number in range(4, size):
        lines.append("M3 M8" if number % 100 == 99 else f"N{number} M1")
    return lines + ["M30"]


def timed(label, work):
    began = time.monotonic()
    result = work()
    print(f"{label}: {time.monotonic() - began:.2f} s")
    return result


def exit_code_with(**options):
    process = launch(**options)
    try:
        return process.wait(30)
    finally:
        process.kill()


def refuse_bad_settings():
    assert exit_code_with(MACHINES=f"mill:{token('ann')}") == 2
    assert exit_code_with(MACHINES=f"old mill:{token('mill')}") == 2


def refuse_second_server(server):
    """It exits with 3, and leaves the first one's running job alone."""
    slot = ["G21 T1 M6", "G0 X0. Y0. Z5. S900 M3", "G1 Z-1. F100.", "X40.", "G0 Z5.", "M30"]
    ann = Operator()
    assert ann.upload("slot", slot) == "OK 6"
    job = ann.queue("slot", "mill0")
    mill = Mill("mill0", 256)
    mill.send(f"READY {job}")
    mill.expect_run(job, "slot", slot)

    assert exit_code_with(data=server.data, port=PORT + 1) == 3
    assert ann.ask(f"STATUS {job}").startswith(f"OK {job} running ")
    mill.finish(job)


def cut_with_small_buffer(name, job, lines):
    """Executes a line only when the next one can't fit, so the buffer is always full."""
    size = 256
    mill = Mill(name, size)
    assert mill.ask(f"READY {job}").endswith(f" from=1 preamble=6 lines={len(lines) + 6}")
    buffer = list(mill.read_lines(1, 6))
    for received, expected in enumerate(lines, 6):
        while sum(len(line) + 1 for line in buffer + [expected]) > size:
            buffer.pop(0)
            free = size - sum(len(line) + 1 for line in buffer)
            mill.send(f"RECEIVED {received}\nEXECUTED {received - len(buffer)}\nSPACE {free}")
        buffer += mill.read_lines(received + 1, 1)
        assert buffer[-1] == expected
    assert mill.ask(f"RECEIVED {len(lines) + 6}\nEXECUTED {len(lines) + 6}").startswith("DONE ")


def feed_several_mills():
    ann, lines = Operator(), make_program(1_000)
    assert ann.upload("small", lines) == "OK 1000"
    jobs = [ann.queue("small", name) for name in MILLS]
    with ThreadPoolExecutor(len(MILLS)) as pool:
        list(pool.map(lambda name, job: cut_with_small_buffer(name, job, lines), MILLS, jobs))


def stop_near_the_end(name, lines, confirms_each=True):
    """Takes a whole program into one buffer, and confirms it through STOP_LINE. Returns the job."""
    ann = Operator()
    assert timed(f"upload {name}", lambda: ann.upload(name, lines)) == f"OK {len(lines)}"
    job = ann.queue(name, "mill0")
    mill = Mill("mill0", 1 << 30)
    mill.send(f"READY {job}")
    timed(f"feed {name}", lambda: mill.expect_run(job, name, lines))

    last = len(FIRST_PREAMBLE) + STOP_LINE
    reports = [f"RECEIVED {n}\nEXECUTED {n}" for n in range(1 if confirms_each else last, last + 1)]
    assert timed(f"confirm {name}", lambda: mill.ask("\n".join(reports + ["STOP"]))) == "STOPPED"
    return job


def restart_near_the_end(server, job, name, lines, preamble_size):
    """Finishes a stopped job after a kill and a HOLD. Returns its preamble."""
    heading, preamble = timed(f"offer {name}", lambda: Operator().offer(f"OFFER {job}"))
    assert heading == f"OK {preamble_size} run=1 line={RESTART_LINE} executed={STOP_LINE}"
    timed(f"start with {name}", server.kill_and_start)
    ann = Operator()
    assert ann.offer(f"OFFER {job}") == (heading, preamble)

    approval = f"APPROVE {job} 1 {RESTART_LINE}"
    assert timed(f"approve {name}", lambda: ann.ask(approval)) == "OK"
    assert ann.ask(f"STATUS {job}").endswith(f" executed={STOP_LINE} line={RESTART_LINE}")
    assert timed(f"hold {name}", lambda: ann.ask(f"HOLD {job}")) == "OK"

    mill = Mill("mill0", 1 << 20)
    assert mill.ask("NEXT") == f"NEXT {job} {name}"
    assert mill.ask(f"READY {job}") == f"WAIT {job}"
    assert ann.ask(approval) == "OK"
    mill.expect_run(job, name, lines[RESTART_LINE - 1 :], RESTART_LINE, preamble)
    mill.finish(job)
    return preamble


def restart_among_cuts(server):
    lines = make_program(MAX_LINES)
    job = stop_near_the_end("cuts", lines)
    restart_near_the_end(server, job, "cuts", lines, preamble_size=10)
    assert Operator().ask("DELETE cuts") == "OK"


def restart_among_holes(server):
    lines = make_holes(MAX_LINES)
    job = stop_near_the_end("holes", lines)
    preamble = restart_near_the_end(server, job, "holes", lines, preamble_size=12)
    assert preamble[7:] == ["G0 X0. Y0.", "G0 G49 Z5. M9", "G0 F200.", "G83 Z-8. R2. Q0.125 L0", "G91"]


def restart_among_stops(server):
    lines = make_stops(MAX_LINES)
    job = stop_near_the_end("stops", lines, confirms_each=False)
    for latest, expected in [
        (3, f"OK 10 run=1 line=3 executed={STOP_LINE}"),
        (2, f"OK 6 run=1 line=1 executed={STOP_LINE} before_m0=3"),
    ]:
        heading, _ = timed("offer far back", lambda: Operator().offer(f"OFFER {job} {latest}"))
        assert heading == expected

    preamble = restart_near_the_end(server, job, "stops", lines, preamble_size=10)
    assert preamble[6:9] == ["S900 T1 M3", "G0 X0. Y0.", "G0 G49 Z5. M8"]


refuse_bad_settings()
with Server() as spool:
    refuse_second_server(spool)
    restart_among_cuts(spool)
    feed_several_mills()
    restart_among_holes(spool)
    restart_among_stops(spool)
    spool.process.terminate()
    spool.expect_clean_exit()
