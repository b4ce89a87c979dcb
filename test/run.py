#!/usr/bin/env python3
"""Runs the built server: with bad settings, old data, the largest program, and several mills."""
import os
import subprocess
import time
import zipfile
from concurrent.futures import ThreadPoolExecutor
from pathlib import Path

from shop import MILLS, PORT, Client, start_server, token

MAX_LINES = 1_000_000


def make_program(size):
    """Each line is as the server would write it. The tool is raised before each 100th line."""
    lines = ["G21", "T1 M6", "G0 X0. Y0. Z5. F200. S900 M3"]
    for number in range(4, size):
        cut = f"N{number} G1 X-{number % 9000}.1234 Y-1234.5678 Z-10.0625"
        lines.append("G0 Z5." if number % 100 == 99 else cut)
    return lines + ["M30"]


def make_holes(size):
    """Each line drills 9,999 holes, and only each 100th goes back to the starting height."""
    lines = ["G21 T1 M6", "G0 X0. Y0. Z5. F200. S900 M3", "G83 Z-8. R2. Q3. L0"]
    for number in range(4, size):
        retract = "G98" if number % 100 == 99 else "G99"
        step = "-0.5001" if number % 2 else "0.5001"
        lines.append(f"N{number} G91 {retract} X{step} Y{step} Q0.125 L9999")
    return lines + ["M30"]


def make_stops(size):
    """Nearly every line is an M1, and only each 100th turns the spindle and the coolant on again."""
    lines = ["G21 T1 M6", "G0 X0. Y0. Z5. F200. S900 M3 M8", "M0"]
    for number in range(4, size):
        lines.append("M3 M8" if number % 100 == 99 else f"N{number} M1")
    return lines + ["M30"]


def timed(label, work):
    began = time.monotonic()
    result = work()
    print(f"{label}: {time.monotonic() - began:.2f} s")
    return result


def cut_with_small_buffer(name, job, lines):
    """Executes a line only when the next one can't fit, so the buffer is always full."""
    size = 256
    mill = Client(f"MACHINE {token(name)} {size}")
    assert mill.ask(f"READY {job}").endswith(f" from=1 preamble=6 lines={len(lines) + 6}")
    buffer = list(mill.read_run(1, 6))
    for received, expected in enumerate(lines, 6):
        while sum(len(line) + 1 for line in buffer + [expected]) > size:
            buffer.pop(0)
            free = size - sum(len(line) + 1 for line in buffer)
            mill.send(f"RECEIVED {received}\nEXECUTED {received - len(buffer)}\nSPACE {free}")
        buffer += mill.read_run(received + 1, 1)
        assert buffer[-1] == expected
    assert mill.ask(f"RECEIVED {len(lines) + 6}\nEXECUTED {len(lines) + 6}").startswith("DONE ")


def cut_most_of(job, name, lines):
    """Takes the whole program into one buffer, and confirms all but 150 lines, one by one."""
    mill = Client(f"MACHINE {token('mill0')} {1 << 30}")
    assert mill.ask(f"READY {job}") == f"JOB {job} {name} from=1 preamble=6 lines={len(lines) + 6}"
    assert list(mill.read_run(1, len(lines) + 6))[6:] == lines
    reports = [f"RECEIVED {n}\nEXECUTED {n}" for n in range(1, len(lines) + 6 - 149)]
    assert mill.ask("\n".join(reports + ["STOP"])) == "STOPPED"


def start_on_old_data(name):
    os.mkdir(name, 0o700)
    with zipfile.ZipFile(Path(__file__).with_name(f"{name}.zip")) as saved:
        saved.extractall(name)
    return start_server(name)


def restart_from_data_before_cycles():
    """The last version without cycles saved README.md's slot job, approved at line 3."""
    server = start_on_old_data("data_before_cycles")
    try:
        ann = Client(f"OPERATOR {token('ann')}")
        assert ann.ask("STATUS 1") == (
            "OK 1 approved machine=mill0 program=slot lines=6 runs=1 received=6 executed=3 line=3"
        )
        assert ann.ask("OFFER 1") == "OK 10 run=1 line=3 executed=3"
        mill = Client(f"MACHINE {token('mill0')} 256")
        assert mill.ask("READY 1") == "JOB 1 slot from=3 preamble=10 lines=14"
        assert list(mill.read_run(1, 14)) == [
            *["G17 G40 G80 G94", "G91 G28 Z0.", "M5", "G98 M9", "G0 G21 G49 G54 G90", "T1 M6"],
            *["S900 T1 M3", "G0 X0. Y0.", "G0 G49 Z5. M9", "G0 G90 F0."],
            *["G1 Z-1. F100.", "X40.", "G0 Z5.", "M30"],
        ]
        assert mill.ask("RECEIVED 14\nEXECUTED 14") == "DONE 1"
    finally:
        server.kill()
        server.wait()


def restart_from_data_before_stops():
    """The last version without stops saved two approved jobs, and sent just these runs for them."""
    server = start_on_old_data("data_before_stops")
    try:
        opening = ["G17 G40 G80 G94", "G91 G28 Z0.", "M5", "G98 M9", "G0 G21 G49 G54 G90", "T1 M6"]
        idle = Client(f"MACHINE {token('mill0')} 256")
        assert idle.ask("READY 1") == "JOB 1 row from=3 preamble=10 lines=14"
        assert list(idle.read_run(1, 14)) == opening + [
            *["S0 T1 M5", "G0 X0. Y0.", "G0 G49 Z10. M9", "G0 G90 F0."],
            *["S900 M4 M8", "G81 Z-8. R2. F100.", "X20.", "M30"],
        ]
        drilling = Client(f"MACHINE {token('mill1')} 256")
        assert drilling.ask("READY 2") == "JOB 2 row from=5 preamble=12 lines=14"
        assert list(drilling.read_run(1, 14)) == opening + [
            *["S900 T1 M4", "G0 X0. Y0.", "G0 G49 Z10. M8", "G0 F100.", "G81 Z-8. R2. L0", "G90"],
            *["X20.", "M30"],
        ]
    finally:
        server.kill()
        server.wait()


def run_joined_files_from_old_data():
    """The last version that accepted one file after another that was cut short saved such a job."""
    server = start_on_old_data("data_with_joined_files")
    try:
        mill = Client(f"MACHINE {token('mill0')} 256")
        assert mill.ask("READY 1") == "JOB 1 joined from=1 preamble=6 lines=17"
        assert list(mill.read_run(1, 17))[6:] == [
            *["", "", "G21 T1 M6", "G0 X0. Y0. Z10. S900 M3", "G1 Z-5. F100."],
            *["", "", "G21", "G0 X50. Y50.", "Z10.", "M30"],
        ]
        assert mill.ask("RECEIVED 17\nEXECUTED 17") == "DONE 1"
    finally:
        server.kill()
        server.wait()


def exit_code_with(machines):
    settings = {**os.environ, "OPERATORS": f"ann:{token('ann')}", "MACHINES": machines}
    command = [os.environ["PROGRAM"], "--listen", f"127.0.0.1:{PORT}"]
    return subprocess.run(command, env=settings, timeout=30).returncode


assert exit_code_with(f"mill:{token('ann')}") == 2
assert exit_code_with(f"old mill:{token('mill')}") == 2
restart_from_data_before_cycles()
restart_from_data_before_stops()
run_joined_files_from_old_data()

server = start_server()
try:
    large, small = make_program(MAX_LINES), make_program(1_000)
    ann = Client(f"OPERATOR {token('ann')}")
    assert ann.upload("over", [""] + large) == "ERR gcode line 1000001 makes the program too big"
    wide = large[:3] + ["N999999999 G1 X-9999.9999 Y-9999.9999 Z-9999.9999 F99999.9999"] * 900_000
    assert ann.upload("wide", wide).endswith(" makes the program too big")
    assert timed("upload", lambda: ann.upload("large", large)) == f"OK {MAX_LINES}"
    assert ann.ask("QUEUE large mill0") == "OK 1"
    timed("feed", lambda: cut_most_of(1, "large", large))

    server.kill()
    server.wait()
    server = timed("start", start_server)
    ann = Client(f"OPERATOR {token('ann')}")
    assert timed("offer", lambda: ann.ask("OFFER 1")) == "OK 10 run=1 line=999800 executed=999850"
    preamble = [ann.read() for _ in range(10)]
    assert timed("approve", lambda: ann.ask("APPROVE 1 1 999800")) == "OK"
    assert ann.ask("STATUS 1").endswith(" executed=999850 line=999800")
    assert timed("hold", lambda: ann.ask("HOLD 1")) == "OK"
    mill = Client(f"MACHINE {token('mill0')} {1 << 20}")
    assert mill.ask("NEXT") == "NEXT 1 large"
    assert mill.ask("READY 1") == "WAIT 1"
    assert ann.ask("APPROVE 1 1 999800") == "OK"
    assert mill.read() == "JOB 1 large from=999800 preamble=10 lines=211"
    assert list(mill.read_run(1, 211)) == preamble + large[999_799:]
    assert mill.ask("RECEIVED 211\nEXECUTED 211") == "DONE 1"
    assert ann.ask("DELETE large") == "OK"

    assert ann.upload("small", small) == "OK 1000"
    jobs = {name: job for job, name in enumerate(MILLS, 2)}
    for name in MILLS:
        assert ann.ask(f"QUEUE small {name}") == f"OK {jobs[name]}"
    with ThreadPoolExecutor(len(MILLS)) as pool:
        list(pool.map(lambda name: cut_with_small_buffer(name, jobs[name], small), MILLS))

    holes = make_holes(MAX_LINES)
    assert timed("upload holes", lambda: ann.upload("holes", holes)) == f"OK {MAX_LINES}"
    assert ann.ask("QUEUE holes mill0") == "OK 10"
    timed("feed holes", lambda: cut_most_of(10, "holes", holes))
    reply = timed("offer holes", lambda: ann.ask("OFFER 10"))
    assert reply == "OK 12 run=1 line=999800 executed=999850"
    preamble = [ann.read() for _ in range(12)]
    assert preamble[7:9] == ["G0 X0. Y0.", "G0 G49 Z5. M9"]
    assert preamble[9:] == ["G0 F200.", "G83 Z-8. R2. Q0.125 L0", "G91"]
    assert timed("approve holes", lambda: ann.ask("APPROVE 10 1 999800")) == "OK"
    mill = Client(f"MACHINE {token('mill0')} {1 << 20}")
    assert mill.ask("READY 10") == "JOB 10 holes from=999800 preamble=12 lines=213"
    assert list(mill.read_run(1, 213)) == preamble + holes[999_799:]
    assert mill.ask("RECEIVED 213\nEXECUTED 213") == "DONE 10"

    stops = make_stops(MAX_LINES)
    assert timed("upload stops", lambda: ann.upload("stops", stops)) == f"OK {MAX_LINES}"
    assert ann.ask("QUEUE stops mill0") == "OK 11"
    mill = Client(f"MACHINE {token('mill0')} {1 << 30}")
    assert mill.ask("READY 11") == f"JOB 11 stops from=1 preamble=6 lines={MAX_LINES + 6}"
    assert timed("feed stops", lambda: list(mill.read_run(1, MAX_LINES + 6)))[6:] == stops
    assert mill.ask("RECEIVED 999856\nEXECUTED 999856\nSTOP") == "STOPPED"
    reply = timed("offer stops", lambda: ann.ask("OFFER 11"))
    assert reply == "OK 10 run=1 line=999800 executed=999850"
    preamble = [ann.read() for _ in range(10)]
    assert preamble[6:9] == ["S900 T1 M3", "G0 X0. Y0.", "G0 G49 Z5. M8"]
    for latest, heading in [(3, "line=3 executed=999850"), (2, "line=1 executed=999850 before_m0=3")]:
        word, size, rest = timed("offer far back", lambda: ann.ask(f"OFFER 11 {latest}")).split(" ", 2)
        assert (word, rest) == ("OK", f"run=1 {heading}")
        for _ in range(int(size)):
            ann.read()
    assert timed("approve stops", lambda: ann.ask("APPROVE 11 1 999800")) == "OK"
    mill = Client(f"MACHINE {token('mill0')} {1 << 20}")
    assert mill.ask("READY 11") == "JOB 11 stops from=999800 preamble=10 lines=211"
    assert list(mill.read_run(1, 211)) == preamble + stops[999_799:]
    assert mill.ask("RECEIVED 211\nEXECUTED 211") == "DONE 11"

    server.terminate()
    assert server.wait(10) == 0
finally:
    server.kill()
