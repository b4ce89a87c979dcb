#!/usr/bin/env python3
"""Starts the built server on data that earlier versions saved, and runs the jobs in it."""
import os
import zipfile
from pathlib import Path

from shop import Mill, Operator, Server

OPENING = ["G17 G40 G80 G94", "G91 G28 Z0.", "M5", "G98 M9", "G0 G21 G49 G54 G90", "T1 M6"]


def server_on(name):
    os.mkdir(name, 0o700)
    with zipfile.ZipFile(Path(__file__).with_name(f"{name}.zip")) as saved:
        saved.extractall(name)
    return Server(name)


def ready_mill(name, job):
    mill = Mill(name, 256)
    mill.send(f"READY {job}")
    return mill


def restart_from_data_before_cycles():
    """The last version without cycles saved README.md's slot job, approved at line 3."""
    with server_on("data_before_cycles"):
        ann = Operator()
        assert ann.ask("STATUS 1") == (
            "OK 1 approved machine=mill0 program=slot lines=6 runs=1 received=6 executed=3 line=3"
        )
        assert ann.ask("OFFER 1") == "OK 10 run=1 line=3 executed=3"
        mill = ready_mill("mill0", 1)
        preamble = OPENING + ["S900 T1 M3", "G0 X0. Y0.", "G0 G49 Z5. M9", "G0 G90 F0."]
        mill.expect_run(1, "slot", ["G1 Z-1. F100.", "X40.", "G0 Z5.", "M30"], 3, preamble)
        mill.finish(1)


def restart_from_data_before_stops():
    """The last version without stops saved two approved jobs, and sent just these runs for them."""
    with server_on("data_before_stops"):
        idle = ready_mill("mill0", 1)
        preamble = OPENING + ["S0 T1 M5", "G0 X0. Y0.", "G0 G49 Z10. M9", "G0 G90 F0."]
        idle.expect_run(1, "row", ["S900 M4 M8", "G81 Z-8. R2. F100.", "X20.", "M30"], 3, preamble)

        drilling = ready_mill("mill1", 2)
        preamble = OPENING + ["S900 T1 M4", "G0 X0. Y0.", "G0 G49 Z10. M8"]
        preamble += ["G0 F100.", "G81 Z-8. R2. L0", "G90"]
        drilling.expect_run(2, "row", ["X20.", "M30"], 5, preamble)


def run_joined_files_from_old_data():
    """The last version that accepted one file after another that was cut short saved such a job."""
    with server_on("data_with_joined_files"):
        first = ["", "", "G21 T1 M6", "G0 X0. Y0. Z10. S900 M3", "G1 Z-5. F100."]
        second = ["", "", "G21", "G0 X50. Y50.", "Z10.", "M30"]
        mill = ready_mill("mill0", 1)
        mill.expect_run(1, "joined", first + second)
        mill.finish(1)


restart_from_data_before_cycles()
restart_from_data_before_stops()
run_joined_files_from_old_data()
