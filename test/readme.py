#!/usr/bin/env python3
"""Plays README.md's example against the built server, which has to say just what it shows."""
import re
import select
import socket
from pathlib import Path

from shop import PORT, Server

README = (Path(__file__).parent.parent / "README.md").read_text()
SETTINGS = dict(pair.split("=") for pair in re.search(r"^    export (.*)", README, re.M)[1].split())

# Each turn has who types, what they type, and the lines below it that the spool replies with.
TURNS = re.findall(r"^ +(operator|mill)> (.*)\n((?: {14}.*\n)*)", README, re.M)


def expect_only(connection, shown):
    expected = "".join(f"{line.strip()}\n" for line in shown.splitlines()).encode()
    arrived = b""
    while select.select([connection], [], [], 30 if len(arrived) < len(expected) else 0.05)[0]:
        more = connection.recv(4096)
        if not more:
            break
        arrived += more
    assert arrived == expected, (arrived, expected)


with Server(**SETTINGS):
    connections = {}
    for speaker, typed, shown in TURNS:
        if typed.startswith(("OPERATOR ", "MACHINE ")):
            connections[speaker] = socket.create_connection(("127.0.0.1", PORT), timeout=30)
        connections[speaker].sendall(f"{typed}\n".encode())
        expect_only(connections[speaker], shown)

assert TURNS[-1][2].strip() == "DONE 1"
