"""Starts the built server, and talks to it. The scripts share this."""
import os
import socket
import subprocess
import time

PORT = int(os.environ["PORT"])
MILLS = [f"mill{number}" for number in range(8)]


def token(name):
    return f"{name}-0123456789abcdef"


def start_server(data="data"):
    settings = {
        "OPERATORS": f"ann:{token('ann')}",
        "MACHINES": ",".join(f"{name}:{token(name)}" for name in MILLS),
    }
    server = subprocess.Popen(
        [os.environ["PROGRAM"], "--listen", f"127.0.0.1:{PORT}", "--data", data],
        env={**os.environ, **settings},
        stdout=subprocess.PIPE,
    )
    assert server.stdout.readline().startswith(b"listening")
    return server


class Client:
    def __init__(self, greeting):
        self.socket = socket.create_connection(("127.0.0.1", PORT), timeout=120)
        self.socket.setsockopt(socket.IPPROTO_TCP, socket.TCP_NODELAY, 1)
        self.input = self.socket.makefile()
        assert self.ask(greeting).startswith("OK ")

    def send(self, text):
        self.socket.sendall(text.encode() + b"\n")

    def read(self):
        return self.input.readline().removesuffix("\n")

    def ask(self, text):
        self.send(text)
        return self.read()

    def hang_up(self):
        self.input.close()
        self.socket.close()

    def upload(self, name, lines):
        return self.ask("\n".join([f"UPLOAD {name} 5mm", *lines, "END"]))

    def read_run(self, first, count):
        for number in range(first, first + count):
            word, found, line = self.read().split(" ", 2)
            assert (word, found) == ("LINE", str(number))
            yield line


# 100,003 lines, so a first run has 100,009.
LONG = ["G21 T1 M6", "G0 X0. Y0. Z5. F200. S900 M3"]
LONG += ["G1 X10.1234 Y20.1234 Z-1.1234", "G0 Z5."] * 50_000 + ["M30"]


class ReportingMill(Client):
    """Runs LONG, and checks that it gets each line once, in order."""

    def __init__(self, name, size, job):
        super().__init__(f"MACHINE {token(name)} {size}")
        self.size, self.count, self.unfinished = size, 0, b""
        self.send(f"READY {job}")

    def take(self, most):
        """Reads at most this many bytes, and returns the numbers of the lines that they finish."""
        arrived = self.socket.recv(most)
        assert arrived, "the spool hung up"
        *messages, self.unfinished = (self.unfinished + arrived).split(b"\n")
        first = self.count + 1
        for message in messages:
            if self.count == 0 and message.startswith(b"JOB "):
                continue
            self.count += 1
            word, number, line = message.decode().split(" ", 2)
            assert (word, number) == ("LINE", str(self.count))
            assert self.count <= 6 or line == LONG[self.count - 7]
        return range(first, self.count + 1)

    def confirm(self, count):
        self.send(f"RECEIVED {count}\nEXECUTED {count}\nSPACE {self.size}")

    def read_at_9600_baud(self):
        time.sleep(0.1)
        self.take(96)
