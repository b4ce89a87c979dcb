"""Starts the built server, and talks to it. The scripts share this."""
import os
import socket
import subprocess

PORT = int(os.environ["PORT"])
MILLS = [f"mill{number}" for number in range(8)]


def token(name):
    return f"{name}-0123456789abcdef"


def start_server(data="data"):
    settings = {
        "OPERATORS": f"ann:{token('ann')}",
        "MACHINES": ",".join(f"{name}:{token(name)}" for name in MILLS),
    }
    server = subprocess.Popen(
        [os.environ["PROGRAM"], "--listen", f"127.0.0.1:{PORT}", "--data", data],
        env={**os.environ, **settings},
        stdout=subprocess.PIPE,
    )
    assert server.stdout.readline().startswith(b"listening")
    return server


class Client:
    def __init__(self, greeting):
        self.socket = socket.create_connection(("127.0.0.1", PORT), timeout=120)
        self.socket.setsockopt(socket.IPPROTO_TCP, socket.TCP_NODELAY, 1)
        self.input = self.socket.makefile()
        assert self.ask(greeting).startswith("OK ")

    def send(self, text):
        self.socket.sendall(text.encode() + b"\n")

    def read(self):
        return self.input.readline().removesuffix("\n")

    def ask(self, text):
        self.send(text)
        return self.read()

    def upload(self, name, lines):
        return self.ask("\n".join([f"UPLOAD {name} 5mm", *lines, "END"]))

    def read_run(self, first, count):
        for number in range(first, first + count):
            word, found, line = self.read().split(" ", 2)
            assert (word, found) == ("LINE", str(number))
            yield line
