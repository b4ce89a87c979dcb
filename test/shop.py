"""Starts the built server, and talks to it. The scripts share this."""
import os
import socket
import subprocess
import time

PORT = int(os.environ["PORT"])
MILLS = [f"mill{number}" for number in range(8)]
FIRST_PREAMBLE = ["G17 G40 G80 G94", "G91 G28 Z0.", "M5", "G98 M9", "G0 G49 G54 G90", "F0. S0"]


def token(name):
    return f"{name}-0123456789abcdef"


SETTINGS = {
    "OPERATORS": f"ann:{token('ann')}",
    "MACHINES": ",".join(f"{name}:{token(name)}" for name in MILLS),
}


def launch(data="data", port=PORT, **settings):
    return subprocess.Popen(
        [os.environ["PROGRAM"], "--listen", f"127.0.0.1:{port}", "--data", data],
        env={**os.environ, **SETTINGS, **settings},
        stdout=subprocess.PIPE,
    )


class Server:
    """Runs for as long as its `with` block does."""

    def __init__(self, data="data", **settings):
        self.data, self.settings = data, settings

    def __enter__(self):
        self.start()
        return self

    def __exit__(self, *_):
        self.kill()

    def start(self):
        self.process = launch(self.data, **self.settings)
        assert self.process.stdout.readline().startswith(b"listening")

    def kill(self):
        self.process.kill()
        self.process.wait()

    def kill_and_start(self):
        self.kill()
        self.start()

    def expect_clean_exit(self):
        assert self.process.wait(10) == 0


class Client:
    def __init__(self, greeting):
        self.socket = socket.create_connection(("127.0.0.1", PORT), timeout=120)
        self.socket.setsockopt(socket.IPPROTO_TCP, socket.TCP_NODELAY, 1)
        self.input = self.socket.makefile()
        assert self.ask(greeting).startswith("OK ")

    def send(self, text):
        self.socket.sendall(text.encode() + b"\n")

    def read(self):
        return self.input.readline().removesuffix("\n")

    def ask(self, text):
        self.send(text)
        return self.read()

    def hang_up(self):
        self.input.close()
        self.socket.close()


class Operator(Client):
    def __init__(self):
        super().__init__(f"OPERATOR {token('ann')}")

    def upload(self, name, lines):
        return self.ask("\n".join([f"UPLOAD {name} 5mm", *lines, "END"]))

    def queue(self, name, machine):
        """Returns the job's id."""
        return int(self.ask(f"QUEUE {name} {machine}").removeprefix("OK "))

    def offer(self, request):
        """Returns the first line and the preamble."""
        heading = self.ask(request)
        assert heading.startswith("OK "), heading
        return heading, [self.read() for _ in range(int(heading.split()[1]))]


class Mill(Client):
    def __init__(self, name, size):
        super().__init__(f"MACHINE {token(name)} {size}")

    def read_lines(self, first, count):
        for number in range(first, first + count):
            word, found, line = self.read().split(" ", 2)
            assert (word, found) == ("LINE", str(number))
            yield line

    def expect_run(self, job, program, lines, start=1, preamble=FIRST_PREAMBLE):
        """Expects a whole run at once, in which `lines` are the program's from `start` on."""
        run = preamble + lines
        assert self.read() == f"JOB {job} {program} from={start} preamble={len(preamble)} lines={len(run)}"
        assert list(self.read_lines(1, len(run))) == run
        self.run_size = len(run)

    def finish(self, job):
        assert self.ask(f"RECEIVED {self.run_size}\nEXECUTED {self.run_size}") == f"DONE {job}"


# 100,003 lines, so a first run has 100,009.
LONG = ["G21 T1 M6", "G0 X0. Y0. Z5. F200. S900 M3"]
LONG += ["G1 X10.1234 Y20.1234 Z-1.1234", "G0 Z5."] * 50_000 + ["M30"]


class ReportingMill(Mill):
    """Runs LONG, and checks that it gets each line once, in order."""

    def __init__(self, name, size, job):
        super().__init__(name, size)
        self.size, self.count, self.unfinished = size, 0, b""
        self.send(f"READY {job}")

    def take(self, most):
        """Reads at most this many bytes, and returns the numbers of the lines that they finish."""
        arrived = self.socket.recv(most)
        assert arrived, "the spool hung up"
        *messages, self.unfinished = (self.unfinished + arrived).split(b"\n")
        first = self.count + 1
        for message in messages:
            if self.count == 0 and message.startswith(b"JOB "):
                continue
            self.count += 1
            word, number, line = message.decode().split(" ", 2)
            assert (word, number) == ("LINE", str(self.count))
            assert self.count <= 6 or line == LONG[self.count - 7]
        return range(first, self.count + 1)

    def confirm(self, count):
        self.send(f"RECEIVED {count}\nEXECUTED {count}\nSPACE {self.size}")

    def read_at_9600_baud(self):
        time.sleep(0.1)
        self.take(96)
