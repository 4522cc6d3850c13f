"""Starts the built server and talks to it, for the scripts. They need PROGRAM and PORT."""
import contextlib
import os
import shutil
import socket
import subprocess
import time
import types

PORT = int(os.environ["PORT"])
HOUR, DAY = 3600, 86400
YEAR = 365 * DAY


class Client:
    def __init__(self, address="127.0.0.1"):
        self.socket = socket.create_connection(("127.0.0.1", PORT), 120, (address, 0))
        self.replies = self.socket.makefile(encoding="utf-8")

    def close(self):
        self.replies.close()
        self.socket.close()

    def ask(self, request):
        self.socket.sendall(request.encode() + b"\n")
        return self.replies.readline().strip()

    def run(self, request):
        """Returns the fields of a reply, which has to be OK."""
        words = self.ask(request).split()
        assert words[:1] == ["OK"], (request[:80], words)
        return dict(word.partition("=")[::2] for word in words[1:])

    def stage(self, series, start, end, points):
        self.run(f"REPLACE {series} {start} {end}")
        for at in range(0, len(points), 20_000):
            self.run("POINTS " + " ".join(f"{t}:{v}" for t, v in points[at:at + 20_000]))

    def begin(self, stretches):
        """Begins a backfill of the stretches, each of which is the arguments of `stage`."""
        self.run("BEGIN")
        for stretch in stretches:
            self.stage(*stretch)

    def backfill(self, stretches):
        self.begin(stretches)
        return self.run("COMMIT")

    def open(self, query, start, end):
        self.run(f"PREPARE q {query}")
        return self.run(f"OPEN q {start} {end}")["cursor"]

    def drain(self, cursor):
        """Returns a cursor's rows, and how many raw points were read for them."""
        rows, points = [], 0
        while True:
            head = self.run(f"FETCH {cursor} 10000")
            rows += [self.replies.readline().strip() for _ in range(int(head["rows"]))]
            points += int(head["points"])
            if "done" in head:
                return rows, points

    def chart(self, query, start, end):
        return self.drain(self.open(query, start, end))


@contextlib.contextmanager
def running_server(**settings):
    command = [os.environ["PROGRAM"], "--listen", f"127.0.0.1:{PORT}", "--data", "data"]
    server = subprocess.Popen(command, stdout=subprocess.PIPE, env=os.environ | settings)
    try:
        assert server.stdout.readline().startswith(b"listening")
        yield server
    finally:
        server.kill()
        server.wait()


def fresh_server(**settings):
    shutil.rmtree("data", ignore_errors=True)
    return running_server(**settings)


@contextlib.contextmanager
def timed(name=None):
    """Yields an object that has the block's `seconds` afterward, and prints them if it's named."""
    took, began = types.SimpleNamespace(), time.perf_counter()
    yield took
    took.seconds = time.perf_counter() - began
    if name:
        print(f"{took.seconds:7.3f} s  {name}", flush=True)


def soon(attempt):
    """Calls `attempt` until it passes its assertions, which it has 15 seconds to do."""
    deadline = time.monotonic() + 15
    while True:
        try:
            return attempt()
        except AssertionError:
            if time.monotonic() > deadline:
                raise
            time.sleep(0.2)
