"""Starts the built server and talks to it, for the scripts beside this file.

The test runner sets PROGRAM and PORT, and starts each script in an empty folder.
"""
import contextlib
import os
import socket
import subprocess
import threading

PORT = int(os.environ["PORT"])
ENGINEERS = ["ann"] + [f"engineer{i}" for i in range(199)]
MAX_CELLS = 10_000
MAX_EDITS = 1_000
EVERYWHERE = "-1000000 -1000000 1000000 1000000"


def token_of(engineer):
    return f"a-test-token-for-{engineer}"


@contextlib.contextmanager
def running_server(**settings):
    tokens = ",".join(f"{engineer}:{token_of(engineer)}" for engineer in ENGINEERS)
    server = subprocess.Popen(
        [os.environ["PROGRAM"], "--listen", f"127.0.0.1:{PORT}"],
        env={**os.environ, **settings, "TOKENS": tokens},
        stdout=subprocess.PIPE,
    )
    try:
        assert server.stdout.readline().startswith(b"listening"), "the server didn't start"
        yield server
    finally:
        server.kill()
        server.wait()


class Client:
    def __init__(self, engineer="ann"):
        self.socket = socket.create_connection(("127.0.0.1", PORT), timeout=120)
        self.lines = self.socket.makefile("r")
        self.cells = {}
        assert self.ask(f"HELLO {token_of(engineer)}") == [f"OK {engineer}"]

    def read_through(self, *last_words):
        lines = []
        while not lines or lines[-1].split()[0] not in last_words:
            line = self.lines.readline()
            assert line, "the server closed the connection"
            lines.append(line.rstrip())
        return lines

    def ask(self, request):
        self.socket.sendall(f"{request}\n".encode())
        return self.read_through("OK", "HELD", "ERR")

    def ask_all(self, requests):
        """Sends the requests without waiting for replies, and then returns those."""
        text = "".join(f"{request}\n" for request in requests)
        threading.Thread(target=self.socket.sendall, args=(text.encode(),), daemon=True).start()
        return [self.read_through("OK", "HELD", "ERR") for _ in requests]

    def run_all(self, requests):
        for request, reply in zip(requests, self.ask_all(requests)):
            assert reply[-1].startswith("OK"), (request, reply)

    def commit(self, edits):
        """Sends the edits as a batch, and returns the reply to its COMMIT."""
        return self.ask_all(["BEGIN"] + edits + ["COMMIT"])[-1]

    def run_in_batches(self, edits):
        """This is quicker than one at a time."""
        for at in range(0, len(edits), MAX_EDITS):
            begun, *_, committed = self.ask_all(["BEGIN"] + edits[at : at + MAX_EDITS] + ["COMMIT"])
            assert committed == [f"OK {int(begun[-1].split()[1]) + 1}"], committed[-1]

    def watch(self, area):
        assert self.ask(f"WATCH {area}")[-1].startswith("OK")
        self.cells = {}
        return self.read_step()

    def read_step(self):
        step = self.read_through("END")
        self.apply(step)
        return step

    def apply(self, lines):
        for words in map(str.split, lines):
            if words[0] == "CELL":
                self.cells[words[1]] = words[2:]
            elif words[:2] == ["GONE", "CELL"]:
                del self.cells[words[2]]


def open_proposal_ids():
    """Returns the ids that a new mirror of everything is sent."""
    viewer = Client()
    step = viewer.watch(EVERYWHERE)
    assert viewer.ask("UNWATCH")[-1].startswith("OK")
    return sorted(int(line.split()[1]) for line in step if line.startswith("PROPOSAL "))
