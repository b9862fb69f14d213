#!/usr/bin/env python3
"""Runs the built server with a full network, its largest repair and a hundred viewers.

The test runner sets PROGRAM and PORT, and starts this in an empty folder.
"""
import contextlib
import os
import socket
import subprocess
import threading
import time

PORT = int(os.environ["PORT"])
TOKEN = "a-token-for-this-test-only"
MAX_CELLS = 10_000
EVERYWHERE = "-1000000 -1000000 1000000 1000000"


@contextlib.contextmanager
def running_server():
    server = subprocess.Popen(
        [os.environ["PROGRAM"], "--listen", f"127.0.0.1:{PORT}"],
        env={**os.environ, "TOKENS": f"ann:{TOKEN}"},
        stdout=subprocess.PIPE,
    )
    try:
        assert server.stdout.readline().startswith(b"listening"), "the server didn't start"
        yield server
    finally:
        server.kill()
        server.wait()


@contextlib.contextmanager
def timed(label):
    start = time.monotonic()
    yield
    print(f"{label}: {time.monotonic() - start:.2f} s", flush=True)


class Client:
    def __init__(self):
        self.socket = socket.create_connection(("127.0.0.1", PORT), timeout=120)
        self.lines = self.socket.makefile("r")
        self.cells = {}
        assert self.ask(f"HELLO {TOKEN}") == ["OK ann"]

    def read_through(self, *last_words):
        lines = []
        while not lines or lines[-1].split()[0] not in last_words:
            line = self.lines.readline()
            assert line, "the server closed the connection"
            lines.append(line.rstrip())
        return lines

    def ask(self, request):
        self.socket.sendall(f"{request}\n".encode())
        return self.read_through("OK", "HELD", "ERR")

    def run_all(self, requests):
        """Sends the requests without waiting for replies, which all have to be OK."""
        text = "".join(f"{request}\n" for request in requests)
        threading.Thread(target=self.socket.sendall, args=(text.encode(),), daemon=True).start()
        for request in requests:
            reply = self.read_through("OK", "HELD", "ERR")
            assert reply[-1].startswith("OK"), (request, reply)

    def watch(self, area):
        assert self.ask(f"WATCH {area}")[-1].startswith("OK")
        self.cells = {}
        self.read_step()

    def read_step(self):
        step = self.read_through("END")
        for words in map(str.split, step):
            if words[0] == "CELL":
                self.cells[words[1]] = words[2:]
            elif words[:2] == ["GONE", "CELL"]:
                del self.cells[words[2]]
        return step


def count(lines, word):
    return sum(line.startswith(f"{word} ") for line in lines)


def fill_network(editor):
    # 503 islands with one identity, all within reach of a tower on another channel.
    islands = [f"ADD island{i} {i % 23 * 250} {i // 23 * 250} 0 1 7" for i in range(503)]
    tower = ["ADD tower 2875 2625 60 2 0"]

    # The rest is a town, in which each cell has about twenty neighbors.
    town = [
        f"ADD town{i} {100_000 + i % 100 * 75} {i // 100 * 75} 0 1"
        for i in range(MAX_CELLS - len(islands) - len(tower))
    ]
    editor.run_all(islands + tower + town[:-1])

    # This is proposed while there's still room for it, and reserves none.
    verdict, proposal = editor.ask("ADD late 0 0 0 1 7")[-1].split()
    assert verdict == "HELD"
    editor.run_all(town[-1:])
    assert editor.ask("ADD extra -500000 0 0 1") == ["ERR full"]
    assert editor.ask(f"ACCEPT {proposal}") == ["ERR full"]
    editor.run_all([f"REJECT {proposal}"])


def check_largest_repair(editor, viewers):
    with timed("proposing 502 renumberings"):
        proposal = editor.ask("TUNE tower 1")
    assert count(proposal, "RENUMBER") == 502, proposal[-1]
    for viewer in viewers:
        assert viewer.read_step()[1:-1] == proposal[:-1]

    with timed("accepting them, until every viewer has them"):
        assert editor.ask(f"ACCEPT {proposal[-1].split()[1]}")[-1].startswith("OK")
        for viewer in viewers:
            assert count(viewer.read_step(), "CELL") == 503
            assert len({cell[4] for name, cell in viewer.cells.items() if "town" not in name}) == 504

    with timed("refusing a move that would give the tower the whole town as neighbors"):
        assert editor.ask("MOVE tower 103750 3750")[-1] == "ERR exhausted tower"
    assert count(editor.ask("SHOW tower"), "NEIGHBOR") == 503


def check_burst(editor, viewer):
    """A viewer's own requests are answered while another engineer floods the server with edits."""
    answered = threading.Event()

    def flood():
        for _ in range(30):
            editor.run_all([f"MOVE town0 100000 {-(i % 2)}" for i in range(200)])
            if answered.is_set():
                return

    flooder = threading.Thread(target=flood)
    flooder.start()
    viewer.read_step()
    assert viewer.ask("UNWATCH")[-1].startswith("OK")
    assert flooder.is_alive(), "the viewer had to wait for the burst to end"
    answered.set()
    flooder.join()


def main():
    with running_server():
        editor = Client()
        with timed(f"adding {MAX_CELLS} cells"):
            fill_network(editor)

        everything = [Client() for _ in range(10)]
        districts = [Client() for _ in range(90)]
        with timed("starting 100 mirrors"):
            for viewer in everything:
                viewer.watch(EVERYWHERE)
            for i, viewer in enumerate(districts):
                x, y = 100_000 + i % 10 * 600, i // 10 * 600
                viewer.watch(f"{x} {y} {x + 1500} {y + 1500}")

        check_largest_repair(editor, everything)
        check_burst(editor, everything[0])
        with timed("200 edits in a burst"):
            editor.run_all([f"MOVE town0 100000 {-(i % 2)}" for i in range(199)])
            editor.run_all(["MOVE town0 100000 -2"])

        last = everything[1]
        while last.cells["town0"][1] != "-2":
            last.read_step()

    # That server was killed.
    with running_server() as server:
        viewer = Client()
        viewer.watch(EVERYWHERE)
        assert len(viewer.cells) == MAX_CELLS and viewer.cells == last.cells
        server.terminate()
        assert server.wait(10) == 0


main()
