#!/usr/bin/env python3
"""Runs the built server with a full network, its largest repair and a hundred viewers."""
import contextlib
import threading
import time

from harness import EVERYWHERE, MAX_CELLS, Client, running_server
from networks import district, tower, tower_name

TOWER = tower_name(0)


@contextlib.contextmanager
def timed(label):
    start = time.monotonic()
    yield
    print(f"{label}: {time.monotonic() - start:.2f} s", flush=True)


def count(lines, word):
    return sum(line.startswith(f"{word} ") for line in lines)


def fill_network(editor):
    # 503 islands with one identity, all within reach of a tower on another channel.
    islands = district(0, 503) + [f"{tower(0, channel=2)} 0"]

    # The rest is a town, in which each cell has about twenty neighbors.
    town = [
        f"ADD town{i} {100_000 + i % 100 * 75} {i // 100 * 75} 0 1"
        for i in range(MAX_CELLS - len(islands))
    ]
    editor.run_all(islands + town[:-1])

    # This is proposed while there's still room for it, and reserves none.
    verdict, proposal = editor.ask("ADD late 0 0 0 1 7")[-1].split()
    assert verdict == "HELD"
    editor.run_all(town[-1:])
    assert editor.ask("ADD extra -500000 0 0 1") == ["ERR full"]
    assert editor.ask(f"ACCEPT {proposal}") == ["ERR full"]
    editor.run_all([f"REJECT {proposal}"])


def check_largest_repair(editor, viewers):
    with timed("proposing 502 renumberings"):
        proposal = editor.ask(f"TUNE {TOWER} 1")
    assert count(proposal, "RENUMBER") == 502, proposal[-1]
    for viewer in viewers:
        assert viewer.read_step()[1:-1] == proposal[:-1]

    with timed("accepting them, until every viewer has them"):
        assert editor.ask(f"ACCEPT {proposal[-1].split()[1]}")[-1].startswith("OK")
        for viewer in viewers:
            assert count(viewer.read_step(), "CELL") == 503
            assert len({cell[4] for name, cell in viewer.cells.items() if "town" not in name}) == 504

    with timed("refusing a move that would give the tower the whole town as neighbors"):
        assert editor.ask(f"MOVE {TOWER} 103750 3750")[-1] == f"ERR exhausted {TOWER}"
    assert count(editor.ask(f"SHOW {TOWER}"), "NEIGHBOR") == 503


def check_burst(editor, viewer):
    """A viewer's own requests are answered while another engineer floods the server with edits."""
    answered = threading.Event()

    def flood():
        for _ in range(30):
            editor.run_all([f"MOVE town0 100000 {-(i % 2)}" for i in range(200)])
            if answered.is_set():
                return

    flooder = threading.Thread(target=flood)
    flooder.start()
    viewer.read_step()
    assert viewer.ask("UNWATCH")[-1].startswith("OK")
    assert flooder.is_alive(), "the viewer had to wait for the burst to end"
    answered.set()
    flooder.join()


def main():
    with running_server():
        editor = Client()
        with timed(f"adding {MAX_CELLS} cells"):
            fill_network(editor)

        everything = [Client() for _ in range(10)]
        districts = [Client() for _ in range(90)]
        with timed("starting 100 mirrors"):
            for viewer in everything:
                viewer.watch(EVERYWHERE)
            for i, viewer in enumerate(districts):
                x, y = 100_000 + i % 10 * 600, i // 10 * 600
                viewer.watch(f"{x} {y} {x + 1500} {y + 1500}")

        check_largest_repair(editor, everything)
        check_burst(editor, everything[0])
        with timed("200 edits in a burst"):
            editor.run_all([f"MOVE town0 100000 {-(i % 2)}" for i in range(199)])
            editor.run_all(["MOVE town0 100000 -2"])

        last = everything[1]
        while last.cells["town0"][1] != "-2":
            last.read_step()

    # That server was killed.
    with running_server() as server:
        viewer = Client()
        viewer.watch(EVERYWHERE)
        assert len(viewer.cells) == MAX_CELLS and viewer.cells == last.cells
        server.terminate()
        assert server.wait(10) == 0


main()
