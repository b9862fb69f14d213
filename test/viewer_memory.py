#!/usr/bin/env python3
"""Checks that viewers fit in the memory that's set aside for them, however large their steps are."""
import random
import shutil

from harness import ENGINEERS, EVERYWHERE, MAX_CELLS, Client, running_server
from networks import district, districts, long_name, names_in, tower, tower_name, towers

# The listener counts on a few megabytes for each connection, so this is about twice enough.
VIEWERS = 40
MEMORY = str(512 << 20)


def open_proposals(engineers, island_count):
    """Has each engineer open 20 proposals, each of which renumbers all but one of the islands."""
    Client().run_all(district(0, island_count) + [f"{tower(0, channel=2)} 0"])
    for engineer in engineers:
        replies = Client(engineer).ask_all([f"TUNE {tower_name(0)} 1"] * 20)
        assert all(reply[-1].startswith("HELD") for reply in replies)


def read_step(viewer):
    text = bytearray()
    while not text.endswith(b"\nEND\n"):
        piece = viewer.socket.recv(1 << 20)
        assert piece, "the viewer was disconnected"
        text += piece
    return bytes(text)


def check_viewers(cell_count, proposal_count):
    """Starts every mirror before it reads any."""
    viewers = [Client() for _ in range(VIEWERS)]
    for viewer in viewers:
        viewer.socket.sendall(f"WATCH {EVERYWHERE}\n".encode())

    first = read_step(viewers[0])
    assert first.count(b"\nCELL ") == cell_count and first.count(b"\nPROPOSAL ") == proposal_count
    assert all(read_step(viewer) == first for viewer in viewers[1:])


def check_drawn_mirror(rng):
    """Draws how many cells, freezes and proposals there are, and how large each proposal is."""
    town = [long_name(f"c{i}") for i in range(rng.choice([3_000, MAX_CELLS - 504]))]
    editor = Client()
    editor.run_all([f"ADD {cell} {i * 100} -900000 0 262143" for i, cell in enumerate(town)])
    editor.run_all([f"FREEZE {cell} {cell}" for cell in town[: rng.choice([1_000, len(town)])]])

    engineers, island_count = ENGINEERS[: rng.randint(3, 10)], rng.randint(250, 503)
    open_proposals(engineers, island_count)
    check_viewers(len(town) + island_count + 1, 20 * len(engineers))


def check_largest_batch():
    """A batch's proposal renumbers nearly every cell, and those are then frozen."""
    editor, islands = Client(), districts()
    editor.run_in_batches(islands)
    for _ in range(3):
        assert editor.commit(towers())[-1].startswith("HELD")

    editor.run_all([f"FREEZE {island} {island}" for island in names_in(islands)])
    check_viewers(len(islands), 3)


def main():
    with running_server(STET_MEMORY=MEMORY):
        check_largest_batch()

    shutil.rmtree("data")
    with running_server(STET_MEMORY=MEMORY):
        open_proposals(ENGINEERS[:5], 503)
        check_viewers(504, 100)

    for seed in range(3):
        shutil.rmtree("data")
        with running_server(STET_MEMORY=MEMORY):
            check_drawn_mirror(random.Random(seed))


main()
