#!/usr/bin/env python3
"""Checks that viewers fit in the memory that's set aside for them, however large their steps are."""
from harness import ENGINEERS, EVERYWHERE, Client, running_server

# The listener counts on a few megabytes for each connection, so this is about twice enough.
VIEWERS = 40
MEMORY = str(512 << 20)


def name(prefix, number):
    return f"{prefix}{number:031}"  # As long as a name can be.


def open_proposals(engineers, island_count):
    """Has each engineer open 20 proposals, each of which renumbers all but one of the islands."""
    islands = [
        f"ADD {name('i', i)} {i % 23 * 250} {i // 23 * 250} 0 1 7" for i in range(island_count)
    ]
    Client().run_all(islands + [f"ADD {name('t', 0)} 2875 2625 60 2 0"])
    for engineer in engineers:
        replies = Client(engineer).ask_all([f"TUNE {name('t', 0)} 1"] * 20)
        assert all(reply[-1].startswith("HELD") for reply in replies)


def read_step(viewer):
    text = bytearray()
    while not text.endswith(b"\nEND\n"):
        piece = viewer.socket.recv(1 << 20)
        assert piece, "the viewer was disconnected"
        text += piece
    return bytes(text)


def check_viewers(cell_count, proposal_count):
    """Starts every mirror before it reads any."""
    viewers = [Client() for _ in range(VIEWERS)]
    for viewer in viewers:
        viewer.socket.sendall(f"WATCH {EVERYWHERE}\n".encode())

    first = read_step(viewers[0])
    assert first.count(b"\nCELL ") == cell_count and first.count(b"\nPROPOSAL ") == proposal_count
    assert all(read_step(viewer) == first for viewer in viewers[1:])


def main():
    with running_server(STET_MEMORY=MEMORY):
        open_proposals(ENGINEERS[:5], 503)
        check_viewers(504, 100)


main()
