#!/usr/bin/env python3
"""Checks that a script isn't slowed by a mirror on its own connection."""
import pathlib
import socket
import time

from harness import EVERYWHERE, MAX_CELLS, Client, running_server
from networks import long_name, town

A, B = long_name("a"), long_name("b")

# Each leaves the network as it was. {held} is the id of the proposal that its second edit makes.
ROUNDS = {
    "moves": ["MOVE c0 0 -1", "MOVE c0 0 0"],
    "settings": ["TUNE c0 2", "POWER c0 1", "NUMBER c0 9", "NUMBER c0 0", "POWER c0 0", "TUNE c0 1"],
    "renames": [f"RENAME c0 {A}", f"RENAME {A} {B}", f"RENAME {B} c0"],
    "freezes": [f"FREEZE c0 {A}", "THAW c0"],
    "additions": ["REMOVE c0", "ADD c0 0 0 0 1 0"],
    "rejections": ["MOVE c0 0 -1", "NUMBER c0 1", "REJECT {held}", "MOVE c0 0 0"],
    "repairs": ["NUMBER c0 503", "MOVE c0 450 750", "ACCEPT {held}", "MOVE c0 0 0", "NUMBER c0 0"],
    "batches": ["BEGIN", "MOVE c0 0 -1", "MOVE c0 0 0", "COMMIT"],
    "mistakes": ["FREEZE c0 t", "REMOVE c0", "THAW c0", "THAW"],
}


def cpu_seconds(server):
    """Unlike the time that passes, this hardly depends on what else the machine is doing."""
    return int(pathlib.Path(f"/proc/{server.pid}/schedstat").read_text().split()[0]) / 1e9


def cost_of(server, kind, is_own):
    editor = Client()
    viewer = editor if is_own else Client()
    revision = int(editor.ask("UNWATCH")[-1].split()[1])
    viewer.watch(EVERYWHERE)

    requests = ROUNDS[kind] * (300 // len(ROUNDS[kind]))
    requests = [request.format(held=revision + at) for at, request in enumerate(requests)]
    start = cpu_seconds(server)
    replies = editor.ask_all(requests)
    cost = cpu_seconds(server) - start
    assert any(reply[-1].startswith("ERR") for reply in replies) == (kind == "mistakes")
    viewer.ask("UNWATCH")
    return cost


def check_each_kind(server):
    for kind in ROUNDS:
        # Only the best of each counts, as the rest is noise.
        runs = [[cost_of(server, kind, is_own) for is_own in [False, True]] for _ in range(3)]
        other, own = map(min, zip(*runs))
        print(f"{kind}: {own:.2f} s, or {other:.2f} s with the mirror elsewhere", flush=True)
        assert own < 1.5 * other + 0.1, kind


def check_few_in_flight():
    """This client never waits for the last reply either, but only sends as replies come."""
    client = Client()
    client.socket.setsockopt(socket.IPPROTO_TCP, socket.TCP_NODELAY, 1)
    client.watch(EVERYWHERE)
    steps, start = 0, time.monotonic()
    for at in range(2_020):
        client.socket.sendall(f"MOVE c0 {-at} 0\n".encode())
        if at >= 20:
            steps += client.read_through("OK").count("END")
    print(f"2,000 moves with 20 in flight: {steps} steps", flush=True)

    # Four a second are due. There would be 100 if the mirror caught up after each read.
    assert steps < 4 * (time.monotonic() - start) + 40

    # Nor does it lose a reply or its last change if it then closes its own side.
    client.socket.sendall(b"MOVE c0 0 -2\n")
    client.socket.shutdown(socket.SHUT_WR)
    rest = client.lines.read().splitlines()
    assert sum(line.startswith("OK ") for line in rest) == 21
    assert rest[-2:] == ["CELL c0 0 -2 0 1 0", "END"]


def check_freezes():
    client = Client()
    client.watch(EVERYWHERE)
    start = time.monotonic()
    replies = client.ask_all([f"FREEZE c{i} t" for i in range(MAX_CELLS)] + ["SHOW c0"])
    seconds = time.monotonic() - start
    print(f"freezing {MAX_CELLS} mirrored cells: {seconds:.2f} s", flush=True)
    assert seconds < 10 and all(reply[-1].startswith("OK") for reply in replies)

    lines = [line for reply in replies for line in reply]
    client.apply(lines[: len(lines) - lines[::-1].index("END")])
    assert [cell[5:] for cell in client.cells.values()] == [["frozen", "ann", "t"]] * MAX_CELLS
    assert client.ask("UNWATCH")[-1].startswith("OK")


def main():
    with running_server() as server:
        Client().run_in_batches(town())
        check_each_kind(server)
        check_few_in_flight()
        check_freezes()


main()
