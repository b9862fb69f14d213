#!/usr/bin/env python3
"""Checks that a script isn't slowed by a mirror on its own connection."""
import time

from harness import EVERYWHERE, MAX_CELLS, Client, running_server


def site(i):
    return f"{150 * (i % 100)} {150 * (i // 100)}"


def check_freezes():
    client = Client()
    client.watch(EVERYWHERE)
    start = time.monotonic()
    replies = client.ask_all([f"FREEZE c{i} t" for i in range(MAX_CELLS)] + ["SHOW c0"])
    seconds = time.monotonic() - start
    print(f"freezing {MAX_CELLS} mirrored cells: {seconds:.2f} s", flush=True)
    assert seconds < 10 and all(reply[-1].startswith("OK") for reply in replies)

    lines = [line for reply in replies for line in reply]
    client.apply(lines[: len(lines) - lines[::-1].index("END")])
    assert [cell[5:] for cell in client.cells.values()] == [["frozen", "ann", "t"]] * MAX_CELLS
    assert client.ask("UNWATCH")[-1].startswith("OK")


def main():
    with running_server():
        adds = [f"ADD c{i} {site(i)} 0 1 {i % 504}" for i in range(MAX_CELLS)]
        for at in range(0, MAX_CELLS, 1_000):
            assert Client().commit(adds[at : at + 1_000])[-1].startswith("OK")
        check_freezes()


main()
