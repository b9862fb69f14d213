#!/usr/bin/env python3
"""Renames cells on a full network, and then every cell while all of them are frozen."""
import time

from harness import EVERYWHERE, MAX_CELLS, Client, running_server


def long_name(i):
    return f"site{i:028}"  # As long as a name can be.


def check_full_network(editor):
    editor.run_all(
        [f"ADD c{i} {150 * (i % 100)} {150 * (i // 100)} 0 1 {i % 504}" for i in range(MAX_CELLS)]
    )
    assert editor.ask("RENAME c0 corner") == ["OK 10001"]
    assert editor.ask("ADD c0 900000 0 0 1") == ["ERR full"]
    assert editor.ask("RENAME corner c0") == ["OK 10002"]


def rename_every_cell(editor):
    """Returns the cells as they should then be. A viewer has each of them once after every step."""
    editor.run_all([f"FREEZE c{i} {long_name(i)}" for i in range(MAX_CELLS)])
    viewer = Client()
    viewer.watch(EVERYWHERE)
    settings = sorted(viewer.cells.values())
    expected = {long_name(i): viewer.cells[f"c{i}"] for i in range(MAX_CELLS)}

    start = time.monotonic()
    editor.run_all([f"RENAME c{i} {long_name(i)}" for i in range(MAX_CELLS)])
    print(f"renaming {MAX_CELLS} frozen cells: {time.monotonic() - start:.2f} s", flush=True)

    while viewer.cells != expected:
        viewer.read_step()
        assert sorted(viewer.cells.values()) == settings
    return expected


def main():
    with running_server():
        editor = Client()
        check_full_network(editor)
        expected = rename_every_cell(editor)

    # That server was killed.
    with running_server():
        viewer = Client()
        viewer.watch(EVERYWHERE)
        assert viewer.cells == expected


main()
