#!/usr/bin/env python3
"""Renames cells on a full network, and then every cell while all of them are frozen."""
import time

from harness import EVERYWHERE, MAX_CELLS, Client, running_server
from networks import long_name, town

NEW_NAMES = {f"c{i}": long_name(f"site{i}") for i in range(MAX_CELLS)}


def check_full_network(editor):
    editor.run_all(town())
    assert editor.ask("RENAME c0 corner") == ["OK 10001"]
    assert editor.ask("ADD c0 900000 0 0 1") == ["ERR full"]
    assert editor.ask("RENAME corner c0") == ["OK 10002"]


def rename_every_cell(editor):
    """Returns the cells as they should then be. A viewer has each of them once after every step."""
    editor.run_all([f"FREEZE {old} {new}" for old, new in NEW_NAMES.items()])
    viewer = Client()
    viewer.watch(EVERYWHERE)
    settings = sorted(viewer.cells.values())
    expected = {new: viewer.cells[old] for old, new in NEW_NAMES.items()}

    start = time.monotonic()
    editor.run_all([f"RENAME {old} {new}" for old, new in NEW_NAMES.items()])
    print(f"renaming {MAX_CELLS} frozen cells: {time.monotonic() - start:.2f} s", flush=True)

    while viewer.cells != expected:
        viewer.read_step()
        assert sorted(viewer.cells.values()) == settings
    return expected


def main():
    with running_server():
        editor = Client()
        check_full_network(editor)
        expected = rename_every_cell(editor)

    # That server was killed.
    with running_server():
        viewer = Client()
        viewer.watch(EVERYWHERE)
        assert viewer.cells == expected


main()
