#!/usr/bin/env python3
"""Checks that no area costs the server much more to mirror than the whole network does.

Every mirror is worked out again after each change, and other requests wait meanwhile. So a hundred
viewers multiply this cost into every edit.
"""
import time

from harness import EVERYWHERE, MAX_CELLS, Client, running_server

MAX_RATIO = 3


def cost_of(viewer, area):
    """Returns the time until the first step arrives. Only the best counts, as the rest is noise."""
    times = []
    for _ in range(15):
        start = time.monotonic()
        assert viewer.ask(f"WATCH {area}")[-1].startswith("OK")
        assert viewer.lines.readline().startswith("STEP")
        times.append(time.monotonic() - start)
        viewer.read_through("END")
    return min(times)


def check_areas(viewer, label, areas):
    whole = cost_of(viewer, EVERYWHERE)
    for area in areas:
        ratio = cost_of(viewer, area) / whole
        print(f"{label}, {area}: {ratio:.1f} times the whole network's {whole * 1000:.1f} ms")
        assert ratio <= MAX_RATIO, (label, area, ratio)


def check_town_with_tower(client):
    town = [f"ADD c{i} {i % 100 * 75} {i // 100 * 75} 0 1" for i in range(MAX_CELLS - 1)]
    client.run_all(town + ["ADD tower 3750 1000 60 2"])
    check_areas(client, "a town with a tower", ["0 0 7500 3750"])


def main():
    with running_server():
        check_town_with_tower(Client())


main()
