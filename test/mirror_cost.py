#!/usr/bin/env python3
"""Checks that no area costs the server much more to mirror than the whole network does.

Every mirror is worked out again after each change, and other requests wait meanwhile. So a hundred
viewers multiply this cost into every edit.
"""
import random
import shutil
import time

from harness import EVERYWHERE, MAX_CELLS, Client, running_server

MAX_RATIO = 3


def cost_of(viewer, area):
    """Returns the time until the first step arrives. Only the best counts, as the rest is noise."""
    times = []
    for _ in range(15):
        start = time.monotonic()
        assert viewer.ask(f"WATCH {area}")[-1].startswith("OK")
        assert viewer.lines.readline().startswith("STEP")
        times.append(time.monotonic() - start)
        viewer.read_through("END")
    return min(times)


def check_areas(viewer, label, areas):
    whole = cost_of(viewer, EVERYWHERE)
    for area in areas:
        ratio = cost_of(viewer, area) / whole
        print(f"{label}, {area}: {ratio:.1f} times the whole network's {whole * 1000:.1f} ms")
        assert ratio <= MAX_RATIO, (label, area, ratio)


def check_town_with_tower(client):
    town = [f"ADD c{i} {i % 100 * 75} {i // 100 * 75} 0 1" for i in range(MAX_CELLS - 1)]
    client.run_in_batches(town + ["ADD tower 3750 1000 60 2"])
    check_areas(client, "a town with a tower", ["0 0 7500 3750"])


def check_drawn_network(client, rng):
    """Draws a town's shape, channels, powers and towers, and then areas that cut through it."""
    columns, slant, channels = rng.choice([40, 100, 250]), rng.choice([0, 1]), rng.choice([1, 7])
    powers = rng.choice([[0], [0, 5, 10]])
    sites = [(i % columns * 150, (i // columns + i % columns * slant) * 150) for i in range(9_900)]
    cells = [f"{x} {y} {rng.choice(powers)} {rng.randrange(channels)}" for x, y in sites]
    towers = [f"{x} {y} 60 {100 + i}" for i, (x, y) in enumerate(rng.sample(sites, 20))]

    # These share the town's channels, from just too far away to overlap it.
    east, north = map(max, zip(*sites))
    towers += [f"{rng.randrange(east)} -7000 60 {rng.randrange(channels)}" for _ in range(80)]

    adds = [f"ADD c{i} {cell}" for i, cell in enumerate(cells + towers)]
    client.run_in_batches(adds[: len(cells)])
    client.ask_all(adds[len(cells) :])  # A tower may find no free identity.

    label = f"{columns} columns, slant {slant}, {channels} channels, powers {powers}"
    x, y = rng.randrange(east // 3, east * 2 // 3), rng.randrange(north // 3, north * 2 // 3)
    areas = [f"0 -7000 {x} {north}", f"0 -7000 {east} {y}", f"{x} {y} {east} {north}"]
    check_areas(client, label, areas)


def main():
    with running_server():
        check_town_with_tower(Client())

    for seed in range(4):
        shutil.rmtree("data")
        with running_server():
            check_drawn_network(Client(), random.Random(seed))


main()
