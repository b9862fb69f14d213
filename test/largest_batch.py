#!/usr/bin/env python3
"""Runs the built server with batches of 1,000 edits on a full network."""
import time

from harness import EVERYWHERE, MAX_CELLS, MAX_EDITS, Client, running_server
from networks import districts, island_name, towers, town, town_site

MAX_SECONDS = 10


def timed(label, client, request):
    start = time.monotonic()
    reply = client.ask(request)
    seconds = time.monotonic() - start
    print(f"{label}: {reply[-1]}, {len(reply)} lines, {seconds:.2f} s", flush=True)
    assert seconds < MAX_SECONDS, label
    return reply


def commit(label, client, edits):
    client.run_all(["BEGIN"] + edits)
    return timed(label, client, "COMMIT")


def accept(client, proposal):
    verdict, number = proposal[-1].split()
    assert verdict == "HELD"
    assert timed("accepting it", client, f"ACCEPT {number}") == [f"OK {int(number) + 1}"]


def names_on(lines, word):
    return [line.split()[1] for line in lines if line.startswith(f"{word} ")]


def check_town(client):
    client.run_all(town())
    extra = "ADD extra 900000 0 0 1"
    assert commit("one cell too many", client, [extra]) == ["ERR full"]
    assert commit("one in and one out", client, [extra, "REMOVE c9999"]) == ["OK 10001"]

    sites = map(town_site, range(MAX_EDITS + 1))
    moves = [f"MOVE c{i} {x + 2400} {y + 3000}" for i, (x, y) in enumerate(sites)]
    assert client.ask_all(["BEGIN"] + moves + ["COMMIT"])[-2:] == [["ERR large"], ["ERR spoiled"]]

    proposal = commit("moving ten rows onto others", client, moves[:-1])
    assert proposal[-1] == "HELD 10002"
    moved, renumbered = names_on(proposal, "EDIT"), names_on(proposal, "RENUMBER")
    assert moved == sorted(f"c{i}" for i in range(MAX_EDITS))
    assert len(renumbered) == 840 and set(renumbered) <= set(moved)
    accept(client, proposal)


def check_hopeless_batches(client):
    """In these, each edited cell overlaps thousands of others."""
    cells = range(5_000, 5_000 + MAX_EDITS)
    reply = commit("1,000 towers", client, [f"POWER c{i} 60" for i in cells])
    assert reply[-1] == "ERR exhausted c5000"

    removals = [f"REMOVE c{i}" for i in cells[:500]]
    adds = [f"ADD t{i} 7500 7500 60 1" for i in range(500)]
    reply = commit("500 towers with no identities", client, removals + adds)
    assert reply == ["ERR exhausted t0"]

    reply = commit("500 towers with one identity", client, removals + [f"{a} 7" for a in adds])
    assert reply[-1] == "ERR clash" and len(reply) < MAX_CELLS


def check_largest_repair(client):
    """Joins 19 districts of 500 cells with one identity, each by a tower."""
    client.watch(EVERYWHERE)
    assert client.ask("UNWATCH")[-1].startswith("OK")
    client.run_in_batches([f"REMOVE {name}" for name in client.cells] + districts())

    powers = [f"POWER {island_name(i % 19, i // 19)} 30" for i in range(MAX_EDITS - 19)]
    proposal = commit("the largest repair", client, towers() + powers)
    assert len(names_on(proposal, "RENUMBER")) == 19 * 499
    accept(client, proposal)


def main():
    with running_server():
        client = Client()
        check_town(client)
        check_hopeless_batches(client)
        check_largest_repair(client)


main()
