#!/usr/bin/env python3
"""Fills the server with the largest proposals, and with the costliest, and then restarts it.

It takes a few minutes, so the gate doesn't run it. Run it in an empty folder, with the built
server's path in PROGRAM and a free port in PORT.
"""
import pathlib
import sys

sys.path.insert(0, str(pathlib.Path(__file__).resolve().parents[1] / "test"))
from backlog_check import MEMORY, check_backlog
from harness import ENGINEERS, Client, open_proposal_ids, running_server
from networks import districts, towers


def propose_towers():
    """Returns the ids of the proposals that were held."""
    held = []
    for engineer in ENGINEERS[:6]:
        client = Client(engineer)
        for _ in range(20):
            *lines, verdict = client.commit(towers())
            if verdict.startswith("HELD "):
                held.append(int(verdict.split()[1]))
            else:
                assert verdict == "ERR backlog" and len(held) >= 60, (verdict, len(held))
                assert len(lines) == 19 * 499 and all(line.startswith("CLASH ") for line in lines)
    return held


def check_largest_proposals():
    with running_server(STET_MEMORY=MEMORY) as server:
        Client().run_in_batches(districts())
        held = propose_towers()
        server.terminate()
        assert server.wait(30) == 0

    with running_server(STET_MEMORY=MEMORY):
        client = Client()
        client.run_all(["ADD y -800000 0 0 2 1"])
        assert open_proposal_ids() == held
        client.run_all([f"REJECT {id}" for id in held])
        assert client.commit(towers())[-1].startswith("HELD ")
    print(f"{len(held)} were held, and could be rejected after a restart")


def main():
    check_largest_proposals()

    # Each list of these is just over a megabyte, and is given two when it's read back.
    check_backlog(district_count=18, size=490, other_edits=0, is_killed=False)


main()
