#!/usr/bin/env python3
"""Checks that whatever proposals the server has taken, it still serves after a restart."""
import random

from backlog_check import check_backlog


def main():
    """Draws how many edits, clashes and renumberings the proposals have."""
    rng = random.Random(1)
    for is_killed in [False, True]:
        check_backlog(rng.randint(1, 4), rng.randint(200, 500), rng.randint(0, 996), is_killed)


main()
