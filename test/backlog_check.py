"""Fills the backlog and the network, restarts the server, and checks that it still serves.

test/backlog.py and slow/largest_backlog.py run this with proposals of different sizes.
"""
import shutil

from harness import ENGINEERS, EVERYWHERE, MAX_CELLS, Client, open_proposal_ids, running_server
from networks import districts, long_name, names_in, towers

# These are README.md's figures.
MEMORY = "512M"
MAX_LINES = 1_200_000
VIEWERS = 25


def propose_until_refused(batch):
    """Each engineer's 21st proposal closes their first. Returns the ids of those that are open."""
    ids = []
    for engineer in ENGINEERS:
        client, own = Client(engineer), []
        for _ in range(21):
            *lines, verdict = client.commit(batch)
            if not verdict.startswith("HELD "):
                assert verdict == "ERR backlog", verdict
                assert len(ids + own) == MAX_LINES // size
                return ids + own
            own, size = own[-19:] + [int(verdict.split()[1])], len(lines)
        ids += own
    raise AssertionError("every proposal was held")


def fill_and_freeze(names):
    editor = Client()
    rest = [long_name(f"r{i}") for i in range(MAX_CELLS - len(names))]
    adds = [f"ADD {cell} {i * 200 - 999_000} -900000 0 262143 503" for i, cell in enumerate(rest)]
    editor.run_in_batches(adds)
    editor.run_all([f"FREEZE {cell} {cell}" for cell in names + rest])
    return rest[0]


def check_serving(ids, spare):
    assert open_proposal_ids() == ids

    # These each hold a whole mirror and its first step, since they read no further.
    viewers = [Client() for _ in range(VIEWERS)]
    for viewer in viewers:
        assert viewer.ask(f"WATCH {EVERYWHERE}")[-1].startswith("OK")
        assert viewer.lines.readline().startswith("STEP")

    editor = Client()
    editor.run_all([f"THAW {spare}", f"REMOVE {spare}", "ADD y -800000 0 0 2 1"])
    editor.run_all([f"REJECT {id}" for id in ids])


def check_backlog(district_count, size, other_edits, is_killed):
    shutil.rmtree("data", ignore_errors=True)
    with running_server(STET_MEMORY=MEMORY) as server:
        islands = districts(district_count, size)
        Client().run_in_batches(islands)
        others = [f"ADD {long_name(f'o{i}')} {i * 300} 900000 0 2 1" for i in range(other_edits)]
        ids = propose_until_refused(towers(district_count) + others)
        spare = fill_and_freeze(names_in(islands))
        if not is_killed:
            server.terminate()
            assert server.wait(30) == 0

    with running_server(STET_MEMORY=MEMORY):
        check_serving(ids, spare)
