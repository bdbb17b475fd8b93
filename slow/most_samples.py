#!/usr/bin/env python3
"""Takes the built server through the largest round that there can be: 50 samples of nearly 10,000
draws, from five million ballots in boxes whose names take 400 bytes. Prints how long each step took."""
import contextlib
import time
import urllib.parse
from concurrent.futures import ThreadPoolExecutor

from service import Team, running, widest_name


@contextlib.contextmanager
def timed(step):
    start = time.monotonic()
    yield
    print(f"{time.monotonic() - start:6.2f} s", step, flush=True)


names = [widest_name(number) for number in range(10_000)]
quoted = {name: urllib.parse.quote(name) for name in names}
offices = [f"Office {number}" for number in range(50)]
for_ada = {office: ["Ada"] for office in offices}

# The last eight boxes hold all the votes, and each contest is in one box fewer than the one before.
voted = set(names[-8:])


def record(box, position):
    return for_ada if box in voted and position <= 400 else {}


def load(box):
    records = [record(box, position) for position in range(1, 501)]
    team.official.call("PUT", f"{path}/boxes/{quoted[box]}/records", {"ballots": records})


def read(pull):
    box, position = pull["box"], pull["position"]
    reading = {"status": "found", "marks": record(box, position)}
    board.call("PUT", f"{path}/readings/{quoted[box]}/{position}", reading)


with running(), ThreadPoolExecutor(8) as pool:
    team = Team()
    board = team.boards[0]
    candidates = [{"name": "Ada", "votes": 3_200}, {"name": "Ben", "votes": 0}]
    contests = [{"name": office, "candidates": candidates} for office in offices]
    path = team.start_audit({"name": "Local", "contests": contests})
    listed = {
        "boxes": [{"name": name, "ballots": 500} for name in names],
        "local_contests": [{"name": office, "boxes": names[at:]} for at, office in enumerate(offices)],
    }
    with timed("the list"):
        team.official.call("PUT", f"{path}/boxes", listed, escapes=False)
    with timed("all the records"):
        list(pool.map(load, names))
    with timed("the lock and the reveals"):
        team.make_seed(path, team.new_pieces())
    with timed("a dismissal"):
        team.official.call("DELETE", f"{path}/people/{team.boards[1].name}")
    with timed("the audit"):
        assert all(9_600 < each["sample_size"] for each in board.call("GET", path)["contests"])
    with timed("the round"):
        opened = board.call("GET", f"{path}/rounds/1")
    with timed("all the pulls"):
        pulls = board.all_pages(f"{path}/rounds/1/pulls", "pulls")
    assert len(pulls) == opened["ballots"] > 450_000
    with timed("eight searches at once of the whole round, which has no repeats"):
        search = f"{path}/rounds/1/repeats"
        assert list(pool.map(board.call, ["GET"] * 8, [search] * 8)) == [{"repeats": []}] * 8
    with timed("all the readings"):
        list(pool.map(read, pulls))
    with timed("the close"):
        closed = team.official.call("POST", f"{path}/rounds/1/close")
    assert closed["decision"] == "confirm" and len(closed["winners"]) == 50
    with timed("all the comparisons"):
        assert len(board.all_pages(f"{path}/rounds/1/comparisons", "comparisons")) == len(pulls)
    with timed("eight searches at once of the whole round, which has no discrepancies"):
        search = f"{path}/rounds/1/comparisons?only=discrepancies"
        assert list(pool.map(board.call, ["GET"] * 8, [search] * 8)) == [{"comparisons": []}] * 8

with timed("a restart"), running():
    assert board.call("GET", f"{path}/rounds/1") == closed
