#!/usr/bin/env python3
"""Takes the built server through the largest round that there can be, and prints how long each step
took. No request is sent twice."""
from concurrent.futures import ThreadPoolExecutor

from helpers.large_audit import BALLOTS, PIECES, LargeAudit, names
from helpers.service import Team, running, timed

with running(), ThreadPoolExecutor(8) as pool:
    team = Team()
    audit = LargeAudit(team)
    path, board = audit.path, audit.board
    with timed("the list"):
        audit.load_list()
    with timed("all the records"):
        list(pool.map(audit.load_box, names))
    with timed("the lock and the reveals"):
        team.make_seed(path, PIECES)
    with timed("a dismissal"):
        team.official.call("DELETE", f"{path}/people/{team.boards[1].name}")
    with timed("the audit"):
        assert all(9_600 < each["sample_size"] for each in board.call("GET", path)["contests"])
    with timed("the round"):
        opened = board.call("GET", f"{path}/rounds/1")
    with timed("all the pulls"):
        pulls = board.all_pages(f"{path}/rounds/1/pulls", "pulls")
    assert len(pulls) == opened["ballots"] == BALLOTS
    with timed("eight searches at once of the whole round, which has no repeats"):
        search = f"{path}/rounds/1/repeats"
        assert list(pool.map(board.call, ["GET"] * 8, [search] * 8)) == [{"repeats": []}] * 8
    with timed("all the readings"):
        list(pool.map(audit.read, pulls))
    assert board.call("GET", f"{path}/rounds/1")["unread"] == 0
    with timed("the close"):
        closed = team.official.call("POST", f"{path}/rounds/1/close")
    assert closed["decision"] == "confirm" and len(closed["winners"]) == 50
    with timed("all the comparisons"):
        assert len(board.all_pages(f"{path}/rounds/1/comparisons", "comparisons")) == len(pulls)
    with timed("eight searches at once of the whole round, which has no discrepancies"):
        search = f"{path}/rounds/1/comparisons?only=discrepancies"
        assert list(pool.map(board.call, ["GET"] * 8, [search] * 8)) == [{"comparisons": []}] * 8

with timed("a restart"), running():
    assert board.call("GET", f"{path}/rounds/1") == closed
