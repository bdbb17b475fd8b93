#!/usr/bin/env python3
"""Loads the longest box list into the built server, and reads it back: 50 local contests, each in
nearly all of 10,000 boxes, whose names take 400 bytes."""
import random

from helpers.service import Team, running, widest_name

names = [widest_name(number) for number in range(10_000)]
candidates = [{"name": "Ada", "votes": 0}, {"name": "Ben", "votes": 0}]
rng = random.Random(1)
local_contests = [{"name": names[at], "boxes": rng.sample(names, 10_000 - at)} for at in range(50)]
listed = {"boxes": [{"name": name, "ballots": 500} for name in names], "local_contests": local_contests}

with running():
    team = Team()
    contests = [{"name": name, "candidates": candidates} for name in names[:50]]
    path = team.start_audit({"name": "Local", "contests": contests})
    for _ in range(2):
        team.official.call("PUT", f"{path}/boxes", listed, escapes=False)

with running():
    assert team.observers[0].call("GET", f"{path}/boxes")["local_contests"] == local_contests
    shown = team.observers[0].call("GET", path)["contests"]
    assert [contest["ballots"] for contest in shown] == [500 * (10_000 - at) for at in range(50)]
    team.official.call("DELETE", path)
