#!/usr/bin/env python3
"""Has the built server refuse a lock that has to name the most observers that an audit can have,
with the longest names."""
from helpers.service import Client, Team, running, sha256

CONTEST = {"name": "Mayor", "candidates": [{"name": "Ada", "votes": 6}, {"name": "Ben", "votes": 0}]}

with running():
    team = Team()

    # With the official and a board, that's 500 people.
    team.observers = [Client(f"{number:03}".ljust(64, "x")) for number in range(498)]
    team.boards = team.boards[:1]
    first, second = (team.start_audit({"name": "Many", "contests": [CONTEST]}) for _ in range(2))
    for path in first, second:
        team.official.call("PUT", f"{path}/boxes", {"boxes": [{"name": "a", "ballots": 6}]})
        team.load_box(f"{path}/boxes/a/records", [{"Mayor": ["Ada"]}] * 6)

    pieces = team.new_pieces()
    for observer, piece in zip(team.observers, pieces):
        observer.call("PUT", f"{second}/seal", {"seal": sha256(piece)})
    team.make_seed(first, pieces)

    refusal = team.official.call("POST", f"{second}/lock", status=409)
    assert refusal["error"] == "piece_known"
    assert all(observer.name in refusal["message"] for observer in team.observers)

    team.make_seed(second, team.new_pieces())
    assert team.official.call("GET", second)["phase"] == "reading"
