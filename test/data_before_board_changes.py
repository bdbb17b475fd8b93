#!/usr/bin/env python3
"""Starts the built server on old_strays/, which was saved before audits showed board changes, late
strays or repeats. Its audits are root's, with the boxes east (140) and town (60), and Mayor local to
town. "Late strays" was confirmed with four strays in round 2. In "Repeats", town 11 was missing,
and round 3 is open."""
from helpers.service import Client, log_in, running, use_saved_data

use_saved_data("old_strays")

# For each round, a ballot's position in town, the round that pulled it, and its draws for Mayor.
REPEATS = {
    1: [],
    2: [(11, 1, [23]), (52, 1, [39, 44])],
    3: [(7, 1, [49]), (9, 2, [57]), (15, 2, [51, 55]), (16, 2, [48])]
    + [(23, 2, [52]), (25, 2, [50]), (33, 2, [59]), (36, 2, [58])],
}


def board_changes(path):
    entries = olga.call("GET", f"{path}/people")["board_changes"]
    return [(entry["name"], entry["change"]) for entry in entries]


with running():
    root, olga, board = log_in("root", "olga", "board1")
    paths = root.audit_paths()
    late, repeated = paths["Late strays"], paths["Repeats"]

    contests = olga.call("GET", late)["contests"]
    shown = [(each["status"], each["strays"], each.get("warning")) for each in contests]
    assert shown == [("confirmed", 0, None), ("confirmed", 4, "late_stray")]

    for number, expected in REPEATS.items():
        assert board.all_pages(f"{repeated}/rounds/{number}/repeats", "repeats") == [
            {"box": "town", "position": at, "pulled_in": first, "draws_by_contest": {"Mayor": draws}}
            for at, first, draws in expected
        ]

    assert board_changes(late) == board_changes(repeated) == []
    root.call("POST", f"{repeated}/people", {"name": "helper", "role": "board"})
    root.call("PUT", "/officials/olga")

with running(admin="second"):
    assert board_changes(repeated) == [("helper", "appointed")] and board_changes(late) == []
    root.call("PUT", "/officials/olga", status=403)
    olga.call("POST", "/audits", {}, status=403)
    Client("second", "/login").call("PUT", "/officials/olga")
