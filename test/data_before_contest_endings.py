#!/usr/bin/env python3
"""Starts the built server on old_rounds/, which was saved before each contest had its own end. Its
audits have the boxes east (140) and town (60), with Governor on every ballot and Mayor on town's.
East 25 was missing in the first round of "Round 2" and of "Ordered"."""
from helpers.service import log_in, running, use_saved_data

use_saved_data("old_rounds")


def winner(contest, name, margin, risk_percent, passes):
    errors = {"two_over": 1, "one_over": 0, "one_under": 0, "two_under": 0}
    fields = dict(margin=margin, errors=errors, risk_percent=risk_percent, passes=passes)
    return {"contest": contest, "name": name, **fields}


# This is what the old program showed.
FIRST_WINNERS = [
    winner("Governor", "Ada", 200, 1.0585699365581577e-08, True),
    winner("Mayor", "Eve", 30, 100, False),
]
SECOND_ROUND = {
    "east": [13, 14, 18, 24, 33, 37, 49, 56, 63, 65, 84, 86, 100, 112, 118, 121, 123, 133, 135, 138, 139],
    "town": [9, 19, 25, 26, 27, 29, 38, 47, 53, 57],
}


def statuses(name):
    contests = ann.call("GET", paths[name])["contests"]
    assert [contest["ballots"] for contest in contests] == [200, 200]
    assert all(contest["strays"] == 0 and "warning" not in contest for contest in contests)
    return [(each["status"], each.get("reason"), each["sample_size"]) for each in contests]


def check_closed_rounds():
    for name in "Round 2", "Ordered":
        first = ann.call("GET", f"{paths[name]}/rounds/1")
        assert (first["decision"], first["sample_size"]) == ("enlarge", 40)
        assert first["winners"] == FIRST_WINNERS
        path = f"{paths[name]}/rounds/1/comparisons"
        entries = ann.all_pages(path, "comparisons")
        assert all(entry["differs"] == entry["look_alikes"] == [] for entry in entries)
        odd = ann.all_pages(path, "comparisons", only="discrepancies")
        assert [(entry["box"], entry["position"]) for entry in odd] == [("east", 25)]
    assert ann.call("GET", f"{paths['Confirmed']}/rounds/1")["decision"] == "confirm"
    assert statuses("Confirmed") == [("confirmed", None, 40)] * 2
    assert statuses("Ordered") == [("full_count", None, 84)] * 2
    assert statuses("Too close") == [("full_count", None, 0)] * 2


with running():
    ann, olga, omar, board = log_in("ann", "olga", "omar", "board1")
    paths = ann.audit_paths()
    check_closed_rounds()

    path = paths["Round 2"]
    assert statuses("Round 2") == [("open", None, 84)] * 2
    assert ann.call("GET", f"{path}/boxes")["local_contests"] == []
    pulls = board.all_pages(f"{path}/rounds/2/pulls", "pulls")
    ballots = [(pull["box"], pull["position"]) for pull in pulls]
    assert ballots == [(box, at) for box, positions in SECOND_ROUND.items() for at in positions]
    for box, position in ballots:
        marks = {"Governor": ["Ada"]}
        if box == "town":
            marks["Mayor"] = ["Eve" if position <= 45 else "Fay"]
        board.call("PUT", f"{path}/readings/{box}/{position}", {"status": "found", "marks": marks})

    closed = ann.call("POST", f"{path}/rounds/2/close")
    assert closed["decision"] == "confirm"
    assert [shown["name"] for shown in closed["winners"]] == ["Ada", "Eve"]

    assert statuses("Revealing") == [("open", None, 0)] * 2
    for observer, piece in [(olga, "apple"), (omar, "pear")]:
        observer.call("POST", f"{paths['Revealing']}/reveal", {"piece": piece})
    ann.call("POST", f"{paths['Revealing']}/full-count")

with running():
    check_closed_rounds()
    assert statuses("Round 2") == [("confirmed", None, 84)] * 2
    assert statuses("Revealing") == [("full_count", "ordered", 40)] * 2
