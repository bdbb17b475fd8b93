#!/usr/bin/env python3
"""Loads boxes whose records are too long for one request into the built server, and reads them
back."""
from service import Team, running


def check(team, contests, records):
    """`contests` maps each name to its seats and candidates. No record is an overvote."""
    terms = [
        {
            "name": contest,
            "seats": seats,
            "candidates": [
                {"name": name, "votes": sum(name in marks.get(contest, ()) for marks in records)}
                for name in names
            ],
        }
        for contest, (seats, names) in contests.items()
    ]
    path = team.start_audit({"name": "Long", "contests": terms})
    team.official.call("PUT", f"{path}/boxes", {"boxes": [{"name": "a", "ballots": len(records)}]})
    team.load_box(f"{path}/boxes/a/records", records)
    assert team.read_box(f"{path}/boxes/a/records") == records

    # The lock checks that the records add up to the reported votes.
    team.make_seed(path, ["apple", "pear"])


with running():
    team = Team()

    # A full box of long ballots, with ordinary names, is 35 MB.
    offices = [f"Judge of the Superior Court, Office No. {number}" for number in range(50)]
    names = ["Alexandra Featherstone II", "Benjamin Okonkwo"]
    marks = {office: names[:1] for office in offices}
    check(team, {office: (1, names) for office in offices}, [marks] * 10_000)
