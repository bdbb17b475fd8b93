#!/usr/bin/env python3
"""Loads boxes whose records are too long for one request into the built server, and reads them
back."""
import json
import random

from helpers.service import Team, running


def check(team, contests, records):
    """`contests` maps each name to its seats and candidates. No record is an overvote. Returns
    the audit's path."""
    terms = [
        {
            "name": contest,
            "seats": seats,
            "candidates": [
                {"name": name, "votes": sum(name in marks.get(contest, ()) for marks in records)}
                for name in names
            ],
        }
        for contest, (seats, names) in contests.items()
    ]
    path = team.start_audit({"name": "Long", "contests": terms})
    team.official.call("PUT", f"{path}/boxes", {"boxes": [{"name": "a", "ballots": len(records)}]})
    team.load_box(f"{path}/boxes/a/records", records)
    assert team.read_box(f"{path}/boxes/a/records") == records

    # The lock checks that the records add up to the reported votes.
    team.make_seed(path, team.new_pieces())
    return path


def check_random(team, rng, contest_count, seats, letter):
    """Draws records until there are about 40 MB of them as they're sent, or the box is full."""
    names = [f"{number:02}" + letter * 98 for number in range(50)]
    contests = {name: (seats, names) for name in names[:contest_count]}
    records, size = [], 0
    while size < 40 << 20 and len(records) < 10_000:
        marks = {}
        for contest in contests:
            if count := rng.choice([0, rng.randint(1, seats), seats, seats]):
                marks[contest] = sorted(rng.sample(names, count))
        records.append(marks)
        size += len(json.dumps(marks))
    check(team, contests, records)


with running():
    team = Team()

    # A full box of long ballots, with ordinary names, is 35 MB.
    offices = [f"Judge of the Superior Court, Office No. {number}" for number in range(50)]
    names = ["Alexandra Featherstone II", "Benjamin Okonkwo"]
    marks = {office: names[:1] for office in offices}
    check(team, {office: (1, names) for office in offices}, [marks] * 10_000)

    # Each of these letters takes another number of bytes, or has to be escaped.
    rng = random.Random(1)
    for letter in 'a"я議𠀀':
        check_random(team, rng, rng.randint(20, 50), rng.randint(2, 49), letter)

    # The longest record that there can be, which is 1 MB, and three times that as it's sent.
    names = [chr(0x20000 + number) * 100 for number in range(50)]
    marks = {name: names[:49] for name in names}
    path = check(team, {name: (49, names) for name in names}, [marks] * 40)

    # A reading can be longer still, since it may be an overvote.
    board = team.boards[0]
    position = board.all_pages(f"{path}/rounds/1/pulls", "pulls")[0]["position"]
    reading = {"status": "found", "marks": {name: names for name in names}}
    board.call("PUT", f"{path}/readings/a/{position}", reading)
    assert board.all_pages(f"{path}/rounds/1/pulls", "pulls")[0]["reading"] == reading
