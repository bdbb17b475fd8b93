#!/usr/bin/env python3
"""Takes the largest audits that the limits allow through the routes of the built server, and prints
how long each step took.

The one argument is the number of contests in the audit of five million ballots. It's 2 if it's
left out, and slow/largest.sh passes the limit, which is 50."""
import string
import sys

from helpers.service import Team, running, timed


def long_name(number):
    return f"{number:0100}"


def load(team, names, seats, boxes, box_size, marked):
    """`names` are both the contests' and their candidates'. In each box, `marked` ballots are for
    the first `seats` candidates, and the rest are blank. Returns the path, and a box's records."""
    results = [
        {"name": name, "votes": boxes * marked if at < seats else 0}
        for at, name in enumerate(names)
    ]
    terms = [{"name": name, "seats": seats, "candidates": results} for name in names]
    with timed("the terms and the people"):
        path = team.start_audit({"name": long_name(0), "contests": terms})
    listed = {"boxes": [{"name": long_name(box), "ballots": box_size} for box in range(boxes)]}
    with timed("the list"):
        team.official.call("PUT", f"{path}/boxes", listed)

    marks = {name: names[:seats] for name in names}
    records = {"ballots": [marks] * marked + [{}] * (box_size - marked)}
    with timed("all the records"):
        for box in range(boxes):
            team.official.call("PUT", f"{path}/boxes/{long_name(box)}/records", records)

    with timed("reading a box back"):
        assert team.official.call("GET", f"{path}/boxes/{long_name(0)}/records") == records
    with timed("the list again, and reading it back"):
        team.official.call("PUT", f"{path}/boxes", listed)
        assert all(box["has_records"] for box in team.official.call("GET", f"{path}/boxes")["boxes"])
    return path, records["ballots"]


def confirm(team, path, records, overvote):
    """The blank ballots of the first page are read as `overvote`, which makes that page large."""
    with timed("the lock and the reveals"):
        team.make_seed(path, team.new_pieces())
    with timed("a dismissal"):
        team.official.call("DELETE", f"{path}/people/{team.boards[1].name}")
    board = team.boards[0]
    pulls = board.all_pages(f"{path}/rounds/1/pulls", "pulls")
    misread = [pull["position"] for pull in pulls[:1000] if not records[pull["position"] - 1]]
    with timed("all the readings"):
        for at, pull in enumerate(pulls):
            marks = records[pull["position"] - 1] or (overvote if at < 1000 else {})
            reading = {"status": "found", "marks": marks}
            board.call("PUT", f"{path}/readings/{pull['box']}/{pull['position']}", reading)

    with timed("all the pulls"):
        assert all(pull["is_read"] for pull in board.all_pages(f"{path}/rounds/1/pulls", "pulls"))
    with timed("the close"):
        closed = team.official.call("POST", f"{path}/rounds/1/close")
    assert closed["decision"] == "confirm" and closed == board.call("GET", f"{path}/rounds/1")
    comparisons = f"{path}/rounds/1/comparisons"
    with timed("all the comparisons"):
        assert len(board.all_pages(comparisons, "comparisons")) == len(pulls)
    with timed("the discrepancies"):
        odd = team.official.all_pages(comparisons, "comparisons", only="discrepancies")
    assert [entry["position"] for entry in odd] == misread
    assert all(entry["differs"] == list(overvote) for entry in odd)
    return closed["sample_size"]


def delete(team, path):
    with timed("a deletion"):
        team.official.call("DELETE", path)


long_names = [long_name(number) for number in range(50)]
letters = list(string.ascii_lowercase + string.digits + "!#$%&()*+,-:;=")

with running():
    team = Team()

    # Nearly 10,000 draws, for 1,250 winners.
    path, records = load(team, long_names, seats=25, boxes=10, box_size=9_000, marked=6)
    assert confirm(team, path, records, overvote={name: long_names for name in long_names}) == 9_337

    # The most marks that fit in a request.
    path, records = load(team, letters, seats=15, boxes=1, box_size=10_000, marked=10_000)
    delete(team, path)

    # The most boxes and ballots. Loading them is slow, so only slow/largest.sh also deletes them.
    names = letters[: int(sys.argv[1]) if len(sys.argv) > 1 else 2]
    largest = dict(seats=1, boxes=10_000, box_size=500, marked=1)
    if len(sys.argv) > 1:
        path, records = load(team, names, **largest)
        delete(team, path)
    path, records = load(team, names, **largest)
    assert confirm(team, path, records, overvote={"a": names}) == 3_112

with running():
    assert team.official.call("GET", path)["phase"] == "confirmed"
