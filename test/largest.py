#!/usr/bin/env python3
"""Takes the largest audits that the limits allow through the routes of the built server, and prints
the longest that each kind of request took.

The one argument is the number of contests in the audit of five million ballots. It's 2 if it's
left out, and slow/largest.sh passes the limit, which is 50."""
import re
import string
import sys
import time

from helpers.service import Client, Team, running

longest = {}
plain_call = Client.call


def timed_call(client, method, path, body=None):
    start = time.monotonic()
    reply = plain_call(client, method, path, body)
    kind = method, *re.findall(r"/([a-z-]+)(?=/|\?|$)", path)
    longest[kind] = max(longest.get(kind, 0), time.monotonic() - start)
    return reply


Client.call = timed_call


def long_name(number):
    return f"{number:0100}"


def load(team, names, seats, boxes, box_size, marked):
    """`names` are both the contests' and their candidates'. In each box, `marked` ballots are for
    the first `seats` candidates, and the rest are blank. Returns the path, and a box's records."""
    results = [
        {"name": name, "votes": boxes * marked if at < seats else 0}
        for at, name in enumerate(names)
    ]
    terms = [{"name": name, "seats": seats, "candidates": results} for name in names]
    path = team.start_audit({"name": long_name(0), "contests": terms})
    listed = {"boxes": [{"name": long_name(box), "ballots": box_size} for box in range(boxes)]}
    team.official.call("PUT", f"{path}/boxes", listed)

    marks = {name: names[:seats] for name in names}
    records = {"ballots": [marks] * marked + [{}] * (box_size - marked)}
    for box in range(boxes):
        team.official.call("PUT", f"{path}/boxes/{long_name(box)}/records", records)

    assert team.official.call("GET", f"{path}/boxes/{long_name(0)}/records") == records
    team.official.call("PUT", f"{path}/boxes", listed)
    assert all(box["has_records"] for box in team.official.call("GET", f"{path}/boxes")["boxes"])
    return path, records["ballots"]


def confirm(team, path, records, overvote):
    """The blank ballots of the first page are read as `overvote`, which makes that page large."""
    team.make_seed(path, team.new_pieces())
    team.official.call("DELETE", f"{path}/people/{team.boards[1].name}")
    board = team.boards[0]
    pulls = board.all_pages(f"{path}/rounds/1/pulls", "pulls")
    misread = [pull["position"] for pull in pulls[:1000] if not records[pull["position"] - 1]]
    for at, pull in enumerate(pulls):
        marks = records[pull["position"] - 1] or (overvote if at < 1000 else {})
        reading = {"status": "found", "marks": marks}
        board.call("PUT", f"{path}/readings/{pull['box']}/{pull['position']}", reading)

    assert all(pull["is_read"] for pull in board.all_pages(f"{path}/rounds/1/pulls", "pulls"))
    closed = team.official.call("POST", f"{path}/rounds/1/close")
    assert closed["decision"] == "confirm" and closed == board.call("GET", f"{path}/rounds/1")
    assert len(board.all_pages(f"{path}/rounds/1/comparisons", "comparisons")) == len(pulls)
    odd = team.official.all_pages(f"{path}/rounds/1/comparisons", "comparisons", only="discrepancies")
    assert [entry["position"] for entry in odd] == misread
    assert all(entry["differs"] == list(overvote) for entry in odd)
    return closed["sample_size"]


long_names = [long_name(number) for number in range(50)]
letters = list(string.ascii_lowercase + string.digits + "!#$%&()*+,-:;=")

with running():
    team = Team()

    # Nearly 10,000 draws, for 1,250 winners.
    path, records = load(team, long_names, seats=25, boxes=10, box_size=9_000, marked=6)
    assert confirm(team, path, records, overvote={name: long_names for name in long_names}) == 9_337

    # The most marks that fit in a request.
    path, records = load(team, letters, seats=15, boxes=1, box_size=10_000, marked=10_000)
    team.official.call("DELETE", path)

    # The most boxes and ballots. Loading them is slow, so only slow/largest.sh also deletes them.
    names = letters[: int(sys.argv[1]) if len(sys.argv) > 1 else 2]
    largest = dict(seats=1, boxes=10_000, box_size=500, marked=1)
    if len(sys.argv) > 1:
        path, records = load(team, names, **largest)
        team.official.call("DELETE", path)
    path, records = load(team, names, **largest)
    assert confirm(team, path, records, overvote={"a": names}) == 3_112

with running():
    assert team.official.call("GET", path)["phase"] == "confirmed"

for kind, seconds in longest.items():
    print(f"{seconds:6.2f} s", *kind)
