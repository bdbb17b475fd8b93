#!/usr/bin/env python3
"""Has the built server list repeats that each have draws in 50 contests with the widest names, and
the most board changes that an audit can have, with the longest name."""
from helpers.service import Client, Team, running, widest_name

offices = [widest_name(number) for number in range(50)]
for_ada = {office: ["Ada"] for office in offices}
records = [for_ada] * 14 + [{}] * 9_936

with running():
    team = Team()
    team.boards = team.boards[:1]
    official, board = team.official, team.boards[0]
    candidates = [{"name": "Ada", "votes": 14}, {"name": "Ben", "votes": 0}]
    contests = [{"name": office, "candidates": candidates} for office in offices]
    path = team.start_audit({"name": "Repeats", "contests": contests})

    # Each contest also has a box of its own, with one ballot. So it has its own sample, which draws
    # the same ballots from the main box as the others do.
    own_boxes = [f"own{number}" for number in range(50)]
    boxes = [{"name": "main", "ballots": len(records)}]
    boxes += [{"name": box, "ballots": 1} for box in own_boxes]
    local = [{"name": office, "boxes": ["main", box]} for office, box in zip(offices, own_boxes)]
    official.call("PUT", f"{path}/boxes", {"boxes": boxes, "local_contests": local})
    team.load_box(f"{path}/boxes/main/records", records)
    for box in own_boxes:
        team.load_box(f"{path}/boxes/{box}/records", [{}])
    pieces = team.new_pieces()
    team.seal_and_lock(path, pieces)

    helper = Client("x" * 64)
    appointment = {"name": helper.name, "role": "board"}
    for _ in range(500):
        official.call("POST", f"{path}/people", appointment)
        official.call("DELETE", f"{path}/people/{helper.name}")
    assert official.call("POST", f"{path}/people", appointment, 409)["error"] == "too_many_changes"
    assert len(board.call("GET", f"{path}/people")["board_changes"]) == 1_000

    team.reveal(path, pieces)
    pulls = board.all_pages(f"{path}/rounds/1/pulls", "pulls")
    lost = next(pull for pull in pulls if len(pull["draws"]) == 1)
    for pull in pulls:
        box, position = pull["box"], pull["position"]
        reading = {"status": "found", "marks": records[position - 1] if box == "main" else {}}
        if pull is lost:
            reading = {"status": "missing"}
        board.call("PUT", f"{path}/readings/{box}/{position}", reading)
    first = official.call("POST", f"{path}/rounds/1/close")["sample_size"] // 50
    second = board.call("GET", f"{path}/rounds/2")["sample_size"] // 50

    repeats = board.all_pages(f"{path}/rounds/2/repeats", "repeats")
    assert len(repeats) > 1_000 and second > 9_000
    entries = repeats + board.all_pages(f"{path}/rounds/2/pulls", "pulls")
    for office in offices:
        shown = [number for entry in entries for number in entry["draws_by_contest"].get(office, [])]
        assert sorted(shown) == list(range(first + 1, second + 1))
