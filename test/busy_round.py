#!/usr/bin/env python3
"""Enters the first readings of the largest round on the built server, eight at a time, while other
people write too. The store is then rewriting its file, and has the writes do that work. No request
is sent twice."""
from concurrent.futures import ThreadPoolExecutor

from helpers.large_audit import BALLOTS, PIECES, LargeAudit, names, offices
from helpers.service import PASSWORD, Client, Team, running

READINGS = 20_000


def join_as_board(audit):
    Client("newcomer")
    newcomer = Client("newcomer", "/login")
    newcomer.call("POST", "/password", {"password": PASSWORD, "new_password": "another password"}, 200)
    audit.official.call("POST", f"{audit.path}/people", {"name": "newcomer", "role": "board"}, 201)


def audit_six_ballots():
    """This is README.md's example."""
    team = Team("other_")
    team.boards = team.boards[:1]
    for_ada = {"Mayor": ["Ada"]}
    candidates = [{"name": "Ada", "votes": 6}, {"name": "Ben", "votes": 0}]
    path = team.start_audit({"name": "Spring", "contests": [{"name": "Mayor", "candidates": candidates}]})
    team.official.call("PUT", f"{path}/boxes", {"boxes": [{"name": "east", "ballots": 6}]})
    team.official.call("PUT", f"{path}/boxes/east/records", {"ballots": [for_ada] * 6})
    team.make_seed(path, team.new_pieces())
    for pull in team.boards[0].all_pages(f"{path}/rounds/1/pulls", "pulls"):
        reading = {"status": "found", "marks": for_ada}
        team.boards[0].call("PUT", f"{path}/readings/east/{pull['position']}", reading, 204)
    assert team.official.call("POST", f"{path}/rounds/1/close")["decision"] == "confirm"


def send_bad_readings(audit, pulls, unread):
    box = pulls[0]["box"]
    drawn = {pull["position"] for pull in pulls if pull["box"] == box}
    audit.enter(box, min(set(range(1, 501)) - drawn), {}, 404)
    refusal = audit.enter(unread["box"], unread["position"], {offices[0]: ["Eve"]}, 400)
    assert refusal["error"] == "bad_marks"


def check_saved(audit):
    assert audit.board.call("GET", f"{audit.path}/rounds/1")["unread"] == BALLOTS - READINGS
    changes = audit.board.call("GET", f"{audit.path}/people")["board_changes"]
    assert [(entry["name"], entry["change"]) for entry in changes] == [("newcomer", "appointed")]


with running(), ThreadPoolExecutor(8) as pool, ThreadPoolExecutor(3) as others:
    team = Team()
    team.boards = team.boards[:1]
    audit = LargeAudit(team)
    audit.load_list()
    list(pool.map(audit.load_box, names))
    team.make_seed(audit.path, PIECES)
    listed = f"{audit.path}/rounds/1/pulls"
    *pulls, unread = audit.board.all_pages(listed, "pulls", stop_after=READINGS + 1)

    meanwhile = [
        others.submit(join_as_board, audit),
        others.submit(audit_six_ballots),
        others.submit(send_bad_readings, audit, pulls, unread),
    ]
    list(pool.map(audit.read, pulls))
    for work in meanwhile:
        work.result()
    check_saved(audit)

with running():
    check_saved(audit)
