#!/usr/bin/env python3
"""Sends the built server a minute's worth of dismissals in the largest round, and other writes with
them. Each has to wait its turn, and get its usual answer."""
from concurrent.futures import ThreadPoolExecutor

from helpers.large_audit import PIECES, LargeAudit, names
from helpers.service import Client, Team, running

# With STET_MEMORY=8G, the server takes in only ten of these at once, and the rest wait for room.
PADDED_LIST = b'{"boxes":[{"name":"a","ballots":1}]}'.ljust(200 << 20)

with running(), ThreadPoolExecutor(8) as pool, ThreadPoolExecutor(40) as crowd:
    team = Team()
    audit = LargeAudit(team)
    audit.load_list()
    list(pool.map(audit.load_box, names))

    writes = []
    for number in range(15):
        board = Client(f"spare{number}")
        team.official.call("POST", f"{audit.path}/people", {"name": board.name, "role": "board"})
        writes.append((team.official, "DELETE", f"{audit.path}/people/{board.name}"))
        writes.append((board, "POST", "/logout"))
    writes += [(team.official, "PUT", f"{LargeAudit(team).path}/boxes", PADDED_LIST)] * 12

    team.make_seed(audit.path, PIECES)
    sent = [crowd.submit(client.call, *request, status=204, timeout=600) for client, *request in writes]
    for write in sent:
        write.result()
