"""The audit with the largest round that there can be: 50 samples of nearly 10,000 draws, from five
million ballots in boxes whose names take 400 bytes."""
import urllib.parse

from helpers.service import widest_name

PIECES = ["apple", "pear"]
BALLOTS = 459_397  # in round 1, with those pieces

names = [widest_name(number) for number in range(10_000)]
quoted = {name: urllib.parse.quote(name) for name in names}
offices = [f"Office {number}" for number in range(50)]
for_ada = {office: ["Ada"] for office in offices}

# The last eight boxes hold all the votes, and each contest is in one box fewer than the one before.
voted = set(names[-8:])


def record(box, position):
    return for_ada if box in voted and position <= 400 else {}


class LargeAudit:
    def __init__(self, team):
        self.official, self.board = team.official, team.boards[0]
        candidates = [{"name": "Ada", "votes": 3_200}, {"name": "Ben", "votes": 0}]
        contests = [{"name": office, "candidates": candidates} for office in offices]
        self.path = team.start_audit({"name": "Local", "contests": contests})

    def load_list(self):
        boxes = [{"name": name, "ballots": 500} for name in names]
        local = [{"name": office, "boxes": names[at:]} for at, office in enumerate(offices)]
        listed = {"boxes": boxes, "local_contests": local}
        self.official.call("PUT", f"{self.path}/boxes", listed, escapes=False)

    def load_box(self, box):
        records = [record(box, position) for position in range(1, 501)]
        self.official.call("PUT", f"{self.path}/boxes/{quoted[box]}/records", {"ballots": records})

    def enter(self, box, position, marks, status):
        reading = {"status": "found", "marks": marks}
        return self.board.call("PUT", f"{self.path}/readings/{quoted[box]}/{position}", reading, status)

    def read(self, pull):
        """Has the first board read a ballot as it was recorded."""
        box, position = pull["box"], pull["position"]
        self.enter(box, position, record(box, position), 204)
