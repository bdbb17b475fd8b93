#!/usr/bin/env python3
"""Runs whole audits on the built server, and rechecks them as an observer could, from README.md
alone and in exact fractions. The server is killed and restarted before each round closes."""
import random
from collections import Counter
from fractions import Fraction

from helpers.service import Team, running, sha256

GAMMA = Fraction("1.03905")
RISK_LIMIT = Fraction(5, 100)
ERROR_NAMES = {2: "two_over", 1: "one_over", -1: "one_under", -2: "two_under"}
BOXES = {"west": 150, "East": 90, "north-10": 1, "north-2": 159}
CONTESTS = {
    "Mayor": (1, ["Ada", "Ben", "Cy"]),
    "Council": (2, ["Di", "Ed", "Flo", "Gus"]),
    "Levy": (1, ["Yes", "No"]),
}

# The boxes of each local contest.
LAYOUTS = [
    {},
    {"Mayor": ["East"]},
    {"Levy": ["west", "East"], "Mayor": ["East", "west"]},
    {"Mayor": ["north-2", "north-10"], "Council": ["west", "north-2"], "Levy": list(BOXES)},
    {"Council": ["west"], "Levy": ["north-10"]},
]


def vote(marks, contest, name):
    return int(name in marks[contest] and len(marks[contest]) <= CONTESTS[contest][0])


class Sample:
    def __init__(self, boxes):
        self.ballots = [(box, at + 1) for box in sorted(boxes) for at in range(BOXES[box])]
        self.drawn = []

    def grow_to(self, size, seed):
        for number in range(len(self.drawn) + 1, size + 1):
            self.drawn.append(self.ballots[int(sha256(f"{seed},{number}"), 16) % len(self.ballots)])


class Audit:
    def __init__(self, team, number, layout, misread, lost, max_draws=250, misplaced=0):
        """`misread`, `lost` and `misplaced` are the shares of ballots that were scanned wrongly,
        are gone, or belong in another box."""
        rng = random.Random(number)
        self.team, self.max_draws, self.round, self.decision = team, max_draws, 0, None
        self.boxes = {contest: frozenset(layout.get(contest, BOXES)) for contest in CONTESTS}
        self.samples = {boxes: Sample(boxes) for boxes in self.boxes.values()}
        self.records = {ballot: self.random_marks(rng, ballot) for ballot in Sample(BOXES).ballots}
        self.paper = {
            ballot: self.random_marks(rng, ballot) if rng.random() < misread else record
            for ballot, record in self.records.items()
            if rng.random() >= lost
        }
        for ballot in self.paper:
            if rng.random() < misplaced:
                self.paper[ballot] = self.random_marks(rng, (rng.choice(list(BOXES)), 1))
        self.new_ballots = []
        self.closed_rounds = []  # the ballots that each pulled
        self.pulled_in = {}  # each ballot's round
        self.round_draws = []  # each round's own, as (contest, number, ballot)
        self.all_strays = Counter()  # in the closed rounds
        self.ended = {}  # each contest's status, reason and sample size

        contests = [
            {
                "name": contest,
                "seats": seats,
                "candidates": [{"name": name, "votes": self.total(contest, name)} for name in names],
            }
            for contest, (seats, names) in CONTESTS.items()
        ]
        self.path = team.start_audit({"name": "Town", "max_draws": max_draws, "contests": contests})
        listed = {
            "boxes": [{"name": box, "ballots": size} for box, size in BOXES.items()],
            "local_contests": [{"name": name, "boxes": boxes} for name, boxes in layout.items()],
        }
        team.official.call("PUT", f"{self.path}/boxes", listed)
        for box, size in BOXES.items():
            records = [self.records[box, at + 1] for at in range(size)]
            team.official.call("PUT", f"{self.path}/boxes/{box}/records", {"ballots": records})

        pieces = [f"{rng.getrandbits(128):x}" for _ in team.observers]
        team.make_seed(self.path, pieces)
        self.seed = sha256("\n".join(sorted(pieces)))
        assert team.observers[0].call("GET", f"{self.path}/seed")["seed"] == self.seed
        self.decide()

    def random_marks(self, rng, ballot):
        """Ada, Ed, Flo and Yes are popular. Some ballots are blank, and some are overvotes."""
        chance = {"Ada": 0.7, "Ed": 0.8, "Flo": 0.6, "Yes": 0.9}
        marks = {contest: [] for contest in CONTESTS}
        for contest, (_, names) in CONTESTS.items():
            if ballot[0] in self.boxes[contest]:
                marks[contest] = [name for name in names if rng.random() < chance.get(name, 0.15)]
        return marks

    def sample(self, contest):
        return self.samples[self.boxes[contest]]

    def pulled(self):
        return {ballot for sample in self.samples.values() for ballot in sample.drawn}

    def total(self, contest, name):
        return sum(vote(marks, contest, name) for marks in self.records.values())

    def overstatement(self, ballot, contest, winner, losers):
        if ballot not in self.paper:
            return 2

        def lead(marks, loser):
            return vote(marks, contest, winner) - vote(marks, contest, loser)

        record, paper = self.records[ballot], self.paper[ballot]
        return max(lead(record, loser) - lead(paper, loser) for loser in losers)

    def winners(self, contest):
        """Each winner's name, margin, and how many draws had each overstatement."""
        seats, names = CONTESTS[contest]
        ranked = sorted(names, key=lambda name: -self.total(contest, name))
        losers, drawn = ranked[seats:], self.sample(contest).drawn
        for winner in ranked[:seats]:
            margin = self.total(contest, winner) - self.total(contest, losers[0])
            errors = [self.overstatement(each, contest, winner, losers) for each in drawn]
            yield winner, margin, Counter(errors)

    def risk(self, contest, margin, errors, draws):
        risk = (1 - margin / (2 * GAMMA * len(self.sample(contest).ballots))) ** draws
        for overstatement, count in errors.items():
            risk /= (1 - overstatement / (2 * GAMMA)) ** count
        return risk

    def open_contests(self):
        return [contest for contest in CONTESTS if contest not in self.ended]

    def strays(self):
        """How many of this round's ballots have a stray in each contest."""
        return Counter(
            contest
            for ballot in self.new_ballots
            for contest, marked in self.paper.get(ballot, {}).items()
            if marked and ballot[0] not in self.boxes[contest]
        )

    def warning(self, contest):
        is_confirmed = contest in self.ended and self.ended[contest][0] == "confirmed"
        return "late_stray" if is_confirmed and self.all_strays[contest] else None

    def decide_contest(self, contest):
        """Ends the contest, or returns the size that it needs its sample to have."""
        sample, winners = self.sample(contest), list(self.winners(contest))
        drawn, largest = len(sample.drawn), min(self.max_draws, len(sample.ballots))
        needed = drawn
        while needed <= largest and any(
            self.risk(contest, margin, errors, needed) > RISK_LIMIT for _, margin, errors in winners
        ):
            needed += 1

        if contest in self.strays():
            self.ended[contest] = "full_count", "stray_ballot", drawn
        elif needed == drawn:
            self.ended[contest] = "confirmed", None, drawn
        elif needed > largest:
            self.ended[contest] = "full_count", "too_close", drawn
        else:
            return min(max(needed, drawn + drawn // 4), largest)

    def decide(self):
        pulled = self.pulled()
        wanted = {contest: self.decide_contest(contest) for contest in self.open_contests()}
        earlier = {contest: len(self.sample(contest).drawn) for contest in self.open_contests()}
        for contest in self.open_contests():
            self.sample(contest).grow_to(wanted[contest], self.seed)

        if self.open_contests():
            self.decision, phase = "enlarge", "reading"
            self.round += 1
            self.new_ballots = sorted(self.pulled() - pulled)
            self.pulled_in |= dict.fromkeys(self.new_ballots, self.round)
            self.round_draws.append([
                (contest, number, ballot)
                for contest, size in earlier.items()
                for number, ballot in enumerate(self.sample(contest).drawn[size:], size + 1)
            ])
        elif all(status == "confirmed" for status, _, _ in self.ended.values()):
            self.decision, phase = "confirm", "confirmed"
        else:
            self.decision, phase = "full_count", "full_count"

        shown = self.team.official.call("GET", self.path)
        assert shown["phase"] == phase
        for view, contest in zip(shown["contests"], CONTESTS, strict=True):
            assert view["ballots"] == len(self.sample(contest).ballots)
            expected = self.ended.get(contest, ("open", None, len(self.sample(contest).drawn)))
            assert (view["status"], view.get("reason"), view["sample_size"]) == expected
            assert view.get("strays") == self.all_strays[contest], view
            assert view.get("warning") == self.warning(contest), view
        self.check_draws()

    def check_draws(self):
        """Each round's pulls and repeats show each of its draws for each open contest, once."""
        for round_number, draws in enumerate(self.round_draws, 1):
            path = f"{self.path}/rounds/{round_number}"
            pulls = self.team.observers[0].all_pages(f"{path}/pulls", "pulls")
            repeats = self.team.boards[1].all_pages(f"{path}/repeats", "repeats", limit=7)
            shown = [
                (contest, number, (entry["box"], entry["position"]))
                for entry in pulls + repeats
                for contest, numbers in entry["draws_by_contest"].items()
                for number in numbers
            ]
            assert sorted(shown) == sorted(draws)
            again = {ballot for _, _, ballot in draws if self.pulled_in[ballot] < round_number}
            assert [(each["box"], each["position"], each["pulled_in"]) for each in repeats] == [
                (*ballot, self.pulled_in[ballot]) for ballot in sorted(again)
            ]

    def read_round(self):
        pulled = []
        for board in self.team.boards:
            for pull in board.all_pages(f"{self.path}/rounds/{self.round}/pulls", "pulls"):
                ballot = box, position = pull["box"], pull["position"]
                draws = {
                    contest: [n + 1 for n, each in enumerate(drawn) if each == ballot]
                    for contest in self.open_contests()
                    if ballot in (drawn := self.sample(contest).drawn)
                }
                assert pull["draws_by_contest"] == draws
                assert pull["draws"] == sorted(set().union(*draws.values()))
                pulled.append(ballot)
                reading = {"status": "missing"}
                if ballot in self.paper:
                    reading = {"status": "found", "marks": self.paper[ballot]}
                board.call("PUT", f"{self.path}/readings/{box}/{position}", reading)
        assert sorted(pulled) == self.new_ballots

    def close_round(self):
        closed = self.team.official.call("POST", f"{self.path}/rounds/{self.round}/close")
        assert closed["sample_size"] == sum(len(sample.drawn) for sample in self.samples.values())
        assert closed["strays"] == self.strays()
        winners = [(each, *winner) for each in self.open_contests() for winner in self.winners(each)]
        for shown, (contest, name, margin, errors) in zip(closed["winners"], winners, strict=True):
            risk = self.risk(contest, margin, errors, len(self.sample(contest).drawn))
            assert (shown["name"], shown["margin"]) == (name, margin)
            assert shown["errors"] == {field: errors[size] for size, field in ERROR_NAMES.items()}
            assert shown["passes"] == (risk <= RISK_LIMIT)
            assert abs(shown["risk_percent"] / (100 * min(risk, 1)) - 1) < 1e-8
        self.closed_rounds.append(self.new_ballots)
        self.all_strays += self.strays()
        self.decide()
        assert closed["decision"] == self.decision

    def compare(self, ballot, known):
        """A ballot's `differs` and `look_alikes`, for someone who may see the `known` records."""
        if ballot not in self.paper:
            return [], []
        (box, position), paper = ballot, self.paper[ballot]
        differs = [each for each in CONTESTS if set(paper[each]) != set(self.records[ballot][each])]
        near = [at for at in range(1, BOXES[box] + 1) if differs and abs(at - position) in (1, 2)]
        return differs, [at for at in near if (box, at) in known and self.records[box, at] == paper]

    def check_comparisons(self):
        disclosed = set().union(*self.closed_rounds)
        readers = [(self.team.official, self.records)]
        readers += [(self.team.observers[0], disclosed), (self.team.boards[0], disclosed)]
        for number, ballots in enumerate(self.closed_rounds, 1):
            path = f"{self.path}/rounds/{number}/comparisons"
            for reader, known in readers:
                entries = reader.all_pages(path, "comparisons")
                odd = []
                for entry, ballot in zip(entries, ballots, strict=True):
                    assert (entry["box"], entry["position"]) == ballot
                    assert (entry["differs"], entry["look_alikes"]) == self.compare(ballot, known)
                    look_alikes[reader.name] += len(entry["look_alikes"])
                    if self.paper.get(ballot) != self.records[ballot]:
                        odd.append(entry)
                assert reader.all_pages(path, "comparisons", limit=7, only="discrepancies") == odd


look_alikes = Counter()  # how many each reader was shown

with running():
    team = Team()
    flaws = [(0, 0), (0.1, 0), (0, 0.03), (0.15, 0.02), (0.3, 0), (0, 0.5), (0, 1), (0, 1, 60)]
    flaws += [(0, 0, 250, 0.05), (0.1, 0.05, 250, 0.1)]
    kinds = [(layout, *flaw) for layout in LAYOUTS for flaw in flaws] * 2
    kinds += [({"Levy": ["west"]}, 0.05, 0.05, 250, 0.05)] * 30  # Levy is often confirmed first
    audits = [Audit(team, number, *kind) for number, kind in enumerate(kinds)]

while unfinished := [audit for audit in audits if audit.decision == "enlarge"]:
    with running():
        for audit in unfinished:
            audit.read_round()
    with running():
        for audit in unfinished:
            audit.close_round()
            audit.check_comparisons()

endings = Counter((audit.decision, audit.round > 1) for audit in audits)
assert len(endings) == 4, f"each ending should come both in the first round and later: {endings}"
reasons = Counter(reason for audit in audits for _, reason, _ in audit.ended.values())
assert len(reasons) == 3, f"contests should end in each way but by an order: {reasons}"
assert look_alikes["ann"] > look_alikes["board1"] > 0, f"some should be hidden: {look_alikes}"
warnings = Counter(audit.warning(contest) for audit in audits for contest in CONTESTS)
assert warnings["late_stray"], "some strays should come after a confirmation"
