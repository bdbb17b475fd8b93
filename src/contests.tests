fn contest_of(seats: Int, votes: [Votes]) -> Contest {
  Contest {
    name: "Council",
    seats,
    candidates: votes.map(count => Candidate { name: "A", votes: count }),
  }
}

test "each winner's margin is their lead over the strongest loser" {
  expect contest_of(2, [10, 70, 30, 45]).standings() == Standings {
    winners: [Winner { candidate: 1, margin: 40 }, Winner { candidate: 3, margin: 15 }],
    losers: [2, 0],
  }
}

test "a tie for the last seat has no margin" {
  expect contest_of(2, [30, 50, 30]).standings().winners.map(winner => winner.margin) == [20, 0]
}

test "a tie between two winners doesn't matter" {
  expect contest_of(2, [50, 50, 30]).standings().winners.map(winner => winner.margin) == [20, 20]
}

type Results = List<Votes> where 2 <= it.size <= max_candidates

test "everyone wins or loses, and no margin is more than a lead" (votes: Results, choice: u8) {
  seats = 1 + Int(choice) % (votes.size - 1)
  Standings { winners, losers } = contest_of(seats, votes).standings()
  expect winners.size == seats and winners.size + losers.size == votes.size
  for at in 0..votes.size {
    expect losers.has(at) != winners.any(winner => winner.candidate == at)
  }

  for winner in winners {
    expect losers.map(loser => votes[winner.candidate] - votes[loser]).min() == winner.margin
  }
}
