const blank: Choices = 0
const ada: Choices = 1
const ben: Choices = 2
const cy: Choices = 4

test "errors between two candidates" {
  race = Race { winner: 0, losers: [1], seats: 1 }
  expect race.overstatement(ada, ada) == 0
  expect race.overstatement(ada, blank) == 1
  expect race.overstatement(blank, ben) == 1
  expect race.overstatement(ada, ben) == 2
  expect race.overstatement(blank, ada) == -1
  expect race.overstatement(ben, ada) == -2
}

test "an overvote counts for nobody, whoever saw it" {
  race = Race { winner: 0, losers: [1, 2], seats: 1 }
  expect race.overstatement(ada, ada | ben) == 1
  expect race.overstatement(ada | ben, blank) == 0
  expect race.overstatement(blank, ben | cy) == 0
}

test "an error only favors a winner if it does so against every loser" {
  race = Race { winner: 0, losers: [1, 2], seats: 1 }
  expect race.overstatement(ben, blank) == 0
  expect race.overstatement(ben, ada) == -1
  expect race.overstatement(ben, cy) == 1
}

test "each of two winners has errors of their own" {
  expect Race { winner: 0, losers: [2], seats: 2 }.overstatement(ada | ben, ada | cy) == 1
  expect Race { winner: 1, losers: [2], seats: 2 }.overstatement(ada | ben, ada | cy) == 2
}

test "a missing ballot is the worst case, whatever the scanner recorded" {
  expect Race { winner: 0, losers: [1], seats: 1 }.overstatement(each(ada, ben, blank), none) == 2
}
