// Rows as earlier builds saved them, and how each is read now. box_lists.stet and outcomes.stet
// upgrade their own.
part of state

// These two are from when an audit had one sample.
data RoundV1 { sample_size: Draws, opened_at: Moment, closed_at: Moment? = none }
data PullV1 { round: Int, draws: List<Int>, board: Text, reading: Reading? = none }
pub RoundV1 is store.Row
pub PullV1 is store.Row

pub Round is store.Row {
  version = 2

  fn upgrade(take old: RoundV1) -> Round {
    sizes = Sizes { by_sample: [old.sample_size] }
    Round { sizes, opened_at: old.opened_at, closed_at: old.closed_at }
  }
}

pub Pull is store.Row {
  version = 2

  fn upgrade(take old: PullV1) -> Pull {
    draws = old.draws.map(number => Draw { sample: 0, number })
    Pull { round: old.round, draws, board: old.board, reading: old.reading }
  }
}
