// How an audit moves from its seed, through its rounds, to its end.
import server/store
import ./outcomes { Ending, Verdict }
import ./risk { Draws }
import ./sampling { Location, Sampler }
import ./state { Pull, Round, State }
import ./weighing { weigh }

// Once the seed is known, ends each contest that's too close for any sample, and opens the first
// round for the rest.
pub fn begin(edit state: State, audit_id: Str, now: Moment) {
  if state.rounds.count_under(audit_id) != 0 { panic("no round opens before the seed is known") }
  decide(edit state, audit_id, 0, now)
}

// Closes an open round whose ballots have all been read, and opens the next if there's to be one.
pub fn close_round(edit state: State, audit_id: Str, round: Int, now: Moment) {
  if round != state.rounds.count_under(audit_id) { panic("only the last round can be open") }
  if not state.rounds.update((audit_id, round), open => { open.closed_at = now }) {
    panic("there's no such round")
  }

  decide(edit state, audit_id, round, now)
}

// Weighs all that was drawn up to `round`, and carries out the decision.
fn decide(edit state: State, audit_id: Str, round: Int, now: Moment) {
  audit = state.audits.get(audit_id) else panic("there's no such audit")
  sample = state.sample(audit_id)
  if sample.sum(ballot => ballot.draws) != state.sample_size(audit_id) {
    panic("the pull list has each draw once")
  }

  ballot_count = sampling.ballot_count(state.box_list(audit_id).boxes)
  outcome = weigh(audit.terms, ballot_count, state.verdicts(audit_id), sample)
  state.add_outcome(audit_id, round, outcome)
  end_contests(edit state.endings, audit_id, round, outcome.contests.map(found => found.verdict()))
  match outcome.decision {
    :confirm => state.set_phase(audit_id, :confirmed)
    :full_count => state.set_phase(audit_id, :full_count)
    :enlarge(sample_size) => {
      state.set_phase(audit_id, :reading)
      open_round(edit state, audit_id, sample_size, now)
    }
  }
}

// Ends the audit, and each contest that's still open.
pub fn order_full_count(edit state: State, audit_id: Str) {
  orders =
    state.verdicts(audit_id).map(ended => if ended is none { some(Verdict.ordered) } else { none })
  end_contests(edit state.endings, audit_id, state.rounds.count_under(audit_id), orders)
  state.set_phase(audit_id, :full_count)
}

type Endings = store.Table<(Text, Int), Ending>

// Ends each contest that has a verdict in the list.
fn end_contests(edit endings: Endings, audit_id: Str, round: Int, verdicts: [Verdict?]) {
  for contest, reached in verdicts {
    if reached is some(verdict) {
      endings.insert((audit_id, contest), Ending { verdict, round })
    }
  }
}

fn open_round(edit state: State, audit_id: Str, sample_size: Draws, now: Moment) {
  claim state.sample_size(audit_id) == sample_size

  // If the pull list was the sampler's, as an empty one is before round 1, then it still is.
  claim state.sampler(audit_id) is some(stated)
    and if lists_draws(old state.pulls, audit_id, stated, (old state).sample_size(audit_id)) {
      lists_draws(state.pulls, audit_id, stated, sample_size)
    }

  round = state.rounds.count_under(audit_id) + 1
  drawn = state.rounds.get((audit_id, round - 1))?.sample_size else 0
  seed = state.seed(audit_id) else panic("no round opens until every piece is revealed")
  sampler = Sampler(seed, state.box_list(audit_id).boxes)
  boards = state.board_names(audit_id)
  add_draws(edit state.pulls, audit_id, round, sampler, drawn, sample_size, boards)
  state.rounds.insert((audit_id, round), Round { sample_size, opened_at: now })
}

type Pulls = store.Table<(Text, Text, Int), Pull>

// Adds the draws after `drawn`, up to `sample_size`, and shares their new ballots among the boards.
fn add_draws(
  edit pulls: Pulls,
  audit_id: Str,
  round: Int,
  sampler: Sampler,
  drawn: Draws,
  sample_size: Draws,
  boards: [Text],
) {
  require drawn < sample_size
  claim only_gains_draws(old pulls, pulls, audit_id, round, drawn, sample_size)
  claim if lists_draws(old pulls, audit_id, sampler, drawn) {
    lists_draws(pulls, audit_id, sampler, sample_size)
  }

  var dealer = Dealer(boards)
  for done in drawn..sample_size {
    invariant only_gains_draws(old pulls, pulls, audit_id, round, drawn, done)
    invariant if lists_draws(old pulls, audit_id, sampler, drawn) {
      lists_draws(pulls, audit_id, sampler, done)
    }

    draw = done + 1
    Location { box, position } = sampler.draw(draw)

    // A ballot that's drawn again isn't read again, since its record may have been shown by now.
    if not pulls.update((audit_id, box, position), pull => pull.draws.push(draw)) {
      pull = Pull { round, draws: [draw], board: dealer.deal(box) }
      pulls.insert((audit_id, box, position), pull)
    }
  }
}

// Each of the draws 1 to `size` is listed once, on the ballot that it picks, and no other is.
spec fn lists_draws(pulls: Pulls, audit_id: Str, sampler: Sampler, size: Draws) -> Bool {
  every entry: (Text, Int, Int) {
    (box, position, draw) = entry
    listed = if pulls.row((audit_id, box, position)) is some(pull) {
      pull.draws.count(each => each == draw)
    } else {
      0
    }

    listed == if 1 <= draw <= size and sampler.picks(draw, box, position) { 1 } else { 0 }
  }
}

// This is what `State.rules` needs to know of a new round's edits.
spec fn only_gains_draws(
  before: Pulls,
  after: Pulls,
  audit_id: Str,
  round: Int,
  drawn: Draws,
  size: Draws,
) -> Bool {
  every key: (Text, Text, Int) {
    match (before.row(key), after.row(key)) {
      (some(was), some(now)) => was.draws.is_prefix_of(now.draws)
        and (key.0 == audit_id or now.draws == was.draws)
        and every draw in now.draws[was.draws.size..] { drawn < draw <= size }
        and (now.round, now.board, now.reading) == (was.round, was.board, was.reading)
      (none, some(now)) => key.0 == audit_id
        and not now.draws.is_empty()
        and every draw in now.draws { drawn < draw <= size }
        and now.round == round
        and now.reading is none
      (was, none) => was is none
    }
  }
}

// Gives a dismissed board's unread ballots to the boards that are left. Its readings stand, so that
// dismissing a board isn't a way to get rid of what it found.
pub fn hand_over(edit state: State, audit_id: Str, dismissed: Str) {
  var dealer = Dealer(state.board_names(audit_id))
  for key in state.pulls.keys_in(:under(audit_id)) {
    _ = state.pulls.update(key, pull => {
      if pull.board == dismissed and pull.reading is none { pull.board = dealer.deal(key.1) }
    })
  }
}

// Shares ballots among boards. A box goes to one board, so that two never need it at once.
type Dealer { loads: List<Load>, owners: Map<Text, Int> = Map() }
data Load { board: Text, ballots: Int = 0 }

fn Dealer.new(boards: [Text]) -> Dealer { Dealer { loads: boards.map(board => Load { board }) } }

// Returns the board that's to pull one more ballot from a box.
fn Dealer.deal(edit self, box: Str) -> Text {
  least_busy = @loads.find_min_by(load => load.ballots) else panic("a locked audit has a board")
  owner = @owners.get(box) else least_busy
  @owners[box] = owner
  @loads[owner].ballots += 1
  @loads[owner].board
}
