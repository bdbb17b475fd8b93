// How an audit moves from its seed, through its rounds, to its end.
import server/store
import ./dealing { Dealer }
import ./drawing { Location, Sampler }
import ./outcomes { Ending, Verdict }
import ./risk { Draws }
import ./samples { Draw, Sizes }
import ./state { Pull, Round, State }
import ./weighing { weigh }

type Endings = store.Table<(Text, Int), Ending>
type Pulls = store.Table<(Text, Text, Int), Pull>

// Once the seed is known, ends each contest that's too close for any sample, and opens the first
// round for the rest.
pub fn begin(edit state: State, audit_id: Str, now: Moment) {
  if state.endings.has((audit_id, 0)) { panic("no contest ends before the seed is known") }
  decide(edit state, audit_id, 0, now)
}

// Closes an open round whose ballots have all been read, and opens the next if there's to be one.
pub fn close_round(edit state: State, audit_id: Str, round: Int, now: Moment) {
  if not state.rounds.update((audit_id, round), open => { open.closed_at = now }) {
    panic("there's no such round")
  }

  decide(edit state, audit_id, round, now)
}

// Ends the audit, and each contest that's still open.
pub fn order_full_count(edit state: State, audit_id: Str) {
  orders =
    state.verdicts(audit_id).map(ended => if ended is none { some(Verdict.ordered) } else { none })
  end_contests(edit state.endings, audit_id, state.rounds.count_under(audit_id), orders)
  state.set_phase(audit_id, :full_count)
}

// ## From a close to the next round

// Weighs all that was drawn up to `round`, and carries out the decision.
fn decide(edit state: State, audit_id: Str, round: Int, now: Moment) {
  claim state.has_carried_out(audit_id, round)
  claim state.outcomes.row((audit_id, round)) is some(stored) and every key: (Text, Int) {
    state.endings.row(key) == (old state).endings.row(key)
      or (key.0 == audit_id
        and (old state).endings.row(key) is none
        and state.endings.row(key) is some(ending)
        and ending.round == round
        and (old state).bears_out(audit_id, stored, key.1, ending.verdict))
  }

  if round != state.rounds.count_under(audit_id) { panic("only the last round is decided") }
  outcome = weigh(state.facts(audit_id))
  state.add_outcome(audit_id, round, outcome)
  end_contests(edit state.endings, audit_id, round, outcome.contests.map(found => found.verdict()))
  prove every at, found in outcome.contests {
    found.weighing is none or state.endings.row((audit_id, at))?.verdict == found.verdict()
  }

  match outcome.decision {
    :confirm => state.set_phase(audit_id, :confirmed)
    :full_count => state.set_phase(audit_id, :full_count)
    :enlarge(sizes) => {
      state.set_phase(audit_id, :reading)
      open_round(edit state, audit_id, sizes, now)
      prove state.is_open(audit_id, round + 1)
    }
  }
}

// Ends each contest that has a verdict in the list.
fn end_contests(edit endings: Endings, audit_id: Str, round: Int, verdicts: [Verdict?]) {
  claim has_ended(old endings, endings, audit_id, round, verdicts)

  for contest, reached in verdicts {
    if reached is some(verdict) {
      endings.insert((audit_id, contest), Ending { verdict, round })
    }
  }
}

// Adds the next round, with the draws that take each sample to its size in `sizes`.
fn open_round(edit state: State, audit_id: Str, sizes: Sizes, now: Moment) {
  claim has_opened(old state, state, audit_id, sizes)

  // If a sample's draws were its sampler's, as they are before round 1, then they still are.
  claim every sample in 0..sizes.by_sample.size {
    (drawn, size) = ((old state).sizes(audit_id).of(sample), sizes.of(sample))
    if size == drawn {
      keeps_sample(old state.pulls, state.pulls, audit_id, sample)
    } else {
      (old state).sampler(audit_id, sample) is some(stated)
        and has_grown(old state.pulls, state.pulls, audit_id, sample, stated, drawn, size)
    }
  }

  round = state.rounds.count_under(audit_id) + 1
  drawn = state.sizes_in(audit_id, round - 1)
  if not sizes.exceeds(drawn) { panic("a round adds draws, and takes none away") }
  samplers = List.filled_by(sizes.by_sample.size, sample => {
    if sizes.of(sample) == drawn.of(sample) { return none }
    some(state.sampler(audit_id, sample) else panic("no round opens until every piece is revealed"))
  })

  state.rounds.insert((audit_id, round), Round { sizes, opened_at: now })
  prove state.rounds.count_in(:under(audit_id)) == round
  grow_samples(
    edit state.pulls,
    audit_id,
    round,
    samplers,
    drawn,
    sizes,
    state.board_names(audit_id),
  )
}

// Takes each sample that has a sampler from its size in `drawn` to its size in `sizes`.
fn grow_samples(
  edit pulls: Pulls,
  audit_id: Str,
  round: Int,
  samplers: [Sampler?],
  drawn: Sizes,
  sizes: Sizes,
  boards: [Text],
) {
  claim only_gains_draws(old pulls, pulls, audit_id, round, drawn, sizes)
  claim have_grown(old pulls, pulls, audit_id, samplers, drawn, sizes)

  // There's one dealer for all the samples, so that a box still goes to one board.
  var dealer = Dealer(boards)
  for sample, growing in samplers {
    invariant only_gains_draws(old pulls, pulls, audit_id, round, drawn, sizes)

    sampler = growing else continue
    add_draws(edit pulls, audit_id, round, sample, sampler, drawn, sizes, edit dealer)
  }
}

// Adds a sample's draws after those in `drawn`, up to those in `sizes`, and shares their new
// ballots among the boards.
fn add_draws(
  edit pulls: Pulls,
  audit_id: Str,
  round: Int,
  sample: Int,
  sampler: Sampler,
  drawn: Sizes,
  sizes: Sizes,
  edit dealer: Dealer,
) {
  require drawn.of(sample) < sizes.of(sample)
  claim only_gains_draws(old pulls, pulls, audit_id, round, drawn, sizes)
  claim every other: Int {
    other == sample or keeps_sample(old pulls, pulls, audit_id, other)
  }

  claim if lists_draws(old pulls, audit_id, sample, sampler, drawn.of(sample)) {
    lists_draws(pulls, audit_id, sample, sampler, sizes.of(sample))
  }

  for done in drawn.of(sample)..sizes.of(sample) {
    invariant only_gains_draws(old pulls, pulls, audit_id, round, drawn, sizes)
    invariant every other: Int {
      other == sample or keeps_sample(old pulls, pulls, audit_id, other)
    }

    invariant if lists_draws(old pulls, audit_id, sample, sampler, drawn.of(sample)) {
      lists_draws(pulls, audit_id, sample, sampler, done)
    }

    draw = Draw { sample, number: done + 1 }
    Location { box, position } = sampler.draw(draw.number)

    // A ballot that's drawn again isn't read again, since its record may have been shown by now.
    if not pulls.update((audit_id, box, position), pull => pull.draws.push(draw)) {
      pull = Pull { round, draws: [draw], board: dealer.deal(box) }
      pulls.insert((audit_id, box, position), pull)
    }
  }
}

// ## What the claims mean

// Those contests had no ending and now have theirs, and no other row has changed.
spec fn has_ended(
  before: Endings,
  after: Endings,
  audit_id: Str,
  round: Int,
  verdicts: [Verdict?],
) -> Bool {
  every key: (Text, Int) {
    if key.0 == audit_id and verdicts.get(key.1) is some(some(verdict)) {
      before.row(key) is none and after.row(key) == Ending { verdict, round }
    } else {
      after.row(key) == before.row(key)
    }
  }
}

// There's one more round, which is larger than the last, and the pulls have only gained its draws.
spec fn has_opened(before: State, after: State, audit_id: Str, sizes: Sizes) -> Bool {
  round = before.rounds.count_under(audit_id) + 1
  drawn = before.sizes(audit_id)
  after.rounds.differs_only_at(before.rounds, (audit_id, round))
    and before.rounds.row((audit_id, round)) is none
    and after.rounds.row((audit_id, round)) is some(opened)
    and opened.sizes == sizes
    and opened.closed_at is none
    and after.rounds.count_in(:under(audit_id)) == round
    and sizes.exceeds(drawn)
    and only_gains_draws(before.pulls, after.pulls, audit_id, round, drawn, sizes)
}

// Each of a sample's draws 1 to `size` is listed once, on the ballot that it picks, and no other
// is.
spec fn lists_draws(
  pulls: Pulls,
  audit_id: Str,
  sample: Int,
  sampler: Sampler,
  size: Draws,
) -> Bool {
  every entry: (Text, Int, Int) {
    (box, position, number) = entry
    times_listed(pulls, audit_id, sample, entry)
      == if 1 <= number <= size and sampler.picks(number, box, position) { 1 } else { 0 }
  }
}

// Just the samples that have a sampler have changed.
spec fn have_grown(
  before: Pulls,
  after: Pulls,
  audit_id: Str,
  samplers: [Sampler?],
  drawn: Sizes,
  sizes: Sizes,
) -> Bool {
  every sample: Size {
    if samplers.get(sample) is some(some(sampler)) {
      has_grown(before, after, audit_id, sample, sampler, drawn.of(sample), sizes.of(sample))
    } else {
      keeps_sample(before, after, audit_id, sample)
    }
  }
}

// If the sample's draws were its sampler's, they still are at its new size.
spec fn has_grown(
  before: Pulls,
  after: Pulls,
  audit_id: Str,
  sample: Int,
  sampler: Sampler,
  drawn: Draws,
  size: Draws,
) -> Bool {
  not lists_draws(before, audit_id, sample, sampler, drawn)
    or lists_draws(after, audit_id, sample, sampler, size)
}

spec fn keeps_sample(before: Pulls, after: Pulls, audit_id: Str, sample: Int) -> Bool {
  every entry: (Text, Int, Int) {
    times_listed(after, audit_id, sample, entry) == times_listed(before, audit_id, sample, entry)
  }
}

// `entry` is a box, a position in it and a draw's number.
spec fn times_listed(pulls: Pulls, audit_id: Str, sample: Int, entry: (Text, Int, Int)) -> Int {
  (box, position, number) = entry
  pull = pulls.row((audit_id, box, position)) else return 0
  pull.draws.count(each => each.sample == sample and each.number == number)
}

// This is what `State.rules` needs to know of a new round's edits.
spec fn only_gains_draws(
  before: Pulls,
  after: Pulls,
  audit_id: Str,
  round: Int,
  drawn: Sizes,
  sizes: Sizes,
) -> Bool {
  every key: (Text, Text, Int) {
    match (before.row(key), after.row(key)) {
      (some(was), some(now)) => was.draws.is_prefix_of(now.draws)
        and (key.0 == audit_id or now.draws == was.draws)
        and every draw in now.draws[was.draws.size..] {
          sizes.includes(draw) and not drawn.includes(draw)
        }
        and (now.round, now.board, now.reading) == (was.round, was.board, was.reading)
      (none, some(now)) => key.0 == audit_id
        and not now.draws.is_empty()
        and every draw in now.draws { sizes.includes(draw) and not drawn.includes(draw) }
        and now.round == round
        and now.reading is none
      (was, none) => was is none
    }
  }
}
