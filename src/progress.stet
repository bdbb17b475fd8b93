// How an audit moves from its seed, through its rounds, to its end.
import ./risk { Decision, Draws }
import ./sampling { Location, Sampler }
import ./scans
import ./state { Pull, Round, State, Terms }
import ./weighing { Comparison, weigh }

// Opens the first round once the seed is known, unless a contest is too close for any sample.
pub fn begin(edit state: State, audit_id: Str, terms: Terms, now: Moment) {
  outcome = weigh(terms, sampling.ballot_count(state.box_list(audit_id)), [])
  carry_out(edit state, audit_id, outcome.decision, now)
}

// Closes an open round whose ballots have all been read, and opens the next if there's to be one.
pub fn close_round(edit state: State, audit_id: Str, round: Int, terms: Terms, now: Moment) {
  if not state.rounds.update((audit_id, round), open => { open.closed_at = now }) {
    panic("there's no such round")
  }

  sample = state.pulls.all()
    .under(audit_id)
    .to_list()
    .map((((_, box, position), pull)) => Comparison {
      draws: pull.draws.size,
      record: scans.disclose(state, audit_id, box, position) else panic("every round is closed"),
      reading: pull.reading else panic("every ballot has been read"),
    })

  outcome = weigh(terms, sampling.ballot_count(state.box_list(audit_id)), sample)
  state.outcomes.insert((audit_id, round), outcome)
  carry_out(edit state, audit_id, outcome.decision, now)
}

fn carry_out(edit state: State, audit_id: Str, decision: Decision, now: Moment) {
  match decision {
    :confirm => state.set_phase(audit_id, :confirmed)
    :full_count => state.set_phase(audit_id, :full_count)
    :enlarge(sample_size) => {
      state.set_phase(audit_id, :reading)
      open_round(edit state, audit_id, sample_size, now)
    }
  }
}

fn open_round(edit state: State, audit_id: Str, sample_size: Draws, now: Moment) {
  round = state.rounds.count_under(audit_id) + 1
  drawn = state.rounds.get((audit_id, round - 1))?.sample_size else 0
  seed = state.seed(audit_id) else panic("no round opens until every piece is revealed")
  sampler = Sampler(seed, state.box_list(audit_id))
  var dealer = Dealer(state.board_names(audit_id))
  for draw in drawn + 1..=sample_size {
    Location { box, position } = sampler.draw(draw)

    // A ballot that's drawn again isn't read again, since its record may have been shown by now.
    if not state.pulls.update((audit_id, box, position), pull => pull.draws.push(draw)) {
      pull = Pull { round, draws: [draw], board: dealer.deal(box) }
      state.pulls.insert((audit_id, box, position), pull)
    }
  }

  state.rounds.insert((audit_id, round), Round { sample_size, opened_at: now })
}

// Gives a dismissed board's unread ballots to the boards that are left. Its readings stand, so that
// dismissing a board isn't a way to get rid of what it found.
pub fn hand_over(edit state: State, audit_id: Str, dismissed: Str) {
  var dealer = Dealer(state.board_names(audit_id))
  for key in state.pulls.keys_in(:under(audit_id)) {
    _ = state.pulls.update(key, pull => {
      if pull.board == dismissed and pull.reading is none { pull.board = dealer.deal(key.1) }
    })
  }
}

// Shares ballots among boards. A box goes to one board, so that two never need it at once.
type Dealer { loads: List<Load>, owners: Map<Text, Int> = Map() }
data Load { board: Text, ballots: Int = 0 }

fn Dealer.new(boards: [Text]) -> Dealer { Dealer { loads: boards.map(board => Load { board }) } }

// Returns the board that's to pull one more ballot from a box.
fn Dealer.deal(edit self, box: Str) -> Text {
  least_busy = @loads.find_min_by(load => load.ballots) else panic("a locked audit has a board")
  owner = @owners.get(box) else least_busy
  @owners[box] = owner
  @loads[owner].ballots += 1
  @loads[owner].board
}
