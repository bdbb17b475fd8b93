// How an audit moves from its seed, through its rounds, to its end.
import ./risk { BallotCount, Decision, Draws, Errors, Finding, Test }
import ./sampling { Location, Sampler }
import ./state { Pull, Round, State, Terms }

// Opens the first round once the seed is known, unless a contest is too close for any sample.
pub fn begin(edit state: State, audit_id: Str, terms: Terms, now: Moment) {
  ballot_count = sampling.ballot_count(state.box_list(audit_id))
  findings = find_errors(terms, ballot_count)
  decision = Test(terms.risk_limit, terms.draw_limit, ballot_count).decide(findings, 0)
  carry_out(edit state, audit_id, decision, now)
}

// Returns a finding for every reported winner of every contest.
fn find_errors(terms: Terms, ballot_count: BallotCount) -> List<Finding> {
  var findings = List<Finding>()
  for contest in terms.contests {
    for winner in contest.standings().winners {
      findings.push(Finding {
        contest: contest.name,
        winner: contest.candidates[winner.candidate].name,
        margin: winner.margin,
        gain: risk.gain_for(winner.margin, ballot_count),
        errors: Errors {},
      })
    }
  }

  findings
}

fn carry_out(edit state: State, audit_id: Str, decision: Decision, now: Moment) {
  match decision {
    :confirm => state.set_phase(audit_id, :confirmed)
    :full_count => state.set_phase(audit_id, :full_count)
    :enlarge(sample_size) => {
      state.set_phase(audit_id, :reading)
      open_round(edit state, audit_id, sample_size, now)
    }
  }
}

fn open_round(edit state: State, audit_id: Str, sample_size: Draws, now: Moment) {
  round = state.rounds.count_under(audit_id) + 1
  drawn = state.rounds.get((audit_id, round - 1))?.sample_size else 0
  seed = state.seed(audit_id) else panic("no round opens until every piece is revealed")
  sampler = Sampler(seed, state.box_list(audit_id))
  var dealer = Dealer(state.board_names(audit_id))
  for draw in drawn + 1..=sample_size {
    Location { box, position } = sampler.draw(draw)

    // A ballot that's drawn again isn't read again, since its record may have been shown by now.
    if not state.pulls.update((audit_id, box, position), pull => pull.draws.push(draw)) {
      pull = Pull { round, draws: [draw], board: dealer.deal(box) }
      state.pulls.insert((audit_id, box, position), pull)
    }
  }

  state.rounds.insert((audit_id, round), Round { sample_size, opened_at: now })
}

// Shares ballots among boards. A box goes to one board, so that two never need it at once.
type Dealer { loads: List<Load>, owners: Map<Text, Int> = Map() }
data Load { board: Text, ballots: Int = 0 }

fn Dealer.new(boards: [Text]) -> Dealer { Dealer { loads: boards.map(board => Load { board }) } }

// Returns the board that's to pull one more ballot from a box.
fn Dealer.deal(edit self, box: Str) -> Text {
  least_busy = @loads.find_min_by(load => load.ballots) else panic("a locked audit has a board")
  owner = @owners.get(box) else least_busy
  @owners[box] = owner
  @loads[owner].ballots += 1
  @loads[owner].board
}
