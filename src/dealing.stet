// Which board pulls which ballots.
import ./state { State }

// Shares ballots among boards. A box goes to one board, so that two never need it at once.
pub type Dealer { loads: List<Load>, owners: Map<Text, Int> = Map() }
data Load { board: Text, ballots: Int = 0 }

pub fn Dealer.new(boards: [Text]) -> Dealer {
  Dealer { loads: boards.map(board => Load { board }) }
}

// Returns the board that's to pull one more ballot from a box.
pub fn Dealer.deal(edit self, box: Str) -> Text {
  least_busy = @loads.find_min_by(load => load.ballots) else panic("a locked audit has a board")
  owner = @owners.get(box) else least_busy
  @owners[box] = owner
  @loads[owner].ballots += 1
  @loads[owner].board
}

// Gives a dismissed board's unread ballots to the boards that are left. Its readings stand, so that
// dismissing a board isn't a way to get rid of what it found.
pub fn hand_over(edit state: State, audit_id: Str, dismissed: Str) {
  var dealer = Dealer(state.board_names(audit_id))
  for key in state.pulls.keys_in(:under(audit_id)) {
    _ = state.pulls.update(key, pull => {
      if pull.board == dismissed and pull.reading is none { pull.board = dealer.deal(key.1) }
    })
  }
}
