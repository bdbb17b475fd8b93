import server/scenarios
import ./scenes { drawn, locked, mayoral_race, with_server }

with scenarios

test "the boards' lists make up the whole sample" {
  with_server(() => {
    team = drawn()
    whole = team.pulls(team.observers[0], 1)
    expect whole.flat_map(pull => pull.draws).sorted() == List.filled_by(15, at => at + 1)
    for board in team.boards {
      own = team.pulls(board, 1)
      expect not own.is_empty() and own == whole.filter(pull => pull.board == board.name)
    }

    expect team.official.get("{team.path}/rounds/2/pulls").status() == 404
  })
}

test "two audits with the same seed and boxes pull the same ballots" {
  with_server(() => {
    lists = [drawn("ann"), drawn("bo")].map(team => {
      team.pulls(team.official, 1).map(pull => (pull.box, pull.position, pull.draws))
    })

    expect lists[0] == lists[1]
  })
}

test "an audit that needs more draws than it allows goes straight to a full count" {
  with_server(() => {
    team = locked("ann", mayoral_race.replace(`"contests"`, `"max_draws":14,"contests"`))
    team.reveal_all()
    expect team.phase() == "full_count"
    expect team.official.get("{team.path}/rounds/1/pulls").status() == 404
  })
}
