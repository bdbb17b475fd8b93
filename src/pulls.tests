import server/scenarios
import ./scenes { drawn, for_ada, locked, mayoral_race, missing, refusal, seen, with_server }

with scenarios

test "the boards' lists make up the whole sample" {
  with_server(() => {
    team = drawn()
    whole = team.pulls(team.observers[0], 1)
    expect whole.flat_map(pull => pull.draws).sorted() == List.filled_by(15, at => at + 1)
    for board in team.boards {
      own = team.pulls(board, 1)
      expect not own.is_empty() and own == whole.filter(pull => pull.board == board.name)
    }

    expect team.official.get("{team.path}/rounds/2/pulls").status() == 404
  })
}

test "two audits with the same seed and boxes pull the same ballots" {
  with_server(() => {
    lists = [locked("ann"), locked("bo")].map(team => {
      team.reveal_all()
      team.pulls(team.official, 1).map(pull => (pull.box, pull.position, pull.draws))
    })

    expect lists[0] == lists[1]
  })
}

test "an audit that needs more draws than it allows goes straight to a full count" {
  with_server(() => {
    team = locked("ann", mayoral_race.replace(`"contests"`, `"max_draws":14,"contests"`))
    team.reveal_all()
    expect team.phase() == "full_count"
    expect team.official.get("{team.path}/rounds/1/pulls").status() == 404
  })
}

test "only the board that was given a ballot can read it" {
  with_server(() => {
    team = drawn()
    pull = team.pulls(team.boards[0], 1)[0]
    expect refusal(team.enter(team.boards[1], pull, missing)) == "403 other_board"
    expect refusal(team.enter(team.official, pull, missing)) == "403 wrong_role"
    expect refusal(team.enter(team.observers[0], pull, missing)) == "403 wrong_role"
    expect team.enter(team.boards[0], PullView { ..pull, position: 101 }, missing).status() == 404
    expect not team.pulls(team.boards[0], 1)[0].is_read
  })
}

test "a board can correct its reading, which nobody else sees" {
  with_server(() => {
    team = drawn()
    board = team.boards[0]
    pull = team.pulls(board, 1)[0]
    for reading in [missing, seen(for_ada)] {
      expect team.enter(board, pull, reading).status() == 204
      expect board.get("{team.path}/rounds/1/pulls").json_at("pulls.0.reading") == reading
    }

    for other in [team.official, team.observers[0]] {
      listed = team.pulls(other, 1)
      expect listed.count(shown => shown.is_read) == 1
        and listed.all(shown => shown.reading is none)
    }
  })
}

test "a reading that's unclear is refused" {
  with_server(() => {
    team = drawn()
    pull = team.pulls(team.boards[0], 1)[0]
    for unclear in [
      `{}`,
      `{"status":"found"}`,
      `{"status":"found","marks":null}`,
      `{"status":"missing","marks":{}}`,
      seen(`{"Mayor":["Cy"]}`),
    ] {
      expect team.enter(team.boards[0], pull, unclear).status() == 400
    }
  })
}
