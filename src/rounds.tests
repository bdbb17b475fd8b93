import tasks
import server/scenarios
import ./elections { Election, box_of, for_ben, scanned_at }
import ./replies { refusal, risks }
import ./scenes { drawn, missing, seen, with_server }

with scenarios

test "a round with no errors confirms the election" {
  with_server(() => {
    team = drawn()
    team.read_as_recorded(1)
    closed = team.close(1)
    expect closed.text_at("decision") == "confirm" and team.phase() == "confirmed"
    expect closed.int_at("winners.0.margin") == 80
    expect closed.json_at("winners.0.risk_percent").starts_with("4.04")
    expect team.boards[0].get("{team.path}/rounds/1").body == closed.body
    expect refusal(team.close(1)) == "409 wrong_phase"
  })
}

test "only the official closes a round, and not before every ballot is read" {
  with_server(() => {
    team = drawn()
    for pull in team.pulls(team.boards[0], 1) {
      _ = team.enter(team.boards[0], pull, team.as_recorded(pull))
    }

    expect refusal(team.close(1)) == "409 unread_ballots"
    expect team.close(2).status() == 404
    team.read_as_recorded(1)
    expect refusal(team.boards[0].post("{team.path}/rounds/1/close", "")) == "403 wrong_role"
  })
}

test "a missing ballot enlarges the sample, and can't be found afterward" {
  with_server(() => {
    team = drawn()
    team.lose_first_draw()
    first = team.close(1)
    expect first.text_at("decision") == "enlarge" and first.int_at("winners.0.errors.two_over") == 1
    expect refusal(team.close(1)) == "409 round_closed"
    for board in team.boards {
      for pull in team.pulls(board, 1) {
        expect refusal(team.enter(board, pull, team.as_recorded(pull))) == "409 round_closed"
      }
    }

    team.read_as_recorded(2)
    second = team.close(2)
    expect second.int_at("sample_size") == 30 and second.int_at("winners.0.errors.two_over") == 1
    expect team.phase() == "confirmed"
    expect team.official.get("{team.path}/rounds/1").body == first.body
  })
}

test "paper that shows another winner leads to a full count" {
  with_server(() => {
    team = drawn()
    var round = 0
    while team.phase() == "reading" {
      round += 1
      listed = team.pulls(team.official, round).map(pull => (pull.box, pull.position, pull.draws))
      team.read_round(round, _ => seen(for_ben))
      expect team.close(round).json_at("winners.0.passes") == "false"

      // Later rounds draw some of these ballots again, which mustn't change this list.
      expect team.pulls(team.official, round).map(pull => (pull.box, pull.position, pull.draws))
        == listed
    }

    expect team.phase() == "full_count"
  })
}

test "a correction that races with two closes is counted or refused" {
  with_server(() => {
    team = drawn()
    team.read_as_recorded(1)
    pull = team.pulls(team.boards[0], 1)[0]
    statuses = simulate(only: [], () => tasks.map_index(3, at => {
      reply = if at == 1 { team.enter(team.boards[0], pull, missing) } else { team.close(1) }
      reply.status()
    }))

    expect [statuses[0], statuses[2]].sorted() == [200, 409]
    counted = team.official.get("{team.path}/rounds/1").int_at("winners.0.errors.two_over")
    expect [(204, pull.draws.size), (409, 0)].has((statuses[1], counted))
  })
}

test "a round's records are shown once it closes, and no others" {
  with_server(() => {
    team = drawn()
    board = team.boards[0]
    team.lose_first_draw()
    expect refusal(board.get("{team.path}/rounds/1/comparisons")) == "409 round_not_closed"
    _ = team.close(1)

    (shown, pulled) = (board.get("{team.path}/rounds/1/comparisons"), team.pulls(team.official, 1))
    expect shown.int_at("comparisons.size") == pulled.size
    for at, pull in pulled {
      expect shown.json_at("comparisons.{at}.record") == scanned_at(pull.position)
      expect shown.json_at("comparisons.{at}.reading")
        == if pull.draws.has(1) { missing } else { seen(scanned_at(pull.position)) }
    }

    expect board.get(team.path).int_at("rounds") == 2
    expect refusal(board.get("{team.path}/rounds/2/comparisons")) == "409 round_not_closed"
  })
}

const council = Election {
  terms: `{"name":"Council","contests":[{"name":"Council","seats":2,"candidates":[{"name":"Ada","votes":200},{"name":"Ben","votes":150},{"name":"Cy","votes":50}]}]}`,
  boxes: [
    box_of("east", 200, position => {
      if position <= 150 { `{"Council":["Ada","Ben"]}` } else { `{"Council":["Ada","Cy"]}` }
    }),
  ],
}

test "an overvote on the paper counts against both winners, and each has their own risk" {
  with_server(() => {
    team = scenes.with_one_board(council)
    team.load_and_draw()
    expect team.first_positions() == [25, 38, 57, 64, 71, 91, 127, 128, 151, 172, 194]

    first = team.finish(1, but: [("east 25", seen(`{"Council":["Ada","Ben","Cy"]}`))])
    expect risks(first) == ["Ada 1.400", "Ben 9.336"]
    for at, (margin, passes) in [(150, "true"), (100, "false")] {
      expect first.int_at("winners.{at}.margin") == margin
      expect first.json_at("winners.{at}.passes") == passes
      expect first.json_at("winners.{at}.errors")
        == `{"two_over":0,"one_over":1,"one_under":0,"two_under":0}`
    }

    expect team.pulled(2) == "east 142, east 182, east 196"
    expect team.finish(2).text_at("decision") == "confirm"
  })
}
