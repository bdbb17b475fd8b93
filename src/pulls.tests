import server/scenarios
import ./county
import ./elections { Election, for_ada, mayoral_race, spring }
import ./replies { refusal, repeats_in, risks }
import ./scenes { Team, drawn, locked, missing, seen, with_server }

with scenarios

test "the boards' lists make up the whole sample" {
  with_server(() => {
    team = drawn()
    whole = team.pulls(team.observers[0], 1)
    expect whole.flat_map(pull => pull.draws).sorted() == List.filled_by(15, at => at + 1)
    for board in team.boards {
      own = team.pulls(board, 1)
      expect not own.is_empty() and own == whole.filter(pull => pull.board == board.name)
    }

    expect team.official.get("{team.path}/rounds/2/pulls").status() == 404
  })
}

test "two audits with the same seed and boxes pull the same ballots" {
  with_server(() => {
    lists = [locked("ann"), locked("bo")].map(team => {
      team.reveal_all()
      team.pulls(team.official, 1).map(pull => (pull.box, pull.position, pull.draws))
    })

    expect lists[0] == lists[1]
  })
}

test "an audit that needs more draws than it allows goes straight to a full count" {
  with_server(() => {
    terms = mayoral_race.replace(`"contests"`, `"max_draws":14,"contests"`)
    team = locked("ann", Election { ..spring, terms })
    team.reveal_all()
    expect team.phase() == "full_count"
    expect team.official.get("{team.path}/rounds/1/pulls").status() == 404
  })
}

test "only the board that was given a ballot can read it" {
  with_server(() => {
    team = drawn()
    pull = team.pulls(team.boards[0], 1)[0]
    expect refusal(team.enter(team.boards[1], pull, missing)) == "403 other_board"
    expect refusal(team.enter(team.official, pull, missing)) == "403 wrong_role"
    expect refusal(team.enter(team.observers[0], pull, missing)) == "403 wrong_role"
    expect team.enter(team.boards[0], PullView { ..pull, position: 101 }, missing).status() == 404
    expect not team.pulls(team.boards[0], 1)[0].is_read
  })
}

test "a board can correct its reading, which nobody else sees" {
  with_server(() => {
    team = drawn()
    board = team.boards[0]
    pull = team.pulls(board, 1)[0]
    for reading in [missing, seen(for_ada)] {
      expect team.enter(board, pull, reading).status() == 204
      expect board.get("{team.path}/rounds/1/pulls").json_at("pulls.0.reading") == reading
    }

    for other in [team.official, team.observers[0]] {
      listed = team.pulls(other, 1)
      expect listed.count(shown => shown.is_read) == 1
        and listed.all(shown => shown.reading is none)
    }
  })
}

test "a reading that's unclear is refused" {
  with_server(() => {
    team = drawn()
    pull = team.pulls(team.boards[0], 1)[0]
    for unclear in [
      `{}`,
      `{"status":"found"}`,
      `{"status":"found","marks":null}`,
      `{"status":"missing","marks":{}}`,
      seen(`{"Mayor":["Cy"]}`),
    ] {
      expect team.enter(team.boards[0], pull, unclear).status() == 400
    }
  })
}

// Town 11 was missing in round 1, and round 2 is open.
fn in_second_round() -> Team {
  audit = county.drawn()
  expect repeats_in(audit.get("/rounds/1/repeats")).is_empty()
  expect audit.finish(1, but: [("town 11", missing)]).text_at("decision") == "enlarge"
  audit
}

fn check_second_repeats(audit: Team) {
  for person in [audit.official, audit.observers[0]] + audit.boards {
    expect repeats_in(person.get("{audit.path}/rounds/2/repeats"))
      == [`town 11 of 1 {"Mayor":[23]}`, `town 52 of 1 {"Mayor":[39,44]}`]
  }

  expect audit.get("/rounds/1/repeats").body == `{"repeats":[]}`
}

test "a round lists the earlier ballots that it drew again, whether it's open or closed" {
  with_server(() => {
    audit = in_second_round()
    check_second_repeats(audit)
    expect audit.get("/rounds/3/repeats").status() == 404
    expect audit.finish(2).text_at("decision") == "enlarge"
    check_second_repeats(audit)

    expect repeats_in(audit.get("/rounds/3/repeats")) == [
      `town 7 of 1 {"Mayor":[49]}`,
      `town 9 of 2 {"Mayor":[57]}`,
      `town 15 of 2 {"Mayor":[51,55]}`,
      `town 16 of 2 {"Mayor":[48]}`,
      `town 23 of 2 {"Mayor":[52]}`,
      `town 25 of 2 {"Mayor":[50]}`,
      `town 33 of 2 {"Mayor":[59]}`,
      `town 36 of 2 {"Mayor":[58]}`,
    ]

    expect audit.pulled(3) == "town 40, town 43, town 53"
    pulled = audit.pulls(audit.official, 3)
    expect pulled.flat_map(pull => pull.draws_by_contest.get("Mayor") else []).sorted()
      == [53, 54, 56]
  })
}

test "repeats come in pages, and are refused as pulls are" {
  with_server(() => {
    audit = in_second_round()
    first = audit.get("/rounds/2/repeats?limit=1")
    expect repeats_in(first) == [`town 11 of 1 {"Mayor":[23]}`]
    second = audit.get("/rounds/2/repeats?limit=1&from={first.text_at("next")}")
    expect repeats_in(second) == [`town 52 of 1 {"Mayor":[39,44]}`]
      and not second.contains(`"next"`)

    expect scenes.sign_up("eve").get("{audit.path}/rounds/2/repeats").status() == 404
    for rest in ["0/LIST", "-1/LIST", "3/LIST", "x/LIST", "2/LIST?limit=0", "2/LIST?limit=1001"] {
      reply = audit.get("/rounds/{rest.replace("LIST", "repeats")}")
      expect refusal(reply) == refusal(audit.get("/rounds/{rest.replace("LIST", "pulls")}"))
    }
  })
}

test "a board that was given none of them gets all the repeats, even after a full count" {
  with_server(() => {
    var audit = in_second_round()
    audit.boards.push(scenes.sign_up("helper"))
    expect audit.appoint("helper", "board").status() == 201
    check_second_repeats(audit)
    expect audit.official.post("{audit.path}/full-count", "").status() == 204
    check_second_repeats(audit)
  })
}

test "a round that has only a repeat closes with no readings" {
  with_server(() => {
    team = scenes.with_one_board(elections.unanimous(11))
    team.load_and_draw()
    expect team.first_positions() == [2, 4, 7, 9, 10]
    expect team.finish(1, but: [("east 7", seen(elections.blank))]).text_at("decision") == "enlarge"

    second = team.get("/rounds/2")
    expect ["sample_size", "ballots", "unread"].map(field => second.int_at(field)) == [6, 0, 0]
    expect repeats_in(team.get("/rounds/2/repeats")) == [`east 10 of 1 {"Mayor":[6]}`]
    closed = team.close(2)
    expect closed.text_at("decision") == "confirm" and risks(closed) == ["Ada 3.758"]
  })
}
