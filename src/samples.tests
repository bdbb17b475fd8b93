// A local contest is sampled from its own boxes.
import server/scenarios { kill, start }
import ./box_lists { BallotBox, LocalContest }
import ./county
import ./elections { Election, ada_against_ben, blank, box_of, for_ada }
import ./replies { risks, two_overs }
import ./scenes { Team, missing, seen, with_server }

with scenarios

test "contests share a sample just when they have the same boxes" {
  boxes = ["a", "b", "c"].map(name => BallotBox { name, ballots: 1 })
  local_contests: List<LocalContest> = [
    LocalContest { contest: 4, boxes: [0, 2] },
    LocalContest { contest: 0, boxes: [2, 0] },
    LocalContest { contest: 1, boxes: [1, 2, 0] },
    LocalContest { contest: 3, boxes: [0] },
  ]

  expect by_contest(BoxList { boxes, local_contests }, 6) == [0, 1, 1, 3, 0, 1]
}

test "each sample is drawn from its own boxes, and has its own limit" {
  with_server(() => {
    audit = county.drawn(county.election(max_draws: each(10_000, 11)))
    expect audit.statuses() == ["open at 5 of 200", "open at 11 of 60"]
    expect audit.pulled(1)
      == "east 25, east 57, east 71, east 127, town 4, town 7, town 11, town 28, town 34, town 45, town 52, town 57, town 58"
    expect audit.draws_of(1, "town 11") == `[1,2,9] {"Governor":[2],"Mayor":[1,2,9]}`
    expect audit.draws_of(1, "east 25") == `[4] {"Governor":[4]}`

    closed = audit.finish(1)
    expect (closed.int_at("sample_size"), closed.int_at("ballots")) == (16, 13)
    expect closed.text_at("decision") == "confirm" and risks(closed) == ["Ada 3.758", "Eve 4.843"]
    expect closed.json_at("strays") == `{}`
  })
}

// Only Mayor's sample drew town 57.
fn with_town_57_missing() -> Team {
  audit = county.drawn()
  first = audit.finish(1, but: [("town 57", missing)])
  expect first.text_at("decision") == "enlarge" and two_overs(first) == ["Ada 0", "Eve 1"]
  expect audit.statuses() == ["confirmed at 5 of 200", "open at 23 of 60"]
  audit
}

test "a ballot counts only in the samples that drew it" {
  with_server(() => {
    audit = with_town_57_missing()
    expect audit.get("/rounds/2").int_at("sample_size") == 28
    expect audit.pulled(2)
      == "town 2, town 15, town 16, town 22, town 33, town 36, town 38, town 42, town 47, town 50, town 59"

    kill()
    start([])
    second = audit.finish(2, but: [("town 2", seen(`{"Governor":["Ben"],"Mayor":["Eve"]}`))])
    expect second.text_at("decision") == "confirm" and risks(second) == ["Eve 4.740"]
    expect audit.statuses() == ["confirmed at 5 of 200", "confirmed at 23 of 60"]
  })
}

test "an order for a full count leaves a confirmed contest alone" {
  with_server(() => {
    audit = with_town_57_missing()
    expect audit.official.post("{audit.path}/full-count", "").status() == 204
    expect audit.statuses() == ["confirmed at 5 of 200", "full_count (ordered) at 23 of 60"]
    expect audit.phase() == "full_count"
  })
}

test "a ballot counts once for each draw in each sample" {
  with_server(() => {
    audit = county.drawn()
    first_list = audit.draws_of(1, "town 11")
    expect two_overs(audit.finish(1, but: [("town 11", missing)])) == ["Ada 1", "Eve 3"]
    expect audit.statuses() == ["open at 10 of 200", "open at 47 of 60"]

    second = audit.finish(2)
    expect (second.int_at("sample_size"), second.int_at("ballots")) == (57, 28)
    expect two_overs(second) == ["Ada 1", "Eve 4"]
    expect audit.statuses() == ["confirmed at 10 of 200", "open at 59 of 60"]
    expect audit.pulled(3) == "town 40, town 43, town 53"

    third = audit.finish(3)
    expect third.int_at("sample_size") == 69 and third.text_at("decision") == "confirm"
    expect risks(third) == ["Eve 4.443"] and audit.draws_of(1, "town 11") == first_list
  })
}

test "a box goes to one board, whichever samples drew from it" {
  with_server(() => {
    audit = county.appointed()
    for name in ["board2", "board3"] {
      _ = scenes.sign_up(name)
      expect audit.appoint(name, "board").status() == 201
    }

    audit.load_all()
    audit.seal_and_lock()
    audit.reveal_all()
    expect Set.of(audit.pulls(audit.official, 1).map(pull => (pull.box, pull.board))).size == 2
  })
}

test "a box that's in no contest is never drawn" {
  with_server(() => {
    audit = scenes.with_one_board(Election {
      terms: ada_against_ben(60, 0),
      boxes: [box_of("east", 140, _ => blank), box_of("town", 60, _ => for_ada)],
      local_contests: county.mayor_in_town,
    })

    audit.load_and_draw()
    expect audit.get("/boxes").int_at("ballots") == 200 and audit.statuses() == ["open at 5 of 60"]
    expect audit.pulled(1) == "town 7, town 11, town 45, town 57"
    expect audit.pulls(audit.official, 1).map(pull => "{pull.draws}")
      == ["[5]", "[1, 2]", "[4]", "[3]"]
    expect audit.finish(1).text_at("decision") == "confirm"
  })
}
