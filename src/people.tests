import json { Json }
import tasks
import server/scenarios { start, wait }
import ./county
import ./elections { Election, box_of, for_ada }
import ./replies { refusal, two_overs }
import ./scenes { Team, appointed, drawn, sign_up, with_server }

with scenarios

test "only the official appoints, and nobody has two roles" {
  with_server(() => {
    team = appointed()
    _ = sign_up("eve")
    by_board = team.boards[0].post("{team.path}/people", `{"name":"eve","role":"board"}`)
    expect refusal(by_board) == "403 wrong_role"
    expect refusal(team.appoint("eve", "official")) == "409 one_official"
    expect refusal(team.appoint("ANN", "board")) == "409 already_appointed"
    expect refusal(team.appoint("ann_observer1", "board")) == "409 already_appointed"
    expect team.appoint("nobody", "board").status() == 400
    expect team.boards[0].get("{team.path}/people").int_at("people.size") == 5
  })
}

test "someone who is dismissed loses sight of the audit" {
  with_server(() => {
    team = appointed()
    expect team.official.delete("{team.path}/people/ann_board1").status() == 204
    expect team.boards[0].get(team.path).status() == 404
    expect team.official.delete("{team.path}/people/ann_board1").status() == 404
    expect refusal(team.official.delete("{team.path}/people/ann")) == "409 one_official"
  })
}

test "a dismissed board's readings stand, and the rest of its list goes to the others" {
  with_server(() => {
    team = drawn()
    (leaving, staying) = (team.boards[0], team.boards[1])
    given = team.pulls(leaving, 1)
    expect team.enter(leaving, given[0], scenes.missing).status() == 204
    expect team.dismiss(leaving.name).status() == 204

    expect team.enter(leaving, given[1], scenes.missing).status() == 404
    expect refusal(team.enter(staying, given[0], team.as_recorded(given[0]))) == "403 other_board"
    for pull in team.pulls(staying, 1) { _ = team.enter(staying, pull, team.as_recorded(pull)) }
    expect team.close(1).int_at("winners.0.errors.two_over") == given[0].draws.size
  })
}

test "a dismissed board's missing ballot still counts, and is shown under its name" {
  with_server(() => {
    boxes = [box_of("east", 140, _ => for_ada), box_of("town", 60, _ => for_ada)]
    var team = scenes.with_one_board(Election { ..elections.unanimous(), boxes })
    (first, second) = (copy team.boards[0], sign_up("board2"))
    expect team.appoint("board2", "board").status() == 201
    team.load_and_draw()
    expect team.given_to(first, 1) == "east 25, east 57, east 71, east 127"
    expect team.given_to(second, 1) == "town 11"

    lost = team.pulls(first, 1)[0]
    expect team.enter(first, lost, scenes.missing).status() == 204
    expect team.dismiss("board1").status() == 204 and first.get(team.path).status() == 404
    expect team.given_to(second, 1) == "east 57, east 71, east 127, town 11"
    expect refusal(team.enter(second, lost, team.as_recorded(lost))) == "403 other_board"

    team.boards = [second]
    closed = team.finish(1)
    expect closed.text_at("decision") == "enlarge" and two_overs(closed) == ["Ada 1"]
    shown = team.get("/rounds/1/comparisons")
    expect shown.int_at("comparisons.0.position") == 25
    expect shown.text_at("comparisons.0.board") == "board1"
  })
}

data ShownChange { name: Text, change: Text, at: Moment }
data ShownPeople is Json { board_changes: List<ShownChange> }

fn board_changes(team: Team) -> List<ShownChange> {
  shown = json.try_decode<ShownPeople>(team.observers[0].get("{team.path}/people").body)
  (shown else panic("it has no board_changes")).board_changes
}

// What an observer is shown, as in "helper appointed".
fn history(team: Team) -> List<Text> {
  board_changes(team).map(entry => "{entry.name} {entry.change}")
}

test "a swap of boards stays on view after it's swapped back" {
  with_server(() => {
    (team, helper) = (county.appointed(), sign_up("helper"))
    expect team.appoint("helper", "board").status() == 201
    expect team.dismiss("helper").status() == 204
    team.load_all()
    team.seal_and_lock()
    people_at_lock = team.get("/people").json_at("people")
    team.reveal_all()
    expect history(team).is_empty()
    expect refusal(team.dismiss("board1")) == "409 needs_board"
    expect history(team).is_empty()

    expect team.appoint("helper", "board").status() == 201
    expect team.dismiss("board1").status() == 204
    given = team.pulls(helper, 1)
    expect given.size == 13
    for pull in given {
      expect team.enter(helper, pull, team.as_recorded(pull)).status() == 204
    }

    expect team.appoint("board1", "board").status() == 201
    expect team.dismiss("helper").status() == 204
    expect team.close(1).text_at("decision") == "confirm"

    start([])
    expect team.get("/people").json_at("people") == people_at_lock
    expect history(team)
      == ["helper appointed", "board1 dismissed", "board1 appointed", "helper dismissed"]
  })
}

test "each board change has its time, and the account's own name, for all the audit's people" {
  with_server(() => {
    (team, other) = (scenes.locked(), scenes.locked("bo"))
    expect team.dismiss("ANN_BOARD1").status() == 204
    wait(1h)
    expect team.appoint("ANN_BOARD1", "board").status() == 201

    expect history(team) == ["ann_board1 dismissed", "ann_board1 appointed"]
    shown = team.boards[0].get("{team.path}/people")
    expect shown.is_time_near("board_changes.0.at", -1h)
    expect shown.is_time_near("board_changes.1.at", 0s)
    expect shown.body == team.official.get("{team.path}/people").body
    expect history(other).is_empty()
  })
}

// It takes the boards through `count` changes, an even number, and leaves them as they were.
fn swap_helper(team: Team, count: Int) {
  for _ in 0..count by 2 {
    expect team.appoint("helper", "board").status() == 201
    expect team.dismiss("helper").status() == 204
  }
}

test "after 1,000 board changes another is refused, and the audit goes on" {
  set_time_limit(5m)
  with_server(() => {
    team = county.appointed()
    _ = sign_up("helper")
    team.load_all()
    team.seal_and_lock()
    swap_helper(team, 1_000)
    expect history(team)
      == List.filled(500, "helper").flat_map(name => { ["{name} appointed", "{name} dismissed"] })

    before = team.get("/people").body
    expect refusal(team.appoint("helper", "board")) == "409 too_many_changes"
    expect refusal(team.appoint("board1", "board")) == "409 already_appointed"
    expect refusal(team.appoint("helper", "observer")) == "409 wrong_phase"
    expect refusal(team.dismiss("board1")) == "409 needs_board"
    expect team.appoint("nobody", "board").status() == 400
    expect team.dismiss("helper").status() == 404
    expect team.get("/people").body == before

    team.reveal_all()
    expect team.finish(1).text_at("decision") == "confirm"
  })
}

test "a dismissal that would be one change too many leaves the board its ballots" {
  set_time_limit(5m)
  with_server(() => {
    team = drawn()
    _ = sign_up("helper")
    swap_helper(team, 1_000)
    given = team.pulls(team.boards[0], 1)
    expect refusal(team.dismiss(team.boards[0].name)) == "409 too_many_changes"
    expect team.pulls(team.boards[0], 1) == given and history(team).size == 1_000
  })
}

test "of board changes at the same time, each one that's made has one entry" {
  with_server(() => {
    team = drawn()
    _ = sign_up("eve")
    asked: List<Text> = [
      "eve appointed",
      "eve appointed",
      "ann_board1 dismissed",
      "ann_board2 dismissed",
    ]
    replies = simulate(only: [], () => tasks.map_index(4, at => {
      if at < 2 { team.appoint("eve", "board") } else { team.dismiss("ann_board{at - 1}") }
    }))

    var made = List<Text>()
    for at, reply in replies {
      expect reply.status() is 201 | 204 | 409
      if reply.status() != 409 { made.push(asked[at]) }
    }

    expect made.count(each => each == "eve appointed") == 1
    expect history(team).sorted() == made.sorted()
  })
}
