import server/scenarios
import ./scenes { appointed, drawn, refusal, sign_up, with_server }

with scenarios

test "only the official appoints, and nobody has two roles" {
  with_server(() => {
    team = appointed()
    _ = sign_up("eve")
    by_board = team.boards[0].post("{team.path}/people", `{"name":"eve","role":"board"}`)
    expect refusal(by_board) == "403 wrong_role"
    expect refusal(team.appoint("eve", "official")) == "409 one_official"
    expect refusal(team.appoint("ANN", "board")) == "409 already_appointed"
    expect refusal(team.appoint("ann_observer1", "board")) == "409 already_appointed"
    expect team.appoint("nobody", "board").status() == 400
    expect team.boards[0].get("{team.path}/people").int_at("people.size") == 5
  })
}

test "someone who is dismissed loses sight of the audit" {
  with_server(() => {
    team = appointed()
    expect team.official.delete("{team.path}/people/ann_board1").status() == 204
    expect team.boards[0].get(team.path).status() == 404
    expect team.official.delete("{team.path}/people/ann_board1").status() == 404
    expect refusal(team.official.delete("{team.path}/people/ann")) == "409 one_official"
  })
}

test "a dismissed board's readings stand, and the rest of its list goes to the others" {
  with_server(() => {
    team = drawn()
    (leaving, staying) = (team.boards[0], team.boards[1])
    given = team.pulls(leaving, 1)
    expect team.enter(leaving, given[0], scenes.missing).status() == 204
    expect team.dismiss(leaving.name).status() == 204

    expect team.enter(leaving, given[1], scenes.missing).status() == 404
    expect refusal(team.enter(staying, given[0], scenes.as_scanned(given[0]))) == "403 other_board"
    for pull in team.pulls(staying, 1) { _ = team.enter(staying, pull, scenes.as_scanned(pull)) }
    expect team.close(1).int_at("winners.0.errors.two_over") == given[0].draws.size
  })
}
