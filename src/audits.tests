import server/scenarios { anonymous }
import ./elections { mayoral_race }
import ./replies { refusal }
import ./scenes { appointed, log_in, sign_up, with_server }

with scenarios

test "only an official can start an audit" {
  with_server(() => {
    expect anonymous().post("/audits", mayoral_race).status() == 401
    expect sign_up("eve").post("/audits", mayoral_race).status() == 403
    created = log_in("root").post("/audits", mayoral_race)
    expect created.status() == 201 and created.int_at("contests.0.seats") == 1
  })
}

test "an audit that makes no sense is refused" {
  with_server(() => {
    root = log_in("root")
    for (good, bad) in [
      (`"Ben"`, `"ada"`),
      (`"Ben"`, `" Ben"`),
      (`"Ben"`, `"B\nen"`),
      (`"Ben"`, `""`),
      (`"contests"`, `"risk_limit_percent":0,"contests"`),
      (`"contests"`, `"risk_limit_percent":100,"contests"`),
      (`"contests"`, `"max_draws":0,"contests"`),
      (`60`, `-1`),
      (`60`, `5000001`),
      (`"Mayor"`, `"Mayor","seats":2`),
      (`"Mayor"`, `"Mayor","seats":0`),
    ] {
      expect root.post("/audits", mayoral_race.replace(good, bad)).status() == 400
    }
  })
}

test "an audit is seen only by its people" {
  with_server(() => {
    (team, eve) = (appointed(), sign_up("eve"))
    expect team.boards[0].get(team.path).int_at("risk_limit_percent") == 5
    expect team.boards[0].get("/audits").text_at("audits.0.your_role") == "board"
    expect eve.get(team.path).status() == 404
    expect eve.get("/audits").int_at("audits.size") == 0
  })
}

test "the official can delete an audit that's being set up" {
  with_server(() => {
    team = appointed()
    expect refusal(team.observers[0].delete(team.path)) == "403 wrong_role"
    expect team.phase() == "setup"
    expect team.official.delete(team.path).status() == 204
    expect team.official.get(team.path).status() == 404
    expect team.boards[0].get("/audits").int_at("audits.size") == 0
  })
}

test "the official can end an audit with a full count, which is final" {
  with_server(() => {
    team = scenes.locked()
    if each(false, true) { team.reveal_all() }
    order = "{team.path}/full-count"
    expect refusal(team.observers[0].post(order, "")) == "403 wrong_role"
    expect team.official.post(order, "").status() == 204
    expect team.phase() == "full_count"
    for reply in [
      team.reveal_piece(0, "apple"),
      team.close(1),
      team.dismiss("ann_board1"),
      team.official.post(order, ""),
    ] {
      expect refusal(reply) == "409 wrong_phase"
    }
  })
}
