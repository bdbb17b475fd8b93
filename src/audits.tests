import server/scenarios { anonymous }
import ./elections { mayoral_race }
import ./replies { refusal }
import ./scenes { Team, appointed, log_in, missing, sign_up, with_server }

with scenarios

test "only an official can start an audit" {
  with_server(() => {
    expect anonymous().post("/audits", mayoral_race).status() == 401
    expect sign_up("eve").post("/audits", mayoral_race).status() == 403
    created = log_in("root").post("/audits", mayoral_race)
    expect created.status() == 201 and created.int_at("contests.0.seats") == 1
  })
}

test "an audit that makes no sense is refused" {
  with_server(() => {
    root = log_in("root")
    for (good, bad) in [
      (`"Ben"`, `"ada"`),
      (`"Ben"`, `" Ben"`),
      (`"Ben"`, `"B\nen"`),
      (`"Ben"`, `""`),
      (`"contests"`, `"risk_limit_percent":0,"contests"`),
      (`"contests"`, `"risk_limit_percent":100,"contests"`),
      (`"contests"`, `"max_draws":0,"contests"`),
      (`60`, `-1`),
      (`60`, `5000001`),
      (`"Mayor"`, `"Mayor","seats":2`),
      (`"Mayor"`, `"Mayor","seats":0`),
    ] {
      expect root.post("/audits", mayoral_race.replace(good, bad)).status() == 400
    }
  })
}

test "an audit is seen only by its people" {
  with_server(() => {
    (team, eve) = (appointed(), sign_up("eve"))
    expect team.boards[0].get(team.path).int_at("risk_limit_percent") == 5
    expect team.boards[0].get("/audits").text_at("audits.0.your_role") == "board"
    expect eve.get(team.path).status() == 404
    expect eve.get("/audits").int_at("audits.size") == 0
  })
}

test "the official can delete an audit that's being set up" {
  with_server(() => {
    team = appointed()
    expect refusal(team.observers[0].delete(team.path)) == "403 wrong_role"
    expect team.phase() == "setup"
    expect team.official.delete(team.path).status() == 204
    expect team.official.get(team.path).status() == 404
    expect team.boards[0].get("/audits").int_at("audits.size") == 0
  })
}

test "the official can end an audit with a full count, which is final" {
  with_server(() => {
    team = scenes.locked()
    if each(false, true) { team.reveal_all() }
    order = "{team.path}/full-count"
    expect refusal(team.observers[0].post(order, "")) == "403 wrong_role"
    expect team.official.post(order, "").status() == 204
    expect team.phase() == "full_count"
    for reply in [
      team.reveal_piece(0, "apple"),
      team.close(1),
      team.dismiss("ann_board1"),
      team.official.post(order, ""),
    ] {
      expect refusal(reply) == "409 wrong_phase"
    }
  })
}

// Each audit on a page, as its path and the caller's role.
fn listed_in(page: scenarios.Reply) -> List<Text> {
  List.filled_by(page.int_at("audits.size"), at => {
    "/audits/{page.text_at("audits.{at}.id")} {page.text_at("audits.{at}.your_role")}"
  })
}

fn as_observer(teams: [Team]) -> List<Text> { teams.map(team => "{team.path} observer").sorted() }

test "audits are listed in pages, and one that's deleted leaves the others" {
  with_server(() => {
    first = scenes.unanimous()
    (second, third, olga) = (first.again(), first.again(), first.observers[0])
    page = olga.get("/audits?limit=2")
    rest = olga.get("/audits?limit=2&from={page.text_at("next")}")
    expect listed_in(page).size == 2
    expect (listed_in(page) + listed_in(rest)).sorted() == as_observer([first, second, third])

    first.seal_and_lock()
    first.reveal_all()
    expect refusal(first.official.delete(first.path)) == "409 wrong_phase"
    expect refusal(olga.delete(second.path)) == "403 wrong_role"
    expect second.official.delete(second.path).status() == 204
    expect second.official.get(second.path).status() == 404
    expect listed_in(olga.get("/audits")).sorted() == as_observer([first, third])
  })
}

test "a round that a full count cuts short takes no more, and shows a reading only to its board" {
  with_server(() => {
    team = scenes.unanimous()
    team.seal_and_lock()
    team.reveal_all()
    board = team.boards[0]
    given = team.pulls(board, 1)
    expect team.enter(board, given[0], missing).status() == 204
    expect team.official.post("{team.path}/full-count", "").status() == 204
    expect refusal(team.enter(board, given[1], missing)) == "409 wrong_phase"
    expect refusal(team.close(1)) == "409 wrong_phase"
    expect team.get("/rounds/1").int_at("unread") == 4
    expect not team.get("/rounds/1").contains("decision")

    for person in [team.official, team.observers[0], board] {
      expect refusal(person.get("{team.path}/rounds/1/comparisons")) == "409 round_not_closed"
      shown = team.pulls(person, 1)[0]
      expect shown.position == 25 and shown.is_read
      expect (shown.reading is not none) == (person.name == board.name)
    }
  })
}
