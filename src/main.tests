// Tests of the whole server. The first two find every route by themselves.
import json
import server/access_test { Customer }
import server/request_search
import server/scenarios { TestClient, as_user }
import ./elections { Election, box_of, for_ada }
import ./scenes { Team, drawn, with_server }

with scenarios

// It's small, to keep the searches quick, and its first round has two draws. The box has its
// customer's name in it, since that's the only text in a list of repeats.
fn landslide(name: Str) -> Election {
  terms = `{"name":"NAME election","risk_limit_percent":50,"max_draws":12,"contests":[{"name":"Mayor","seats":1,"candidates":[{"name":"Ada","votes":12},{"name":"Ben","votes":0}]}]}`
  Election {
    terms: terms.replace("NAME", name),
    boxes: [box_of("{name}_east", 12, _ => for_ada)],
    local_contests: `[{"name":"Mayor","boxes":["NAME_east"]}]`.replace("NAME", name),
  }
}

// The searches need both customers to send the same requests, so these draw the same first round.
// Both draw its ballot again in the second.
fn pieces_of(name: Str) -> List<Text> {
  if name == access_test.names[0] { ["apple", "pear"] } else { ["fig754", "lime"] }
}

// The password stays the same, so that a search can send this request again.
fn with_password_renewed(client: TestClient) -> TestClient {
  password = "{client.name} password"
  body = json.object().put("password", password).put("new_password", password).finish()
  as_user(client.name).with_login(client.post("/password", body))
}

fn set_up_customer(name: Str) -> Customer {
  set_up(name, _ => {})
}

// A search can't lock a new audit by replaying the set-up, whose pieces are known by then. So this
// leaves it one to lock, and two that are locked with the pieces that it has.
fn set_up_with_spares(name: Str) -> Customer {
  set_up(name, team => {
    spares = List.filled_by(3, _ => Team { ..team, boards: [team.boards[0]] }.again())
    for observer, piece in ["kiwi", "plum"] {
      expect spares[0].seal(observer, piece).status() == 204
    }

    for spare in spares[1..] { spare.seal_and_lock() }
    spares[2].reveal_all()
    spares[2].lose_first_draw()
  })
}

// Takes an audit to its second round, by way of every route that a search couldn't use by chance.
fn set_up(name: Str, before_reveal: fn(Team)) -> Customer {
  // A role can only try the requests that work once if the set-up has no later use for its client.
  idle_board = with_password_renewed(scenes.sign_up("{name}_board3"))

  team = Team { ..scenes.appointed(name, landslide(name)), pieces: pieces_of(name) }
  Team { path, official, observers, boards, .. } = team
  expect team.appoint(idle_board.name, "board").status() == 201
  mistake = official.post("/audits", team.election.terms).text_at("id")
  expect official.delete("/audits/{mistake}").status() == 204
  expect team.dismiss(boards[1].name).status() == 204

  team.load_all()
  team.seal_and_lock()
  before_reveal(team)
  team.reveal_all()

  // This board comes back too late to be given a ballot, so it's free to leave again.
  expect team.appoint(boards[1].name, "board").status() == 201
  team.lose_first_draw()
  expect team.close(1).status() == 200
  expect official.get("{path}/rounds/2/repeats").int_at("repeats.size") > 0
  Customer {
    people: [official, observers[0], observers[1], boards[0], idle_board],
    refused: [
      // The set-up appoints people before this board is one, so access.tests tries that route.
      (idle_board, "POST PUT DELETE /audits/* except /audits/:id/readings/* /audits/:id/people"),
      (idle_board, "/audits/:id/boxes/:box/records"),
    ],
    leavers: [(boards[1], official.new_request("DELETE", "{path}/people/{boards[1].name}", ""))],
    staff: [scenes.log_in("root")],
    staff_only: ["/officials/*"],
  }
}

// This notes that no POST /audits worked with `seats` or two `candidates`. To try those inputs, it
// builds a contest of its own from the set-up's first candidate, with 73 seats or with that
// candidate twice. The server is right to refuse both, and no set-up changes what's built. The rest
// of that route is tried, and access.tests sends those two inputs by hand.
test "each route keeps audits apart" {
  set_time_limit(10m)

  // An official may appoint anyone whose name they know.
  access_test.run(with_server, set_up_customer, [:shared_input("POST /audits/:id/people", "name")])
}

// With its few seeds, a plain `stet test` may note a route that never saved. `--thorough` notes
// none.
test "no sequence of requests breaks a rule" (seed: request_search.Seed) {
  set_time_limit(10m)
  request_search.run(with_server, seed, set_up_with_spares)
}

test "whatever fails, the last reveal opens the whole first round or nothing" {
  set_time_limit(5m)
  with_server(() => {
    team = scenes.locked()
    expect team.reveal_piece(0, "apple").status() == 204
    reply = simulate(() => team.reveal_piece(1, "pear"))
    if team.phase() == "revealing" {
      expect reply.end is not :status(204)
      expect team.reveal_piece(1, "pear").status() == 204
    }

    expect team.pulls(team.official, 1).sum(pull => pull.draws.size) == 15
  })
}

test "whatever fails, a round closes once and keeps its readings" {
  set_time_limit(5m)
  with_server(() => {
    team = drawn()
    team.lose_first_draw()
    (official, path) =
      (team.official.with_header("idempotency-key", "k"), "{team.path}/rounds/1/close")
    reply = simulate(() => official.post(path, ""))
    if reply.end is :status(200) { expect official.get(team.path).int_at("rounds") == 2 }

    expect official.post(path, "").int_at("winners.0.errors.two_over") == 1
    expect official.get(team.path).int_at("rounds") == 2
    expect official.get("{team.path}/rounds/2").int_at("sample_size") == 30
  })
}
