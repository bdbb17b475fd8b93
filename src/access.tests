import json
import server/scenarios { TestClient, anonymous }
import ./scenes { Team, refusal, sign_up, with_server }

with scenarios

// A request under /audits/ID, and the only role that may send it, unless all may.
data Route { method: Text, rest: Text, role: Role? = none, body: Text = "" }

// This is README.md's table. Each body is valid, so that no refusal is down to that.
fn routes() -> List<Route> {
  [
    Route { method: "GET", rest: "" },
    Route { method: "GET", rest: "/people" },
    Route { method: "GET", rest: "/boxes" },
    Route { method: "GET", rest: "/seed" },
    Route { method: "GET", rest: "/rounds/1" },
    Route { method: "GET", rest: "/rounds/1/pulls" },
    Route { method: "GET", rest: "/rounds/1/comparisons" },
    Route { method: "GET", rest: "/boxes/east/records", role: :official },
    Route { method: "PUT", rest: "/boxes/east/records", role: :official, body: scenes.records() },
    Route { method: "PUT", rest: "/boxes", role: :official, body: scenes.two_boxes },
    Route {
      method: "POST",
      rest: "/people",
      role: :official,
      body: `{"name":"eve","role":"board"}`,
    },
    Route { method: "DELETE", rest: "/people/ann_board2", role: :official },
    Route { method: "POST", rest: "/lock", role: :official },
    Route { method: "POST", rest: "/rounds/1/close", role: :official },
    Route { method: "POST", rest: "/full-count", role: :official },
    Route { method: "DELETE", rest: "", role: :official },
    Route { method: "PUT", rest: "/seal", role: :observer, body: scenes.seal_of("fig") },
    Route { method: "POST", rest: "/reveal", role: :observer, body: `{"piece":"apple"}` },
    Route { method: "PUT", rest: "/readings/east/1", role: :board, body: scenes.missing },
  ]
}

fn Route.send(self, client: TestClient, path: Str) -> scenarios.Reply {
  client.call(@method, "{path}{@rest}", @body)
}

fn audit_in(phase: Phase) -> Team {
  team = scenes.loaded()
  if phase != :setup { team.seal_and_lock() }
  if phase is not :setup | :revealing { team.reveal_all() }
  if phase == :full_count { _ = team.official.post("{team.path}/full-count", "") }
  if phase == :confirmed {
    team.read_round(1, scenes.as_scanned)
    _ = team.close(1)
  }

  expect team.phase() == phase.name
  team
}

// All that the official can read of an audit.
fn everything_about(team: Team) -> List<Text> {
  routes()
    .filter(route => route.method == "GET")
    .map(route => route.send(team.official, team.path).body)
}

test "in every phase, each route refuses the other roles, and tells a stranger nothing" {
  with_server(() => {
    team = audit_in(each(Phase.all))
    before = everything_about(team)
    rival = scenes.appointed("bo")
    strangers = [
      sign_up("eve"),
      scenes.log_in("root"),
      rival.official,
      rival.observers[0],
      rival.boards[0],
    ]
    members = [
      (Role.official, team.official),
      (Role.observer, team.observers[0]),
      (Role.board, team.boards[0]),
    ]
    for route in routes() {
      expect route.send(anonymous(), team.path).status() == 401
      for stranger in strangers {
        reply = route.send(stranger, team.path)
        expect reply.status() == 404 and reply.body == route.send(stranger, "/audits/unknown").body
      }

      for (role, member) in members {
        if route.role is some(only) and only != role {
          expect refusal(route.send(member, team.path)) == "403 wrong_role"
        }
      }
    }

    expect everything_about(team) == before
  })
}

// The access test in main.tests can't make up these inputs, as its comment explains.
test "a new audit with several seats and candidates can't reach another by naming it" {
  with_server(() => {
    (team, rival) = (scenes.drawn(), scenes.appointed("bo"))
    before = everything_about(team)
    id = team.path.trim_prefix("/audits/")
    terms = `{"name":"ID","contests":[{"name":"Mayor","seats":2,"candidates":[{"name":"ID","votes":3},{"name":"Ada","votes":2},{"name":"Ben","votes":1}]}]}`
    created = rival.official.post("/audits", terms.replace("ID", id))
    expect created.status() == 201 and created.text_at("id") != id
    expect created.json_at("contests") == json.parse(terms.replace("ID", id)).at("contests").json()

    expect everything_about(team) == before
    expect rival.official.get(team.path).status() == 404
    expect team.official.get("/audits/{created.text_at("id")}").status() == 404
  })
}
