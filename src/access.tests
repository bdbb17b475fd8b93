import json
import server/scenarios { anonymous }
import ./replies { refusal }
import ./scenes { Team, routes, sign_up, with_server }

with scenarios

fn audit_in(phase: Phase) -> Team {
  team = scenes.loaded()
  if phase != :setup { team.seal_and_lock() }
  if phase is not :setup | :revealing { team.reveal_all() }
  if phase == :full_count { _ = team.official.post("{team.path}/full-count", "") }
  if phase == :confirmed {
    team.read_as_recorded(1)
    _ = team.close(1)
  }

  expect team.phase() == phase.name
  team
}

// All that the official can read of an audit.
fn everything_about(team: Team) -> List<Text> {
  routes()
    .filter(route => route.method == "GET")
    .map(route => route.send(team.official, team.path).body)
}

test "in every phase, each route refuses the other roles, and tells a stranger nothing" {
  with_server(() => {
    team = audit_in(each(Phase.all))
    before = everything_about(team)
    rival = scenes.appointed("bo")
    strangers = [
      sign_up("eve"),
      scenes.log_in("root"),
      rival.official,
      rival.observers[0],
      rival.boards[0],
    ]
    members = [
      (Role.official, team.official),
      (Role.observer, team.observers[0]),
      (Role.board, team.boards[0]),
    ]
    for route in routes() {
      expect route.send(anonymous(), team.path).status() == 401
      for stranger in strangers {
        reply = route.send(stranger, team.path)
        expect reply.status() == 404 and reply.body == route.send(stranger, "/audits/unknown").body
      }

      for (role, member) in members {
        if route.role is some(only) and only != role {
          expect refusal(route.send(member, team.path)) == "403 wrong_role"
        }
      }
    }

    expect everything_about(team) == before
  })
}

// The access test in main.tests can't make up these inputs, as its comment explains.
test "a new audit with several seats and candidates can't reach another by naming it" {
  with_server(() => {
    (team, rival) = (scenes.drawn(), scenes.appointed("bo"))
    before = everything_about(team)
    id = team.path.trim_prefix("/audits/")
    terms = `{"name":"ID","contests":[{"name":"Mayor","seats":2,"candidates":[{"name":"ID","votes":3},{"name":"Ada","votes":2},{"name":"Ben","votes":1}]}]}`
    created = rival.official.post("/audits", terms.replace("ID", id))
    expect created.status() == 201 and created.text_at("id") != id
    sent = json.parse(terms.replace("ID", id)).at("contests").json()
    expect created.json_at("contests")
      == sent.replace(`]}]`, `],"ballots":0,"sample_size":0,"status":"open","strays":0}]`)

    expect everything_about(team) == before
    expect rival.official.get(team.path).status() == 404
    expect team.official.get("/audits/{created.text_at("id")}").status() == 404
  })
}
