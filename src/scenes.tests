// Helpers for the tests that run the real server on a simulated network, disk and clock.
import json
import server/scenarios { Reply, TestClient, anonymous, as_user }
import ./main
import ./pulls { PullList, PullView }
import ./seeds
import ./state { Role }

pub fn with_server(scene: fn()) {
  scenarios.run(main.main, settings: ["ADMIN_NAME=root", "ADMIN_PASSWORD=root password"], scene)
}

const usual_timeout = TestClient {}.timeout

// `timeout` is how long the client waits for each reply, including this one.
pub fn sign_up(name: Str, timeout: Duration = usual_timeout) -> TestClient {
  signed_in_by("/join", name, timeout)
}

pub fn log_in(name: Str, timeout: Duration = usual_timeout) -> TestClient {
  signed_in_by("/login", name, timeout)
}

fn signed_in_by(route: Str, name: Str, timeout: Duration) -> TestClient {
  form = "name={name}&password={name}+password"
  reply = anonymous().with_timeout(timeout).post(route, form, :form)
  as_user(name).with_timeout(timeout).with_login(reply)
}

// A refusal's status and code, as in "409 wrong_phase".
pub fn refusal(reply: Reply) -> Text { "{reply.status()} {reply.text_at("error")}" }

pub const mayoral_race = `{"name":"Spring election","contests":[{"name":"Mayor","candidates":[{"name":"Ada","votes":140},{"name":"Ben","votes":60}]}]}`

pub const two_votes_to_none = `{"name":"Tiny","risk_limit_percent":80,"contests":[{"name":"Mayor","candidates":[{"name":"Ada","votes":2},{"name":"Ben","votes":0}]}]}`

// An audit's path, its people, who are signed in, and its observers' pieces.
pub data Team {
  path: Text,
  official: TestClient,
  observers: List<TestClient>,
  boards: List<TestClient>,
  pieces: List<Text> = usual_pieces,
}

pub fn Team.appoint(self, name: Str, role: Str) -> Reply {
  @official.post("{@path}/people", json.object().put("name", name).put("role", role).finish())
}

// Starts an audit, with two observers and two boards.
pub fn appointed(name: Str = "ann", terms: Str = mayoral_race) -> Team {
  official = sign_up(name)
  expect log_in("root").put("/officials/{name}", "").status() == 204
  team = Team {
    path: "/audits/{official.post("/audits", terms).text_at("id")}",
    official,
    observers: [sign_up("{name}_observer1"), sign_up("{name}_observer2")],
    boards: [sign_up("{name}_board1"), sign_up("{name}_board2")],
  }

  for observer in team.observers {
    expect team.appoint(observer.name, "observer").status() == 201
  }

  for board in team.boards { expect team.appoint(board.name, "board").status() == 201 }
  team
}

pub fn Team.phase(self) -> Text { @official.get(@path).text_at("phase") }

pub const two_boxes = `{"boxes":[{"name":"east","ballots":100},{"name":"west","ballots":100}]}`
pub const for_ada = `{"Mayor":["Ada"]}`
pub const for_ben = `{"Mayor":["Ben"]}`

// In each box, the scanner recorded 70 votes for Ada and then 30 for Ben.
pub fn scanned_at(position: Int) -> Text {
  if position <= 70 { for_ada } else { for_ben }
}

pub fn records_by(marks_at: fn(Int) -> Text, count: Int = 100) -> Text {
  `{"ballots":[` + List.filled_by(count, at => marks_at(at + 1)).join(",") + `]}`
}

pub fn records() -> Text { records_by(scanned_at) }

pub fn Team.load(self, box: Str, body: Str) -> Reply {
  @official.put("{@path}/boxes/{box}/records", body)
}

// An audit that has its people, boxes and records.
pub fn loaded(name: Str = "ann", terms: Str = mayoral_race) -> Team {
  team = appointed(name, terms)
  expect team.official.put("{team.path}/boxes", two_boxes).status() == 204
  for box in ["east", "west"] { expect team.load(box, records()).status() == 204 }
  team
}

pub fn Team.dismiss(self, name: Str) -> Reply { @official.delete("{@path}/people/{name}") }

pub const usual_pieces: List<Text> = ["apple", "pear"]

pub fn seal_of(piece: Str) -> Text { json.object().put("seal", seeds.hash(piece)).finish() }

pub fn Team.seal(self, observer: Int, piece: Str) -> Reply {
  @observers[observer].put("{@path}/seal", seal_of(piece))
}

pub fn Team.lock(self) -> Reply { @official.post("{@path}/lock", "") }

// An audit that's waiting for its observers to reveal their pieces.
pub fn locked(name: Str = "ann", terms: Str = mayoral_race) -> Team {
  team = loaded(name, terms)
  team.seal_and_lock()
  team
}

pub fn Team.seal_and_lock(self) {
  for observer, piece in @pieces { expect @seal(observer, piece).status() == 204 }
  expect @lock().status() == 204
}

pub fn Team.reveal_piece(self, observer: Int, piece: Str) -> Reply {
  @observers[observer].post("{@path}/reveal", json.object().put("piece", piece).finish())
}

pub fn Team.reveal_all(self) {
  for observer, piece in @pieces { expect @reveal_piece(observer, piece).status() == 204 }
}

// An audit whose first round is open.
pub fn drawn(name: Str = "ann", terms: Str = mayoral_race) -> Team {
  team = locked(name, terms)
  team.reveal_all()
  team
}

const all_for_ada = `{"name":"Unanimous","contests":[{"name":"Mayor","candidates":[{"name":"Ada","votes":200},{"name":"Ben","votes":0}]}]}`

// An audit of one box of 200 ballots, all recorded for Ada. It lacks only its seals.
pub fn unanimous() -> Team {
  official = sign_up("ann")
  expect log_in("root").put("/officials/ann", "").status() == 204
  unanimous_by(official, [sign_up("olga"), sign_up("omar")], sign_up("board1"))
}

pub fn unanimous_by(official: TestClient, observers: [TestClient], board: TestClient) -> Team {
  path = "/audits/{official.post("/audits", all_for_ada).text_at("id")}"
  team = Team { path, official, observers, boards: [board] }
  for observer in observers {
    expect team.appoint(observer.name, "observer").status() == 201
  }

  expect team.appoint(board.name, "board").status() == 201
  expect official.put("{path}/boxes", `{"boxes":[{"name":"east","ballots":200}]}`).status() == 204
  expect team.load("east", records_by(_ => for_ada, 200)).status() == 204
  team
}

// Another such audit, with the same people.
pub fn Team.again(self) -> Team { unanimous_by(@official, @observers, @boards[0]) }

// The whole pull list that someone gets, fetched in small pages.
pub fn Team.pulls(self, person: TestClient, round: Int) -> List<PullView> {
  var found = List<PullView>(), cursor = ""
  loop {
    page = json.decode<PullList>(
      person.get("{@path}/rounds/{round}/pulls?limit=10&from={cursor}").body
    ) catch _ {
      panic("that isn't a pull list")
    }

    found += page.pulls
    cursor = page.next else return found
  }
}

pub fn Team.first_positions(self) -> List<Int> { @pulls(@official, 1).map(pull => pull.position) }

pub const missing = `{"status":"missing"}`

pub fn seen(marks: Str) -> Text { `{"status":"found","marks":` + marks + `}` }

// What a board sees if the scanner was right.
pub fn as_scanned(pull: PullView) -> Text { seen(scanned_at(pull.position)) }

pub fn Team.enter(self, board: TestClient, pull: PullView, reading: Str) -> Reply {
  board.put("{@path}/readings/{pull.box}/{pull.position}", reading)
}

// Has each board enter what `paper` says for every ballot on its list.
pub fn Team.read_round(self, round: Int, paper: fn(PullView) -> Text) {
  for board in @boards {
    for pull in @pulls(board, round) { expect @enter(board, pull, paper(pull)).status() == 204 }
  }
}

// The scanner was right, but the first ballot that was drawn is lost.
pub fn first_is_missing(pull: PullView) -> Text {
  if pull.draws.has(1) { missing } else { as_scanned(pull) }
}

pub fn Team.close(self, round: Int) -> Reply { @official.post("{@path}/rounds/{round}/close", "") }

// A request under /audits/ID, and the only role that may send it, unless all may.
pub data Route { method: Text, rest: Text, role: Role? = none, body: Text = "" }

// This is README.md's table. Each body is valid, so that no refusal is down to that.
pub fn routes() -> List<Route> {
  [
    Route { method: "GET", rest: "" },
    Route { method: "GET", rest: "/people" },
    Route { method: "GET", rest: "/boxes" },
    Route { method: "GET", rest: "/seed" },
    Route { method: "GET", rest: "/rounds/1" },
    Route { method: "GET", rest: "/rounds/1/pulls" },
    Route { method: "GET", rest: "/rounds/1/repeats" },
    Route { method: "GET", rest: "/rounds/1/comparisons" },
    Route { method: "GET", rest: "/boxes/east/records", role: :official },
    Route { method: "PUT", rest: "/boxes/east/records", role: :official, body: records() },
    Route { method: "PUT", rest: "/boxes", role: :official, body: two_boxes },
    Route {
      method: "POST",
      rest: "/people",
      role: :official,
      body: `{"name":"eve","role":"board"}`,
    },
    Route { method: "DELETE", rest: "/people/ann_board2", role: :official },
    Route { method: "POST", rest: "/lock", role: :official },
    Route { method: "POST", rest: "/rounds/1/close", role: :official },
    Route { method: "POST", rest: "/full-count", role: :official },
    Route { method: "DELETE", rest: "", role: :official },
    Route { method: "PUT", rest: "/seal", role: :observer, body: seal_of("fig") },
    Route { method: "POST", rest: "/reveal", role: :observer, body: `{"piece":"apple"}` },
    Route { method: "PUT", rest: "/readings/east/1", role: :board, body: missing },
  ]
}

pub fn Route.send(self, client: TestClient, path: Str) -> Reply {
  client.call(@method, "{path}{@rest}", @body)
}
