// Helpers for the tests that run the real server on a simulated network, disk and clock.
import json
import server/scenarios { Reply, TestClient, anonymous, as_user }
import ./elections { Election, spring, spring_records, two_boxes }
import ./main
import ./pulls { PullList, PullView }
import ./replies
import ./seeds
import ./state { Role }

pub fn with_server(scene: fn()) {
  scenarios.run(main.main, settings: ["ADMIN_NAME=root", "ADMIN_PASSWORD=root password"], scene)
}

const usual_timeout = TestClient {}.timeout

// `timeout` is how long the client waits for each reply, including this one.
pub fn sign_up(name: Str, timeout: Duration = usual_timeout) -> TestClient {
  signed_in_by("/join", name, timeout)
}

pub fn log_in(name: Str, timeout: Duration = usual_timeout) -> TestClient {
  signed_in_by("/login", name, timeout)
}

fn signed_in_by(route: Str, name: Str, timeout: Duration) -> TestClient {
  form = "name={name}&password={name}+password"
  reply = anonymous().with_timeout(timeout).post(route, form, :form)
  as_user(name).with_timeout(timeout).with_login(reply)
}

pub const usual_pieces: List<Text> = ["apple", "pear"]

// An audit's path, its election, its people, who are signed in, and its observers' pieces.
pub data Team {
  path: Text,
  election: Election,
  official: TestClient,
  observers: List<TestClient>,
  boards: List<TestClient>,
  pieces: List<Text> = usual_pieces,
}

// What an observer is shown at a path under the audit's.
pub fn Team.get(self, rest: Str = "") -> Reply { @observers[0].get("{@path}{rest}") }

pub fn Team.phase(self) -> Text { @official.get(@path).text_at("phase") }

pub fn Team.statuses(self) -> List<Text> { replies.statuses_in(@get()) }

pub fn Team.strays(self) -> List<Text> { replies.strays_in(@get()) }

// ## Setting an audit up

// Starts an audit and appoints its people. It has no boxes yet.
pub fn start_audit(
  election: Election,
  official: TestClient,
  observers: [TestClient],
  boards: [TestClient],
) -> Team {
  path = "/audits/{official.post("/audits", election.terms).text_at("id")}"
  team = Team { path, election, official, observers, boards }
  for observer in observers {
    expect team.appoint(observer.name, "observer").status() == 201
  }

  for board in boards { expect team.appoint(board.name, "board").status() == 201 }
  team
}

pub fn Team.appoint(self, name: Str, role: Str) -> Reply {
  @official.post("{@path}/people", json.object().put("name", name).put("role", role).finish())
}

pub fn Team.dismiss(self, name: Str) -> Reply { @official.delete("{@path}/people/{name}") }

// Lists the election's boxes with these local contests, or with that field left out.
pub fn Team.list_boxes(self, local_contests: Str?) -> Reply {
  @official.put("{@path}/boxes", Election { ..@election, local_contests }.box_list())
}

pub fn Team.load(self, box: Str, body: Str) -> Reply {
  @official.put("{@path}/boxes/{box}/records", body)
}

// Loads the election's list of boxes, and all their records.
pub fn Team.load_all(self) {
  expect @list_boxes(@election.local_contests).status() == 204
  for box in @election.boxes {
    expect @load(box.name, elections.body_of(box.records)).status() == 204
  }
}

pub fn seal_of(piece: Str) -> Text { json.object().put("seal", seeds.hash(piece)).finish() }

pub fn Team.seal(self, observer: Int, piece: Str) -> Reply {
  @observers[observer].put("{@path}/seal", seal_of(piece))
}

pub fn Team.lock(self) -> Reply { @official.post("{@path}/lock", "") }

pub fn Team.seal_and_lock(self) {
  for observer, piece in @pieces { expect @seal(observer, piece).status() == 204 }
  expect @lock().status() == 204
}

pub fn Team.reveal_piece(self, observer: Int, piece: Str) -> Reply {
  @observers[observer].post("{@path}/reveal", json.object().put("piece", piece).finish())
}

pub fn Team.reveal_all(self) {
  for observer, piece in @pieces { expect @reveal_piece(observer, piece).status() == 204 }
}

// Takes an audit that has only its people through the last reveal.
pub fn Team.load_and_draw(self) {
  @load_all()
  @seal_and_lock()
  @reveal_all()
}

// ## Audits at each stage

fn new_official(name: Str) -> TestClient {
  official = sign_up(name)
  expect log_in("root").put("/officials/{name}", "").status() == 204
  official
}

// An audit with two observers and two boards, whose names begin with the official's.
pub fn appointed(name: Str = "ann", election: Election = spring) -> Team {
  start_audit(
    election,
    new_official(name),
    [sign_up("{name}_observer1"), sign_up("{name}_observer2")],
    [sign_up("{name}_board1"), sign_up("{name}_board2")],
  )
}

// An audit that has its people, boxes and records.
pub fn loaded(name: Str = "ann", election: Election = spring) -> Team {
  team = appointed(name, election)
  team.load_all()
  team
}

// An audit that's waiting for its observers to reveal their pieces.
pub fn locked(name: Str = "ann", election: Election = spring) -> Team {
  team = loaded(name, election)
  team.seal_and_lock()
  team
}

// An audit whose first round is open.
pub fn drawn(name: Str = "ann", election: Election = spring) -> Team {
  team = appointed(name, election)
  team.load_and_draw()
  team
}

// An audit with the observers olga and omar, and the board board1. Its official is ann, unless
// another is given. It has no boxes yet.
pub fn with_one_board(election: Election, official: TestClient? = none) -> Team {
  start_audit(
    election,
    official else new_official("ann"),
    [sign_up("olga"), sign_up("omar")],
    [sign_up("board1")],
  )
}

// Ann's audit of a unanimous election. It lacks only its seals.
pub fn unanimous() -> Team {
  team = with_one_board(elections.unanimous())
  team.load_all()
  team
}

// Another audit with the same election, people and pieces. It lacks only its seals.
pub fn Team.again(self) -> Team {
  team = Team { ..start_audit(@election, @official, @observers, @boards), pieces: @pieces }
  team.load_all()
  team
}

// ## Rounds

// The whole pull list that someone gets, fetched in small pages.
pub fn Team.pulls(self, person: TestClient, round: Int) -> List<PullView> {
  var found = List<PullView>(), cursor = ""
  loop {
    page = json.decode<PullList>(
      person.get("{@path}/rounds/{round}/pulls?limit=10&from={cursor}").body
    ) catch _ {
      panic("that isn't a pull list")
    }

    found += page.pulls
    cursor = page.next else return found
  }
}

fn place_of(pull: PullView) -> Text { "{pull.box} {pull.position}" }

// The ballots on someone's list for a round, as in "east 25, town 4".
pub fn Team.given_to(self, person: TestClient, round: Int) -> Text {
  @pulls(person, round).map(pull => place_of(pull)).join(", ")
}

pub fn Team.pulled(self, round: Int) -> Text { @given_to(@official, round) }

// A pull's `draws`, and then its `draws_by_contest`.
pub fn Team.draws_of(self, round: Int, place: Str) -> Text {
  listed = @pulls(@official, round)
  pull = listed.first_where(each => place_of(each) == place) else panic("it wasn't pulled")
  "{json.encode(pull.draws)} {json.encode(pull.draws_by_contest)}"
}

pub fn Team.first_positions(self) -> List<Int> { @pulls(@official, 1).map(pull => pull.position) }

pub const missing = `{"status":"missing"}`

pub fn seen(marks: Str) -> Text { `{"status":"found","marks":` + marks + `}` }

// What a board sees if the scanner was right.
pub fn Team.as_recorded(self, pull: PullView) -> Text {
  seen(@election.record(pull.box, pull.position))
}

pub fn Team.enter(self, board: TestClient, pull: PullView, reading: Str) -> Reply {
  board.put("{@path}/readings/{pull.box}/{pull.position}", reading)
}

// Has each board enter what `paper` says for every ballot on its list.
pub fn Team.read_round(self, round: Int, paper: fn(PullView) -> Text) {
  for board in @boards {
    for pull in @pulls(board, round) { expect @enter(board, pull, paper(pull)).status() == 204 }
  }
}

// Reads every ballot as it was recorded, but for these. Each is a place, such as "east 25", and the
// reading to enter there.
pub fn Team.read_as_recorded(self, round: Int, but: [(Text, Text)] = []) {
  odd = Map.of(but, each => each)
  @read_round(round, pull => odd.get(place_of(pull)) else @as_recorded(pull))
}

// The scanner was right, but the first ballot that was drawn is lost.
pub fn Team.lose_first_draw(self) {
  @read_round(1, pull => if pull.draws.has(1) { missing } else { @as_recorded(pull) })
}

pub fn Team.close(self, round: Int) -> Reply { @official.post("{@path}/rounds/{round}/close", "") }

// Reads a round as `read_as_recorded` does, and closes it.
pub fn Team.finish(self, round: Int, but: [(Text, Text)] = []) -> Reply {
  @read_as_recorded(round, but)
  @close(round)
}

// ## Every route

// A request under /audits/ID, and the only role that may send it, unless all may.
pub data Route { method: Text, rest: Text, role: Role? = none, body: Text = "" }

// This is README.md's table. Each body is valid, so that no refusal is down to that.
pub fn routes() -> List<Route> {
  [
    Route { method: "GET", rest: "" },
    Route { method: "GET", rest: "/people" },
    Route { method: "GET", rest: "/boxes" },
    Route { method: "GET", rest: "/seed" },
    Route { method: "GET", rest: "/rounds/1" },
    Route { method: "GET", rest: "/rounds/1/pulls" },
    Route { method: "GET", rest: "/rounds/1/repeats" },
    Route { method: "GET", rest: "/rounds/1/comparisons" },
    Route { method: "GET", rest: "/boxes/east/records", role: :official },
    Route { method: "PUT", rest: "/boxes/east/records", role: :official, body: spring_records },
    Route { method: "PUT", rest: "/boxes", role: :official, body: two_boxes },
    Route {
      method: "POST",
      rest: "/people",
      role: :official,
      body: `{"name":"eve","role":"board"}`,
    },
    Route { method: "DELETE", rest: "/people/ann_board2", role: :official },
    Route { method: "POST", rest: "/lock", role: :official },
    Route { method: "POST", rest: "/rounds/1/close", role: :official },
    Route { method: "POST", rest: "/full-count", role: :official },
    Route { method: "DELETE", rest: "", role: :official },
    Route { method: "PUT", rest: "/seal", role: :observer, body: seal_of("fig") },
    Route { method: "POST", rest: "/reveal", role: :observer, body: `{"piece":"apple"}` },
    Route { method: "PUT", rest: "/readings/east/1", role: :board, body: missing },
  ]
}

pub fn Route.send(self, client: TestClient, path: Str) -> Reply {
  client.call(@method, "{path}{@rest}", @body)
}
