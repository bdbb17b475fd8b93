// Helpers for an audit of two contests. Governor is on all 200 ballots, and Mayor only on the 60 in
// the box "town".
import json { Json }
import server/scenarios { Reply }
import ./pulls { PullView }
import ./risk { Errors }
import ./scenes { Team, log_in, missing, records_by, seen, sign_up }

// In town, the scanner recorded the first `for_eve` ballots for Eve, and the rest for Fay.
pub data County { team: Team, for_eve: Int }

pub const ada = `{"Governor":["Ada"]}`
pub const ada_and_eve = `{"Governor":["Ada"],"Mayor":["Eve"]}`
pub const ada_and_fay = `{"Governor":["Ada"],"Mayor":["Fay"]}`

pub const mayor_in_town = `[{"name":"Mayor","boxes":["town"]}]`

// It has the observers olga and omar and one board, but no boxes yet.
pub fn appointed(for_eve: Int = 45, max_draws: Int = 10_000, for_ada: Int = 200) -> County {
  terms = `{"name":"County","max_draws":MAX,"contests":[{"name":"Governor","candidates":[{"name":"Ada","votes":ADA},{"name":"Ben","votes":0}]},{"name":"Mayor","candidates":[{"name":"Eve","votes":EVE},{"name":"Fay","votes":FAY}]}]}`
    .replace("MAX", "{max_draws}")
    .replace("ADA", "{for_ada}")
    .replace("EVE", "{for_eve}")
    .replace("FAY", "{60 - for_eve}")
  official = log_in("root")
  team = Team {
    path: "/audits/{official.post("/audits", terms).text_at("id")}",
    official,
    observers: [sign_up("olga"), sign_up("omar")],
    boards: [sign_up("board1")],
  }

  for (name, role) in [("olga", "observer"), ("omar", "observer"), ("board1", "board")] {
    expect team.appoint(name, role).status() == 201
  }

  County { team, for_eve }
}

// `local_contests` is JSON, or none to leave that field out.
pub fn County.list_boxes(self, local_contests: Str?) -> Reply {
  boxes = `{"boxes":[{"name":"east","ballots":140},{"name":"town","ballots":60}]`
  rest = if local_contests is some(sent) { `,"local_contests":` + sent } else { "" }
  @team.official.put("{@team.path}/boxes", boxes + rest + "}")
}

pub fn County.record(self, box: Str, position: Int) -> Text {
  if box == "east" { ada } else if position <= @for_eve { ada_and_eve } else { ada_and_fay }
}

pub fn County.load(self, local_contests: Str? = mayor_in_town) {
  expect @list_boxes(local_contests).status() == 204
  for (box, size) in [("east", 140), ("town", 60)] {
    expect @team.load(box, records_by(position => @record(box, position), size)).status() == 204
  }
}

pub fn County.get(self, rest: Str = "") -> Reply { @team.observers[0].get("{@team.path}{rest}") }

// An audit whose pieces have been revealed.
pub fn drawn(
  local_contests: Str? = mayor_in_town,
  for_eve: Int = 45,
  max_draws: Int = 10_000,
) -> County {
  audit = appointed(for_eve, max_draws)
  audit.load(local_contests)
  audit.team.seal_and_lock()
  audit.team.reveal_all()
  audit
}

fn place_of(pull: PullView) -> Text { "{pull.box} {pull.position}" }

// A round's ballots, as in "east 25, town 4".
pub fn County.pulled(self, round: Int) -> Text {
  @team.pulls(@team.official, round).map(pull => place_of(pull)).join(", ")
}

// A pull's `draws`, and then its `draws_by_contest`.
pub fn County.draws_of(self, round: Int, place: Str) -> Text {
  listed = @team.pulls(@team.official, round)
  pull = listed.first_where(each => place_of(each) == place) else panic("it wasn't pulled")
  "{json.encode(pull.draws)} {json.encode(pull.draws_by_contest)}"
}

data ShownRepeat {
  box: Text,
  position: Int,
  pulled_in: Int,
  draws_by_contest: Map<Text, List<Int>>,
}

data ShownRepeats is Json { repeats: List<ShownRepeat>, next: Text? }

// Each entry of a page, as in `town 52 of 1 {"Mayor":[39,44]}`, where 1 is the round that pulled
// it.
pub fn repeats_in(page: Reply) -> List<Text> {
  expect page.status() == 200
  shown = json.decode_strict<ShownRepeats>(page.body) catch _ { panic("those aren't repeats") }
  shown.repeats.map(repeat => {
    "{repeat.box} {repeat.position} of {repeat.pulled_in} {json.encode(repeat.draws_by_contest)}"
  })
}

// Reads every ballot as it was recorded, but for the one at `odd_place`, and closes the round.
pub fn County.finish(self, round: Int, odd_place: Str = "", odd_reading: Str = missing) -> Reply {
  @team.read_round(round, pull => {
    if place_of(pull) == odd_place { odd_reading } else { seen(@record(pull.box, pull.position)) }
  })

  @team.close(round)
}

// `warning` tells a null from a field that's left out.
data ShownContest {
  ballots: Int,
  sample_size: Int,
  status: Text,
  reason: Text?,
  strays: Int,
  warning: Text??,
}

data ShownAudit is Json { contests: List<ShownContest> }

fn County.contests(self) -> List<ShownContest> {
  (json.try_decode<ShownAudit>(@get().body) else panic("that isn't an audit")).contests
}

// Each contest's, as in "open at 5 of 200" or "full_count (ordered) at 11 of 60".
pub fn County.statuses(self) -> List<Text> {
  @contests().map(contest => {
    reason = if contest.reason is some(given) { " ({given})" } else { "" }
    "{contest.status}{reason} at {contest.sample_size} of {contest.ballots}"
  })
}

// Each contest's, as in "0" or "4 (late_stray)".
pub fn County.strays(self) -> List<Text> {
  @contests().map(contest => {
    warning = contest.warning else return "{contest.strays}"
    "{contest.strays} ({warning else "null"})"
  })
}

data ShownWinner { name: Text, errors: Errors, risk_percent: F64 }
data ClosedRound is Json { winners: List<ShownWinner> }

fn winners_in(closed: Reply) -> List<ShownWinner> {
  (json.try_decode<ClosedRound>(closed.body) else panic("that isn't a closed round")).winners
}

// Each winner's risk in percent, as in "Ada 3.758".
pub fn risks(closed: Reply) -> List<Text> {
  winners_in(closed).map(winner => "{winner.name} {winner.risk_percent.to_fixed(3)}")
}

// Each winner's two-vote overstatements, as in "Eve 3". They have no other errors.
pub fn two_overs(closed: Reply) -> List<Text> {
  winners_in(closed).map(winner => {
    expect winner.errors == Errors { two_over: winner.errors.two_over }
    "{winner.name} {winner.errors.two_over}"
  })
}
