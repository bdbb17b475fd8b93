// Helpers for an audit of two contests. Governor is on all 200 ballots, and Mayor only on the 60 in
// the box "town".
import server/scenarios { Reply }
import ./scenes { Team, log_in, records_by, sign_up }

// In town, the scanner recorded the first `for_eve` ballots for Eve, and the rest for Fay.
pub data County { team: Team, for_eve: Int }

pub const mayor_in_town = `[{"name":"Mayor","boxes":["town"]}]`

// It has the observers olga and omar and one board, but no boxes yet.
pub fn appointed(for_eve: Int = 45, max_draws: Int = 10_000) -> County {
  terms = `{"name":"County","max_draws":MAX,"contests":[{"name":"Governor","candidates":[{"name":"Ada","votes":200},{"name":"Ben","votes":0}]},{"name":"Mayor","candidates":[{"name":"Eve","votes":EVE},{"name":"Fay","votes":FAY}]}]}`
    .replace("MAX", "{max_draws}")
    .replace("EVE", "{for_eve}")
    .replace("FAY", "{60 - for_eve}")
  official = log_in("root")
  team = Team {
    path: "/audits/{official.post("/audits", terms).text_at("id")}",
    official,
    observers: [sign_up("olga"), sign_up("omar")],
    boards: [sign_up("board1")],
  }

  for (name, role) in [("olga", "observer"), ("omar", "observer"), ("board1", "board")] {
    expect team.appoint(name, role).status() == 201
  }

  County { team, for_eve }
}

// `local_contests` is JSON, or none to leave that field out.
pub fn County.list_boxes(self, local_contests: Str?) -> Reply {
  boxes = `{"boxes":[{"name":"east","ballots":140},{"name":"town","ballots":60}]`
  rest = if local_contests is some(sent) { `,"local_contests":` + sent } else { "" }
  @team.official.put("{@team.path}/boxes", boxes + rest + "}")
}

pub fn County.record(self, box: Str, position: Int) -> Text {
  if box == "east" { return `{"Governor":["Ada"]}` }
  `{"Governor":["Ada"],"Mayor":["` + if position <= @for_eve { `Eve"]}` } else { `Fay"]}` }
}

pub fn County.load(self, local_contests: Str? = mayor_in_town) {
  expect @list_boxes(local_contests).status() == 204
  for (box, size) in [("east", 140), ("town", 60)] {
    expect @team.load(box, records_by(position => @record(box, position), size)).status() == 204
  }
}

pub fn County.get(self, rest: Str = "") -> Reply { @team.observers[0].get("{@team.path}{rest}") }
