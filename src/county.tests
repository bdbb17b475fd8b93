// An audit of two contests. Governor is on all 200 ballots, and Mayor only on the 60 in the box
// "town".
import ./elections { Election, box_of }
import ./scenes { Team }

pub const ada = `{"Governor":["Ada"]}`
pub const ada_and_eve = `{"Governor":["Ada"],"Mayor":["Eve"]}`
pub const ada_and_fay = `{"Governor":["Ada"],"Mayor":["Fay"]}`

pub const mayor_in_town = `[{"name":"Mayor","boxes":["town"]}]`

// In town, the scanner recorded the first `for_eve` ballots for Eve, and the rest for Fay.
pub fn election(
  local_contests: Str? = mayor_in_town,
  for_eve: Int = 45,
  max_draws: Int = 10_000,
) -> Election {
  terms = `{"name":"County","max_draws":MAX,"contests":[{"name":"Governor","candidates":[{"name":"Ada","votes":200},{"name":"Ben","votes":0}]},{"name":"Mayor","candidates":[{"name":"Eve","votes":EVE},{"name":"Fay","votes":FAY}]}]}`
    .replace("MAX", "{max_draws}")
    .replace("EVE", "{for_eve}")
    .replace("FAY", "{60 - for_eve}")
  east = box_of("east", 140, _ => ada)
  town = box_of("town", 60, at => if at <= for_eve { ada_and_eve } else { ada_and_fay })
  Election { terms, boxes: [east, town], local_contests }
}

// The admin is its official. It has no boxes yet.
pub fn appointed(audited: Election = election()) -> Team {
  scenes.with_one_board(audited, scenes.log_in("root"))
}

// Its pieces have been revealed.
pub fn drawn(audited: Election = election()) -> Team {
  audit = appointed(audited)
  audit.load_and_draw()
  audit
}
