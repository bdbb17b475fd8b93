// The elections that the scenes audit.
import json

pub data ScannedBox { name: Text, records: List<Text> }

// All that an official loads. The terms, the records and the local contests are JSON.
pub data Election { terms: Text, boxes: List<ScannedBox>, local_contests: Text? = none }

// `record_at` is given each ballot's position.
pub fn box_of(name: Str, ballots: Int, record_at: fn(Int) -> Text) -> ScannedBox {
  ScannedBox { name, records: List.filled_by(ballots, at => record_at(at + 1)) }
}

// The body of a request that loads these records.
pub fn body_of(records: [Text]) -> Text { `{"ballots":[` + records.join(",") + `]}` }

pub fn records_by(record_at: fn(Int) -> Text, count: Int = 100) -> Text {
  body_of(List.filled_by(count, at => record_at(at + 1)))
}

// The body of a request that loads its list of boxes.
pub fn Election.box_list(self) -> Text {
  boxes = @boxes.map(box => {
    json.object().put("name", box.name).put("ballots", box.records.size).finish()
  })

  rest = if @local_contests is some(sent) { `,"local_contests":` + sent } else { "" }
  `{"boxes":[` + boxes.join(",") + "]" + rest + "}"
}

pub fn Election.record(self, box: Str, position: Int) -> Text {
  scanned = @boxes.first_where(each => each.name == box) else panic("there's no such box")
  scanned.records[position - 1]
}

pub const for_ada = `{"Mayor":["Ada"]}`
pub const for_ben = `{"Mayor":["Ben"]}`
pub const blank = `{}`

pub const mayoral_race = `{"name":"Spring election","contests":[{"name":"Mayor","candidates":[{"name":"Ada","votes":140},{"name":"Ben","votes":60}]}]}`

// In each of the spring election's boxes, the scanner recorded 70 votes for Ada and then 30 for
// Ben.
pub fn scanned_at(position: Int) -> Text {
  if position <= 70 { for_ada } else { for_ben }
}

pub const spring = Election {
  terms: mayoral_race,
  boxes: ["east", "west"].map(name => box_of(name, 100, scanned_at)),
}

// The bodies that load its list, and either of its boxes.
pub const two_boxes = spring.box_list()
pub const spring_records = records_by(scanned_at)

// The terms of one contest, Mayor, with these reported votes.
pub fn ada_against_ben(ada: Int, ben: Int) -> Text {
  `{"name":"Mayoral","contests":[{"name":"Mayor","candidates":[{"name":"Ada","votes":ADA},{"name":"Ben","votes":BEN}]}]}`
    .replace("ADA", "{ada}")
    .replace("BEN", "{ben}")
}

// It has one box, whose ballots are all recorded for Ada.
pub fn unanimous(ballots: Int = 200) -> Election {
  Election { terms: ada_against_ben(ballots, 0), boxes: [box_of("east", ballots, _ => for_ada)] }
}

// It has one box of four ballots. Two are for Ada, at these positions, and the others are blank.
pub fn tiny(first: Int, second: Int) -> Election {
  Election {
    terms: `{"name":"Tiny","risk_limit_percent":80,"contests":[{"name":"Mayor","candidates":[{"name":"Ada","votes":2},{"name":"Ben","votes":0}]}]}`,
    boxes: [box_of("east", 4, at => if at == first or at == second { for_ada } else { blank })],
  }
}
