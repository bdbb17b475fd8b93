import server/scenarios { Reply }
import ./box_lists { BallotBox }
import ./elections { for_ada, for_ben, records_by, spring_records, two_boxes }
import ./replies { refusal }
import ./scenes { Team, appointed, loaded, with_server }

with scenarios

test "only the official can load records, or read them back" {
  with_server(() => {
    team = loaded()
    path = "{team.path}/boxes/east/records"
    expect team.official.get(path).body == spring_records
    for other in [team.boards[0], team.observers[0]] {
      expect refusal(other.get(path)) == "403 wrong_role"
      expect refusal(other.put(path, spring_records)) == "403 wrong_role"
      expect refusal(other.put("{team.path}/boxes", two_boxes)) == "403 wrong_role"
      expect other.get("{team.path}/boxes").int_at("ballots") == 200
    }
  })
}

test "a new box list keeps only the records that still fit it" {
  with_server(() => {
    team = loaded()
    resized = `{"boxes":[{"name":"east","ballots":100},{"name":"west","ballots":99}]}`
    expect team.official.put("{team.path}/boxes", resized).status() == 204
    shown = team.official.get("{team.path}/boxes")
    expect shown.json_at("boxes.0.has_records") == "true"
    expect shown.json_at("boxes.1.has_records") == "false"

    expect team.official.put("{team.path}/boxes", resized.replace("east", "north")).status() == 204
    expect team.official.get("{team.path}/boxes/east/records").status() == 404
  })
}

test "a box list that makes no sense is refused" {
  with_server(() => {
    team = appointed()
    too_many = List.filled_by(501, at => BallotBox { name: "{at}", ballots: 10_000 })
    for body in [
      two_boxes.replace("west", "EAST"),
      two_boxes.replace("west", "a/b"),
      two_boxes.replace("west", ".."),
      two_boxes.replace("west", "..;"),
      two_boxes.replace("100", "0"),
      json.object().put("boxes", too_many).finish(),
      `{"boxes":[]}`,
    ] {
      expect team.official.put("{team.path}/boxes", body).status() == 400
    }
  })
}

test "a box with an odd name can still be loaded" {
  with_server(() => {
    team = appointed()
    for name in [
      "Ward 3 #2?", "100%", "%2F", "Åre", "a;b", "%2e%2e", "a%2F..", ";a", "a..", "a+b",
    ] {
      listed = two_boxes.replace("west", name)
      expect team.official.put("{team.path}/boxes", listed).status() == 204
      expect team.load(name.percent_encode(), spring_records).status() == 204
    }
  })
}

test "records have to fit their box and the contests" {
  with_server(() => {
    team = loaded()
    expect team.load("north", spring_records).status() == 404
    expect refusal(team.load("east", `{"ballots":[{}]}`)) == "409 wrong_count"
    expect team.load("east", records_by(_ => `{}`, 10_001)).status() == 400
    for bad in [`{"Judge":[]}`, `{"Mayor":["Cy"]}`, `{"Mayor":["Ada","Ada"]}`] {
      reply = team.load("east", `{"ballots":[{},` + bad + `]}`)
      expect refusal(reply) == "400 bad_marks" and reply.text_at("field") == "ballots[1]"
    }

    expect team.load("east", `{"ballots":[{"Mayor":["Ada"],"Mayor":["Ben"]}]}`).status() == 400
  })
}

// The server refuses a path that has one of these, so its records could never be loaded.
test "a box can't have a name with only a dot or two after a semicolon" {
  with_server(() => {
    team = appointed()
    for name in ["Ward 3;.", "a;..", "a;.;b"] {
      listed = two_boxes.replace("west", name)
      expect team.official.put("{team.path}/boxes", listed).status() == 400
    }
  })
}

// These mean something in a path, apart from the letter.
const path_parts: List<Text> = ["a", ".", "..", ";", "/", "\\", "%2e", "?", " "]

test "any box that can be listed can be loaded and read back" {
  set_time_limit(2m)
  with_server(() => {
    team = appointed()
    first = each(path_parts)
    endings = path_parts + path_parts.flat_map(second => path_parts.map(third => second + third))
    for name in [first] + endings.map(ending => first + ending) {
      listed = `{"boxes":[{"name":` + json.quote(name) + `,"ballots":1}]}`
      status = team.official.put("{team.path}/boxes", listed).status()
      if status == 400 { continue }

      (path, records) = ("{team.path}/boxes/{name.percent_encode()}/records", `{"ballots":[{}]}`)
      expect status == 204 and team.official.put(path, records).status() == 204
      expect team.official.get(path).body == records
    }
  })
}

fn has_records(team: Team) -> Bool {
  team.official.get("{team.path}/boxes").json_at("boxes.0.has_records") == "true"
}

fn load_part(team: Team, from: Int, body: Str) -> Reply {
  team.official.put("{team.path}/boxes/east/records?from={from}", body)
}

fn east_of(ballots: Int) -> Text { `{"boxes":[{"name":"east","ballots":` + "{ballots}" + `}]}` }

type Few = Int where 0 <= it <= 4
data SentPart { kept: Few, are_for_ada: List<Bool> } where are_for_ada.size <= 4

test "a part replaces the records from its position on" (parts: [SentPart; 8]) {
  with_server(() => {
    team = appointed()
    _ = team.official.put("{team.path}/boxes", east_of(4))
    expect load_part(team, 1, `{"ballots":[]}`).status() == 204

    var model = List<Text>()
    for SentPart { kept, are_for_ada } in parts {
      sent = are_for_ada.map(is_hers => if is_hers { "{for_ada}" } else { "{for_ben}" })
      reply = load_part(team, kept + 1, records_by(position => sent[position - 1], sent.size))
      if kept > model.size {
        expect refusal(reply) == "409 records_missing"
      } else if kept + sent.size > 4 {
        expect refusal(reply) == "409 wrong_count"
      } else {
        expect reply.status() == 204
        model = model[..kept] + sent
      }

      shown = team.official.get("{team.path}/boxes/east/records?from={kept + 1}")
      expect shown.json_at("ballots") == "[{model[min(kept, model.size)..].join(",")}]"
      expect has_records(team) == (model.size == 4)
    }
  })
}

// The records that are loaded already add up to the reported votes, since the last is blank.
test "a box that's partly loaded holds up the lock, and is kept only while its size is" {
  with_server(() => {
    team = appointed()
    for observer, piece in team.pieces { _ = team.seal(observer, piece) }
    _ = team.official.put("{team.path}/boxes", east_of(201))
    expect load_part(team, 1, spring_records).status() == 204
    expect load_part(team, 101, spring_records).status() == 204
    expect refusal(team.lock()) == "409 records_missing"

    is_resized = each(false, true)
    _ = team.official.put("{team.path}/boxes", east_of(if is_resized { 200 } else { 201 }))
    expect not has_records(team)
    last = load_part(team, 201, `{"ballots":[{}]}`)
    expect (last.status(), team.lock().status()) == if is_resized { (409, 409) } else { (204, 204) }
  })
}

test "a box that's loaded in parts can be locked once it's whole and adds up" {
  with_server(() => {
    team = scenes.with_one_board(elections.unanimous(6))
    expect team.list_boxes(none).status() == 204
    for observer, piece in team.pieces { expect team.seal(observer, piece).status() == 204 }
    expect refusal(team.load("east", all_for_ada(4))) == "409 wrong_count"
    expect load_part(team, 1, all_for_ada(4)).status() == 204 and not has_records(team)
    expect refusal(team.lock()) == "409 records_missing"
    expect refusal(load_part(team, 6, all_for_ada(1))) == "409 records_missing"
    expect refusal(load_part(team, 5, all_for_ada(3))) == "409 wrong_count"

    one_blank = elections.body_of([elections.blank, for_ada, for_ada])
    expect load_part(team, 4, one_blank).status() == 204 and has_records(team)
    expect refusal(team.lock()) == "409 totals_differ"
    expect load_part(team, 4, all_for_ada(3)).status() == 204 and team.lock().status() == 204
  })
}

fn all_for_ada(count: Int) -> Text { records_by(_ => for_ada, count) }
