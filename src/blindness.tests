// Each of these plays one audit twice. Every record that no closed round drew differs between the
// two, and the boards and an observer have to be sent the same bytes in both.
import json
import server/scenarios { Reply, TestClient }
import server/two_worlds { Worlds }
import ./box_lists { BallotBox }
import ./drawing { Location, Sampler }
import ./elections { Election, for_ada, for_ben, records_by }
import ./scenes { Team, missing, seen, with_server }
import ./seeds

with scenarios

// Half of its 28 ballots are blank. Its first round draws four, and has some for each board.
const terms = `{"name":"Tiny","risk_limit_percent":40,"contests":[{"name":"Mayor","candidates":[{"name":"Ada","votes":14},{"name":"Ben","votes":0}]}]}`

const two_boxes: List<BallotBox> = [
  BallotBox { name: "east", ballots: 14 },
  BallotBox { name: "west", ballots: 14 },
]

fn every_ballot() -> List<Location> {
  two_boxes.flat_map(box => List.filled_by(box.ballots, at => Location {
    box: box.name,
    position: at + 1,
  }))
}

fn first_round() -> List<Location> {
  sampler = Sampler(seeds.hash(scenes.usual_pieces.join("\n")), copy two_boxes[..])
  List.filled_by(4, at => sampler.draw(at + 1))
}

// Ada gets half of the ballots in `shown`, and one half or the other of the rest. So the boxes'
// totals differ too.
fn load_records(team: Team, shown: [Location], is_flipped: Bool) -> Reply {
  hidden = every_ballot().filter(ballot => not shown.has(ballot))
  half = hidden.size / 2
  marked = shown[..shown.size / 2] + if is_flipped { hidden[half..] } else { hidden[..half] }
  replies = two_boxes.map(box => {
    marks_at =
      List.filled_by(box.ballots, at => marked.has(Location { box: box.name, position: at + 1 }))
    team.load(
      box.name,
      records_by(position => if marks_at[position - 1] { for_ada } else { `{}` }, box.ballots),
    )
  })

  replies[0]
}

// Opens the first round. The records of `shown` are the same in both worlds.
fn drawn_in(edit worlds: Worlds, shown: [Location]) -> Team {
  team = scenes.appointed("ann", Election { terms, boxes: [] })
  _ = team.official.put("{team.path}/boxes", json.object().put("boxes", two_boxes).finish())
  _ = worlds.secretly_either(
    owner: team.official,
    outsiders: outsiders_of(team),
    () => load_records(team, shown, false),
    () => load_records(team, shown, true),
  )

  team.seal_and_lock()
  team.reveal_all()
  for rest in ["boxes/east/records", "boxes/west/records"] {
    worlds.also_get(["{team.path}/{rest}"])
  }

  for round in 1..=2 {
    lists = ["/pulls", "/repeats", "/comparisons"].flat_map(list => ["{list}", "{list}?limit=1"])
    rests = lists + ["", "/comparisons?only=discrepancies"]
    worlds.also_get(rests.map(rest => "{team.path}/rounds/{round}{rest}"))
  }

  team
}

// Each board sends each kind of reading for every ballot, whether it's theirs, another's, closed or
// never drawn. After each kind, they and the observer look at the round. Last, they try every
// route.
fn probe(team: Team, round: Int) {
  is_open = team.phase() == "reading"
  for reading in ["{missing}", seen(`{}`), seen(for_ben), seen(for_ada)] {
    for board in team.boards {
      statuses = every_ballot().map(ballot => {
        board.put("{team.path}/readings/{ballot.box}/{ballot.position}", reading).status()
      })

      expect statuses.has(204) == is_open
    }

    for outsider in outsiders_of(team) {
      for rest in ["", "/pulls", "/comparisons"] {
        _ = outsider.get("{team.path}/rounds/{round}{rest}")
      }
    }
  }

  for outsider in outsiders_of(team) {
    for route in scenes.routes() { _ = route.send(outsider, team.path) }
  }
}

fn outsiders_of(team: Team) -> List<TestClient> { team.boards + [team.observers[0]] }

// `probe` sends today's writes to an audit. Those that two_worlds makes up take minutes here, so it
// only tries any new route. The last test has it try the rest on a smaller audit, but for readings.
fn compare_worlds(scene: concurrent fn(edit Worlds)) {
  two_worlds.run(with_server, scene, except: [
    "POST /join",
    "POST /login",
    "POST /logout",
    "POST /password",
    "PUT /officials/:name",
    "DELETE /officials/:name",
    "POST /audits",
    "DELETE /audits/:id",
    "POST /audits/:id/people",
    "DELETE /audits/:id/people/:name",
    "PUT /audits/:id/boxes",
    "PUT /audits/:id/boxes/:box/records",
    "PUT /audits/:id/seal",
    "POST /audits/:id/lock",
    "POST /audits/:id/reveal",
    "PUT /audits/:id/readings/:box/:position",
    "POST /audits/:id/rounds/:round/close",
    "POST /audits/:id/full-count",
  ])
}

fn enlarge(team: Team) {
  team.read_round(1, pull => if pull.draws.has(1) { missing } else { seen(for_ada) })
  expect team.close(1).text_at("decision") == "enlarge"
  expect team.boards[0].get("{team.path}/rounds/1/comparisons").int_at("comparisons.size") == 4
}

test "no reply in the first round depends on the records" {
  set_time_limit(10m)
  compare_worlds(worlds => probe(drawn_in(edit worlds, []), 1))
}

test "no reply in a second round depends on the records that the first didn't show" {
  set_time_limit(10m)
  compare_worlds(worlds => {
    team = drawn_in(edit worlds, first_round())
    enlarge(team)
    probe(team, 2)
  })
}

test "a round that a full count cuts short never shows its records" {
  set_time_limit(10m)
  compare_worlds(worlds => {
    team = drawn_in(edit worlds, first_round())
    enlarge(team)
    team.read_round(2, _ => seen(for_ada))
    expect team.official.post("{team.path}/full-count", "").status() == 204
    probe(team, 2)
  })
}

test "a confirmed audit keeps the records of the ballots that it never drew" {
  set_time_limit(10m)
  compare_worlds(worlds => {
    team = drawn_in(edit worlds, first_round())
    team.read_round(1, _ => seen(for_ada))
    expect team.close(1).text_at("decision") == "confirm"
    probe(team, 1)
  })
}

// Every ballot's record differs between the two worlds. The scene enters each kind of reading
// itself, since two_worlds makes up more requests for that route than a test can hold.
test "nothing that a board reads or does in an open round depends on the records" {
  set_time_limit(5m)
  two_worlds.run(
    with_server,
    worlds => {
      (one, other) = (elections.tiny(1, 2), elections.tiny(3, 4))
      team = scenes.appointed("ann", one)
      _ = team.list_boxes(none)
      _ = worlds.secretly_either(
        owner: team.official,
        outsiders: [team.boards[0]],
        () => team.load("east", elections.body_of(one.boxes[0].records)),
        () => team.load("east", elections.body_of(other.boxes[0].records)),
      )
      team.seal_and_lock()
      team.reveal_all()
      for reading in ["{missing}", seen(`{}`), seen(for_ben), seen(for_ada)] {
        team.read_round(1, _ => reading)
      }

      expect team.boards[0].delete("{team.path}/people/ann_board2").status() == 403
      expect team.pulls(team.boards[0], 1).size == 1
      worlds.also_get(
        ["boxes/east/records", "rounds/1", "rounds/1/pulls", "rounds/1/comparisons"].map(
          rest => "{team.path}/{rest}"
        )
      )
    },
    except: ["PUT /audits/:id/readings/:box/:position", "POST /password"],
  )
}
