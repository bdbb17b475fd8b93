import json { Json }
import server/scenarios { Reply }
import ./county { ada, ada_and_eve, ada_and_fay }
import ./elections { Election, blank, box_of }
import ./replies { refusal, two_overs }
import ./scenes { Team, missing, seen, with_server }

with scenarios

const ada_and_ben = `{"Governor":["Ada","Ben"]}`
const only = "only=discrepancies"

// The county's usual records, but for three overvotes and a blank.
fn with_odd_records() -> Election {
  var election = county.election()
  election.terms = election.terms.replace(`"votes":200`, `"votes":196`)
  election.boxes[0] = box_of("east", 140, position => match position {
    23 | 28 | 57 => ada_and_ben
    26 => blank
    else => ada
  })

  election
}

fn drawn() -> Team {
  audit = county.drawn(with_odd_records())
  expect audit.pulled(1)
    == "east 25, east 57, east 71, east 127, town 4, town 7, town 11, "
      + "town 28, town 34, town 45, town 52, town 57, town 58"
  audit
}

fn closed_with(odd: [(Text, Text)]) -> Team {
  audit = drawn()
  expect audit.finish(1, but: odd).status() == 200
  audit
}

fn Team.comparisons(self, query: Str = "", round: Int = 1) -> Reply {
  @official.get("{@path}/rounds/{round}/comparisons?{query}")
}

data Entry { box: Text, position: Int, differs: List<Text>, look_alikes: List<Int> }
data Listed is Json { comparisons: List<Entry>, next: Text? }

fn listed_in(reply: Reply) -> Listed {
  json.try_decode<Listed>(reply.body) else panic("that isn't a list of comparisons")
}

// Each entry's place, `differs` and `look_alikes`, as in "town 45 [Mayor] [46, 47]".
fn entries(reply: Reply) -> List<Text> {
  listed_in(reply).comparisons.map(each => {
    "{each.box} {each.position} [{each.differs.join(", ")}] {each.look_alikes}"
  })
}

// The entries that have anything in a list.
fn flagged(reply: Reply) -> List<Text> {
  entries(reply).filter(each => not each.ends_with(" [] []"))
}

test "neither the order of marks nor a contest that's left out makes a difference" {
  with_server(() => {
    audit = closed_with([("east 57", seen(`{"Governor":["Ben","Ada"],"Mayor":[]}`))])
    expect entries(audit.comparisons()).size == 13 and flagged(audit.comparisons()).is_empty()
  })
}

fn two_misread_and_one_missing() -> Team {
  closed_with([
    ("town 45", seen(ada_and_fay)),
    ("town 52", seen(ada_and_eve)),
    ("town 57", missing),
  ])
}

test "misread ballots differ, a missing one doesn't, and all count as they were entered" {
  with_server(() => {
    audit = two_misread_and_one_missing()
    expect flagged(audit.comparisons()) == ["town 45 [Mayor] [46, 47]", "town 52 [Mayor] []"]
    expect entries(audit.comparisons()).has("town 57 [] []")

    closed = audit.get("/rounds/1")
    expect closed.text_at("winners.1.name") == "Eve" and closed.text_at("decision") == "enlarge"
    expect closed.json_at("winners.1.errors")
      == `{"two_over":2,"one_over":0,"one_under":0,"two_under":1}`
  })
}

test "a contest whose sample didn't draw the ballot can differ, and so can a stray" {
  with_server(() => {
    audit = closed_with([
      ("town 45", seen(`{"Mayor":["Fay"],"Governor":["Ben"]}`)),
      ("east 71", seen(ada_and_eve)),
    ])
    expect flagged(audit.comparisons()) == ["east 71 [Mayor] []", "town 45 [Governor, Mayor] []"]
  })
}

test "a vote differs from an overvote and from a blank, which each have their look-alike" {
  with_server(() => {
    // East 28 is an overvote too, but it's too far away.
    (marks, look_alike) = each((ada_and_ben, 23), (`{"Governor":[]}`, 26))
    audit = closed_with([("east 25", seen(marks))])
    expect flagged(audit.comparisons()) == ["east 25 [Governor] [{look_alike}]"]
  })
}

test "an overvote differs from a blank, though that's no error" {
  with_server(() => {
    audit = closed_with([("east 57", seen(`{}`))])
    expect flagged(audit.comparisons()) == ["east 57 [Governor] []"]
    expect entries(audit.comparisons(only)) == ["east 57 [Governor] []"]
    expect two_overs(audit.get("/rounds/1")) == ["Ada 0", "Eve 0"]
  })
}

test "an overvote differs from a vote, which all four neighbors have" {
  with_server(() => {
    audit = closed_with([("east 57", seen(ada))])
    expect flagged(audit.comparisons()) == ["east 57 [Governor] [55, 56, 58, 59]"]
  })
}

test "a contest that has ended can differ" {
  with_server(() => {
    audit = closed_with([("town 57", missing)])
    expect audit.statuses()[0].starts_with("confirmed")
    audit.read_as_recorded(2, but: [("town 15", seen(`{"Governor":["Ben"],"Mayor":["Eve"]}`))])
    expect audit.close(2).status() == 200
    expect flagged(audit.comparisons(round: 2)) == ["town 15 [Governor] []"]
  })
}

test "an overvote differs from another overvote" {
  candidates = ["Ada", "Ben", "Cy"].map(name => contests.Candidate { name, votes: 0 })
  expect differs([0b011], :found([0b110]), [Contest { name: "Mayor", candidates }]) == ["Mayor"]
}

test "a round that was read as recorded has no discrepancies, and no next page" {
  with_server(() => {
    audit = closed_with([("east 57", seen(`{"Governor":["Ben","Ada"],"Mayor":[]}`))])
    expect audit.comparisons(only).body == `{"comparisons":[]}`
  })
}

test "any other value of `only` is refused" {
  with_server(() => {
    audit = closed_with([])
    for value in ["all", "", "Discrepancies", "discrepancies,all", "discrepancies&only=all"] {
      expect audit.comparisons("only={value}").status() == 400
    }
  })
}

test "the discrepancies are the ballots that differ or are missing, in pages" {
  with_server(() => {
    audit = two_misread_and_one_missing()
    expected: List<Text> = ["town 45 [Mayor] [46, 47]", "town 52 [Mayor] []", "town 57 [] []"]
    expect entries(audit.comparisons(only)) == expected

    first = audit.comparisons("{only}&limit=2")
    second = audit.comparisons("{only}&limit=2&from={first.text_at("next")}")
    expect entries(first) == expected[..2] and entries(second) == expected[2..]
    expect listed_in(second).next is none
    expect listed_in(audit.comparisons("{only}&limit=3")).next is none
  })
}

test "each round has its own discrepancies once it has closed, even after a restart" {
  with_server(() => {
    audit = closed_with([("town 57", missing)])
    expect audit.pulled(2)
      == [2, 15, 16, 22, 33, 36, 38, 42, 47, 50, 59].map(position => "town {position}").join(", ")
    audit.read_as_recorded(2, but: [("town 2", seen(ada))])
    expect refusal(audit.comparisons(only, round: 2)) == "409 round_not_closed"
    expect audit.close(2).status() == 200

    scenarios.kill()
    scenarios.start([])

    // East 140 is recorded as town 2 was read, but it's in another box.
    expect entries(audit.comparisons(only, round: 2)) == ["town 2 [Mayor] []"]
    expect entries(audit.comparisons(only)) == ["town 57 [] []"]
  })
}

// Round 2 pulls town 47, and no round pulls town 46.
test "boards and observers are shown a look-alike only once a closed round has pulled it" {
  with_server(() => {
    audit = closed_with([("town 45", seen(ada_and_fay))])
    outsider = each(audit.boards[0], audit.observers[0])
    path = "{audit.path}/rounds/1/comparisons?{each("", only)}"
    expect audit.pulled(2).contains("town 47")
    audit.read_as_recorded(2)
    expect flagged(outsider.get(path)) == ["town 45 [Mayor] []"]

    expect audit.close(2).status() == 200
    expect flagged(outsider.get(path)) == ["town 45 [Mayor] [47]"]
    expect flagged(audit.official.get(path)) == ["town 45 [Mayor] [46, 47]"]
  })
}

test "look-alikes reach the ends of the box, and stop there" {
  with_server(() => {
    team = scenes.drawn("ann", elections.tiny(2, 3))
    team.read_round(1, _ => seen(`{}`))
    expect team.close(1).status() == 200
    expect entries(team.official.get("{team.path}/rounds/1/comparisons"))
      == ["east 3 [Mayor] [1, 4]"]
  })
}
