// Each contest comes to its own end.
import server/scenarios
import ./county { ada_and_eve, ada_and_fay, mayor_in_town }
import ./elections { Election, ada_against_ben, box_of, for_ada, for_ben }
import ./replies { refusal, two_overs }
import ./scenes { Team, missing, seen, with_server }
import ./seeds

with scenarios

test "a contest is open from the start, and has the ballots of its own boxes" {
  with_server(() => {
    audit = county.appointed()
    expect audit.statuses() == ["open at 0 of 0", "open at 0 of 0"]
    audit.load_all()
    expect audit.statuses() == ["open at 0 of 200", "open at 0 of 60"]
  })
}

test "a contest that's too close goes to a full count, and the other is still audited" {
  with_server(() => {
    is_local = each(false, true)
    audit =
      county.drawn(county.election(if is_local { some(mayor_in_town) } else { none }, for_eve: 31))
    mayor = "full_count (too_close) at 0 of {if is_local { 60 } else { 200 }}"
    expect audit.statuses() == ["open at 5 of 200", mayor] and audit.phase() == "reading"
    expect audit.pulled(1) == "east 25, east 57, east 71, east 127, town 11"
    expect audit.get("/rounds/0").status() == 404

    closed = audit.finish(1)
    expect two_overs(closed) == ["Ada 0"] and audit.statuses() == ["confirmed at 5 of 200", mayor]
    expect closed.text_at("decision") == "full_count" and audit.phase() == "full_count"
  })
}

test "if every contest is too close, there's no round" {
  with_server(() => {
    audit = county.drawn(county.election(none, max_draws: 4))
    expect audit.statuses() == List.filled(2, "full_count (too_close) at 0 of 200")
    expect audit.phase() == "full_count" and audit.get().int_at("rounds") == 0
  })
}

test "a tie ends at the last reveal, which still shows the seed" {
  with_server(() => {
    east = box_of("east", 200, position => if position <= 100 { for_ada } else { for_ben })
    audit = scenes.with_one_board(Election { terms: ada_against_ben(100, 100), boxes: [east] })
    audit.load_and_draw()
    expect audit.phase() == "full_count" and audit.get().int_at("rounds") == 0
    expect audit.statuses() == ["full_count (too_close) at 0 of 200"]
    expect audit.get("/seed").text_at("seed") == seeds.hash("apple\npear")
    expect audit.get("/rounds/1").status() == 404
    expect refusal(audit.official.post("{audit.path}/full-count", "")) == "409 wrong_phase"
  })
}

test "a contest is confirmed while another that shares its sample goes on" {
  with_server(() => {
    audit =
      county.drawn(county.election(each(none, some(`[{"name":"Mayor","boxes":["town","east"]}]`))))
    first = audit.finish(1, but: [("east 25", missing)])
    expect audit.draws_of(1, "east 113") == `[20,29] {"Governor":[20,29],"Mayor":[20,29]}`
    expect (first.int_at("sample_size"), first.int_at("ballots")) == (40, 37)
    expect first.text_at("decision") == "enlarge"
    expect audit.statuses() == ["confirmed at 40 of 200", "open at 84 of 200"]

    for pull in audit.pulls(audit.official, 2) { expect pull.draws_by_contest.keys() == ["Mayor"] }

    second = audit.finish(2)
    expect (second.int_at("sample_size"), second.int_at("ballots")) == (84, 31)
    expect second.text_at("decision") == "confirm" and two_overs(second) == ["Eve 1"]
    expect audit.statuses() == ["confirmed at 40 of 200", "confirmed at 84 of 200"]
    expect audit.get("/rounds/1").body == first.body
  })
}

test "an order before the seed is known ends every contest" {
  with_server(() => {
    audit = county.appointed()
    audit.load_all()
    audit.seal_and_lock()
    expect audit.official.post("{audit.path}/full-count", "").status() == 204
    expect audit.statuses()
      == ["full_count (ordered) at 0 of 200", "full_count (ordered) at 0 of 60"]
  })
}

test "a stray sends its contest to a full count at the close, though its winner passes" {
  with_server(() => {
    audit = county.drawn()
    path = "{audit.path}/readings/east/25"
    expect audit.boards[0].put(path, seen(ada_and_eve)).status() == 204
    expect audit.statuses() == ["open at 5 of 200", "open at 11 of 60"]
    expect not audit.get("/rounds/1").contains("strays")

    closed = audit.finish(1, but: [("east 25", seen(ada_and_eve))])
    expect closed.json_at("strays") == `{"Mayor":1}` and closed.text_at("decision") == "full_count"
    expect closed.text_at("winners.1.name") == "Eve"
      and closed.json_at("winners.1.passes") == "true"
    expect audit.statuses() == ["confirmed at 5 of 200", "full_count (stray_ballot) at 11 of 60"]
    expect audit.get("/rounds/1/comparisons").json_at("comparisons.0.reading.marks") == ada_and_eve
  })
}

test "a stray that's corrected before the close, or a blank contest, is none" {
  with_server(() => {
    audit = county.drawn()
    path = "{audit.path}/readings/east/25"
    expect audit.boards[0].put(path, seen(ada_and_eve)).status() == 204
    closed = audit.finish(1, but: [("east 25", seen(`{"Governor":["Ada"],"Mayor":[]}`))])
    expect closed.json_at("strays") == `{}` and closed.text_at("decision") == "confirm"
  })
}

test "a stray in a contest that has ended is shown, and changes nothing" {
  with_server(() => {
    audit = county.drawn()
    expect audit.finish(1, but: [("east 25", missing)]).json_at("strays") == `{}`
    expect audit.statuses() == ["open at 10 of 200", "confirmed at 11 of 60"]
    expect audit.pulled(2) == "east 38, east 64, east 91, east 128, town 54"

    closed = audit.finish(2, but: [("east 38", seen(ada_and_fay))])
    expect closed.json_at("strays") == `{"Mayor":1}` and closed.text_at("decision") == "confirm"
    expect audit.statuses() == ["confirmed at 10 of 200", "confirmed at 11 of 60"]
  })
}

// The same marks, as they're read at each of these positions in east.
fn in_east(positions: [Int], marks: Str) -> List<(Text, Text)> {
  positions.map(position => ("east {position}", seen(marks)))
}

test "a stray stops its sample from growing, and counts only in its own round" {
  with_server(() => {
    audit = county.drawn()
    overvotes = in_east([25, 57, 71, 127], `{"Governor":["Ada"],"Mayor":["Eve","Fay"]}`)
    first = audit.finish(1, but: overvotes + [("town 11", missing)])
    expect first.json_at("strays") == `{"Mayor":4}` and first.text_at("decision") == "enlarge"
    expect audit.statuses() == ["open at 10 of 200", "full_count (stray_ballot) at 11 of 60"]

    second = audit.finish(2)
    expect second.int_at("sample_size") == 21 and second.json_at("strays") == `{}`
    expect second.text_at("decision") == "full_count"
  })
}

// Mayor was confirmed in round 1. Round 2 is open, and its four ballots from east have strays.
fn with_late_strays() -> Team {
  audit = county.drawn()
  expect audit.finish(1, but: [("east 25", missing)]).text_at("decision") == "enlarge"
  audit.read_as_recorded(2, but: in_east([38, 64, 91, 128], ada_and_fay))
  audit
}

test "a contest with a stray after it was confirmed has a warning, once that round closes" {
  with_server(() => {
    audit = with_late_strays()
    expect audit.strays() == ["0", "0"]
    expect audit.close(2).text_at("decision") == "confirm"
    expect audit.strays() == ["0", "4 (late_stray)"] and audit.phase() == "confirmed"
    expect audit.statuses() == ["confirmed at 10 of 200", "confirmed at 11 of 60"]
  })
}

test "the strays of a round that a full count cuts short aren't counted" {
  with_server(() => {
    audit = with_late_strays()
    expect audit.official.post("{audit.path}/full-count", "").status() == 204
    expect audit.strays() == ["0", "0"]
  })
}

test "strays add up over the rounds, and a contest that's to be counted has no warning" {
  with_server(() => {
    audit = county.drawn()
    first = audit.finish(1, but: [("east 25", seen(ada_and_fay)), ("east 57", missing)])
    expect first.text_at("decision") == "enlarge"
    expect audit.statuses()[1] == "full_count (stray_ballot) at 11 of 60"
    expect audit.strays() == ["0", "1"]
    expect audit.finish(2, but: [("east 38", seen(ada_and_fay))]).text_at("decision")
      == "full_count"
    expect audit.strays() == ["0", "2"]
  })
}
