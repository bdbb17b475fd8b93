// Each contest comes to its own end.
import server/scenarios
import ./county { mayor_in_town, two_overs }
import ./scenes { with_server }

with scenarios

test "a contest is open from the start, and has the ballots of its own boxes" {
  with_server(() => {
    audit = county.appointed()
    expect audit.statuses() == ["open at 0 of 0", "open at 0 of 0"]
    audit.load()
    expect audit.statuses() == ["open at 0 of 200", "open at 0 of 60"]
  })
}

test "a contest that's too close goes to a full count, and the other is still audited" {
  with_server(() => {
    is_local = each(false, true)
    audit = county.drawn(if is_local { some(mayor_in_town) } else { none }, for_eve: 31)
    mayor = "full_count (too_close) at 0 of {if is_local { 60 } else { 200 }}"
    expect audit.statuses() == ["open at 5 of 200", mayor] and audit.team.phase() == "reading"
    expect audit.pulled(1) == "east 25, east 57, east 71, east 127, town 11"
    expect audit.get("/rounds/0").status() == 404

    closed = audit.finish(1)
    expect two_overs(closed) == ["Ada 0"] and audit.statuses() == ["confirmed at 5 of 200", mayor]
    expect closed.text_at("decision") == "full_count" and audit.team.phase() == "full_count"
  })
}

test "if every contest is too close, there's no round" {
  with_server(() => {
    audit = county.drawn(none, max_draws: 4)
    expect audit.statuses() == List.filled(2, "full_count (too_close) at 0 of 200")
    expect audit.team.phase() == "full_count" and audit.get().int_at("rounds") == 0
  })
}

test "a contest is confirmed while another that shares its sample goes on" {
  with_server(() => {
    audit = county.drawn(each(none, some(`[{"name":"Mayor","boxes":["town","east"]}]`)))
    first = audit.finish(1, "east 25")
    expect audit.draws_of(1, "east 113") == `[20,29] {"Governor":[20,29],"Mayor":[20,29]}`
    expect (first.int_at("sample_size"), first.int_at("ballots")) == (40, 37)
    expect first.text_at("decision") == "enlarge"
    expect audit.statuses() == ["confirmed at 40 of 200", "open at 84 of 200"]

    for pull in audit.team.pulls(audit.team.official, 2) {
      expect pull.draws_by_contest.keys() == ["Mayor"]
    }

    second = audit.finish(2)
    expect (second.int_at("sample_size"), second.int_at("ballots")) == (84, 31)
    expect second.text_at("decision") == "confirm" and two_overs(second) == ["Eve 1"]
    expect audit.statuses() == ["confirmed at 40 of 200", "confirmed at 84 of 200"]
    expect audit.get("/rounds/1").body == first.body
  })
}

test "an order before the seed is known ends every contest" {
  with_server(() => {
    audit = county.appointed()
    audit.load()
    audit.team.seal_and_lock()
    expect audit.team.official.post("{audit.team.path}/full-count", "").status() == 204
    expect audit.statuses()
      == ["full_count (ordered) at 0 of 200", "full_count (ordered) at 0 of 60"]
  })
}
