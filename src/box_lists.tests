import tasks
import server/scenarios
import ./county { mayor_in_town }
import ./elections { records_by }
import ./replies { refusal }
import ./scenes { Team, with_server }

with scenarios

fn boxes_with_records(audit: Team) -> List<Text> {
  shown = audit.get("/boxes")
  [0, 1]
    .filter(at => shown.json_at("boxes.{at}.has_records") == "true")
    .map(at => shown.text_at("boxes.{at}.name"))
}

test "local contests are shown as they were sent, until a new list replaces them" {
  with_server(() => {
    audit = county.appointed()
    expect audit.get("/boxes").json_at("local_contests") == "[]"
    sent = `[{"name":"Mayor","boxes":["town","east"]},{"name":"Governor","boxes":["east"]}]`
    expect audit.list_boxes(sent).status() == 204
    expect audit.get("/boxes").json_at("local_contests") == sent
    expect audit.list_boxes(each(none, some("[]"))).status() == 204
    expect audit.get("/boxes").json_at("local_contests") == "[]"
  })
}

test "local contests that make no sense are refused, and change nothing" {
  with_server(() => {
    audit = county.appointed()
    audit.load_all()
    before = audit.get("/boxes").body
    for bad in [
      `[{"name":"Dog catcher","boxes":["town"]}]`,
      `[{"name":"mayor","boxes":["town"]}]`,
      `[{"name":"","boxes":["town"]}]`,
      `[{"name":"Mayor","boxes":["town"]},{"name":"Mayor","boxes":["east"]}]`,
      `[{"name":"Mayor","boxes":[]}]`,
      `[{"name":"Mayor","boxes":["north"]}]`,
      `[{"name":"Mayor","boxes":["town","a/b"]}]`,
      `[{"name":"Mayor","boxes":["town","town"]}]`,
    ] {
      expect refusal(audit.list_boxes(bad)) == "400 bad_local_contests"
      expect audit.get("/boxes").body == before
    }
  })
}

test "a record can't have a mark in a contest that isn't in its box" {
  with_server(() => {
    audit = county.appointed()
    audit.load_all()
    path = "{audit.path}/boxes/east/records"
    before = audit.official.get(path).body
    for stray in [`{"Mayor":["Eve"]}`, `{"Mayor":["Eve","Fay"]}`] {
      whole = audit.load("east", records_by(at => if at == 3 { stray } else { `{}` }, 140))
      expect refusal(whole) == "400 bad_marks" and whole.text_at("field") == "ballots[2]"
      for query in ["", "?from=140"] {
        reply = audit.official.put("{path}{query}", records_by(_ => stray, 1))
        expect refusal(reply) == "400 bad_marks"
      }
    }

    expect audit.official.get(path).body == before
    expect audit.load("east", records_by(_ => `{"Mayor":[]}`, 140)).status() == 204
  })
}

test "a new list drops the records of a box that loses a contest, and no others" {
  with_server(() => {
    audit = county.appointed()
    audit.load_all()
    for local_contests in [some(mayor_in_town), none] {
      expect audit.list_boxes(local_contests).status() == 204
      expect boxes_with_records(audit) == ["east", "town"]
    }

    expect audit.list_boxes(mayor_in_town).status() == 204
    expect boxes_with_records(audit) == ["town"]

    // A box is known by its name, and not by its place in the list.
    turned =
      `{"boxes":[{"name":"town","ballots":60},{"name":"east","ballots":140}],"local_contests":`
    for (local_to, kept) in [("town", 1), ("east", 0)] {
      body = turned + mayor_in_town.replace("town", local_to) + "}"
      expect audit.official.put("{audit.path}/boxes", body).status() == 204
      expect boxes_with_records(audit).size == kept
    }
  })
}

test "records that race with a new list never leave a stray" {
  with_server(() => {
    audit = county.appointed()
    expect audit.list_boxes(none).status() == 204
    marked = records_by(_ => `{"Mayor":["Eve"]}`, 140)
    statuses = simulate(only: [], () => tasks.map_index(2, at => {
      reply = if at == 0 { audit.load("east", marked) } else { audit.list_boxes(mayor_in_town) }

      reply.status()
    }))

    expect [204, 400].has(statuses[0]) and statuses[1] == 204
    expect boxes_with_records(audit).is_empty()
  })
}

test "a contest's boxes can't change after the lock" {
  with_server(() => {
    audit = county.appointed()
    audit.load_all()
    audit.seal_and_lock()
    expect refusal(audit.list_boxes(none)) == "409 wrong_phase"
    expect audit.get("/boxes").json_at("local_contests") == mayor_in_town
  })
}
