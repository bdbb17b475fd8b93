// Local contests as callers write them, such as {"name": "Mayor", "boxes": ["town"]}.
import error
import ./box_lists { BallotBox, BoxList, LocalContest }
import ./contests { Contest }

pub data NamedLocal { name: Text, boxes: List<Text> }

// Fails with 400, naming the entry that's at fault.
pub fn parse(named: [NamedLocal], boxes: [BallotBox], on_ballot: [Contest]) -> List<LocalContest> {
  places = box_lists.places_by_name(boxes)
  var locals = List<LocalContest>()
  for at, local in named {
    contest = on_ballot.find_where(each => each.name == local.name)
      else fail refusal(at, "names a contest that isn't in this audit")
    if locals.any(earlier => earlier.contest == contest) {
      fail refusal(at, "names a contest a second time")
    }

    own = local.boxes.filter_map(name => places.get(name))
    if own.size < local.boxes.size { fail refusal(at, "names a box that isn't in the list") }
    if Set.of(own).size < own.size { fail refusal(at, "names a box twice") }
    if own.is_empty() { fail refusal(at, "needs at least one box") }
    locals.push(LocalContest { contest, boxes: own })
  }

  locals
}

fn refusal(at: Int, take reason: error.Sentence) -> error.Error {
  error.with_field(error.bad_request(reason, code: "bad_local_contests"), "local_contests[{at}]")
}

pub fn describe(listed: BoxList, on_ballot: [Contest]) -> List<NamedLocal> {
  listed.local_contests.map(local => NamedLocal {
    name: on_ballot[local.contest].name,
    boxes: local.boxes.map(box => listed.boxes[box].name),
  })
}
