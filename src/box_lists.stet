// An audit's list of boxes, and which of them hold each contest's ballots. A contest is given by
// its position in the audit's terms, and a box by its position in the list.
import json { Json }
import server/store
import ./names { Name }

pub const max_boxes = 10_000
pub const max_box_size = 10_000

// A box's name is one part of a URL's path, and the server refuses a part that could pass for "..".
pub type BoxName = Name
  where not it.has('/') and not it.has('\\') and not it.starts_with("."),
    "can't have a slash, or begin with a dot"

// The server also splits a path at each semicolon. This isn't in BoxName's `where`, which names
// that are already stored have to meet.
pub fn fits_in_a_path(name: BoxName) -> Bool {
  name.split(';').all(part => part != "." and part != "..")
}

pub type BoxSize = Int where 1 <= it <= max_box_size
pub data BallotBox { name: BoxName, ballots: BoxSize }
pub BallotBox is Json

pub type Boxes = List<BallotBox> where 1 <= it.size <= max_boxes, "must have 1 to 10,000 boxes"

pub fn ballot_count(boxes: [BallotBox]) -> Int { boxes.sum(box => box.ballots) }

// Its boxes are in the order in which they were sent.
pub data LocalContest { contest: Int, boxes: List<Int> }

// A contest that isn't local is in every box.
pub data BoxList { boxes: List<BallotBox> = [], local_contests: List<LocalContest> = [] }
  where local_contests.all(local => local.boxes.all(box => 0 <= box < boxes.size))

pub BoxList is store.Row {
  version = 2
  fn upgrade(take old: List<BallotBox>) -> BoxList { BoxList { boxes: old } }
}

// For each box, whether it holds the contest's ballots.
pub fn BoxList.coverage(self, contest: Int) -> List<Bool> {
  claim result.size == @boxes.size
  claim every box, is_held in result { is_held == @holds(box, contest) }

  local = @local_contests.first_where(each => each.contest == contest)
    else return List.filled(@boxes.size, true)
  var held = List.filled(@boxes.size, false)
  for box in local.boxes {
    invariant held.size == @boxes.size

    held[box] = true
  }

  held
}

pub spec fn BoxList.holds(self, box: Int, contest: Int) -> Bool {
  local = @local_contests.first_where(each => each.contest == contest) else return true
  local.boxes.has(box)
}

pub fn BoxList.boxes_of(self, contest: Int) -> List<BallotBox> {
  claim result == @own_boxes(contest, @boxes.size)

  var own = List<BallotBox>()
  for box, is_held in @coverage(contest) {
    if is_held { own.push(@boxes[box]) }
  }

  own
}

// The ballots in a contest's boxes, which is its N.
pub fn BoxList.ballot_count(self, contest: Int) -> Int {
  claim result == @own_boxes(contest, @boxes.size).sum(box => box.ballots)

  var total = 0
  for box, is_held in @coverage(contest) {
    invariant total == @own_boxes(contest, box).sum(own => own.ballots)

    if is_held { total += @boxes[box].ballots }
  }

  total
}

// Of the list's first `count` boxes, those that hold the contest.
pub spec fn BoxList.own_boxes(self, contest: Int, count: Int) -> [BallotBox] {
  if count <= 0 or count > @boxes.size { return [] }
  earlier = @own_boxes(contest, count - 1)
  if @holds(count - 1, contest) { earlier + [@boxes[count - 1]] } else { earlier }
}

pub spec fn BoxList.have_same_boxes(self, one: Int, other: Int) -> Bool {
  every box in 0..@boxes.size { @holds(box, one) == @holds(box, other) }
}

// So a sample that's drawn from one contest's boxes is drawn from just those of the other.
pub proof fn same_boxes_give_one_list(listed: BoxList, one: Int, other: Int, count: Int) {
  require listed.have_same_boxes(one, other)

  claim listed.own_boxes(one, count) == listed.own_boxes(other, count)
}

// The boxes whose records still fit: the earlier list had them at the same size, and they've lost
// none of their contests.
pub fn BoxList.boxes_kept_from(self, earlier: BoxList) -> List<BallotBox> {
  earlier_places = places_by_name(earlier.boxes)
  changes =
    @local_contests.map(local => (earlier.coverage(local.contest), @coverage(local.contest)))
  var kept = List<BallotBox>()
  for place, box in @boxes {
    was_at = earlier_places.get(box.name) else continue
    has_lost_one = changes.any(((held, holds)) => held[was_at] and not holds[place])
    if earlier.boxes[was_at].ballots == box.ballots and not has_lost_one { kept.push(box) }
  }

  kept
}

pub fn places_by_name(boxes: [BallotBox]) -> Map<Text, Int> {
  var places = Map<Text, Int>()
  for place, box in boxes { places[box.name] = place }
  places
}
