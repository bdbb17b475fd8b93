// Drawing ballots from a list of boxes. This is Rivest's SHA-256 sampler, so that anyone can repeat
// a draw with other software.
import sha256
import ./box_lists { BallotBox, Boxes }

// Where a paper ballot is. The first in a box has position 1.
pub data Location { box: Text, position: Int }

// `ends[i]` is the number of ballots in `boxes[i]` and all the boxes before it.
pub type Sampler { pub readonly seed: Text, pub readonly boxes: Boxes, ends: List<Int> }
  claim @ends.size == @boxes.size
  claim every at in 0..@boxes.size { @ends[at] == ballots_in(@boxes[..at + 1]) }

// The boxes are put in the order of their names, so it doesn't matter how they were listed.
pub fn Sampler.new(seed: Str, listed: Boxes) -> Sampler uses nothing {
  claim result.seed == seed and is_permutation(result.boxes, listed)
  claim every at in 1..result.boxes.size { result.boxes[at - 1].name <= result.boxes[at].name }

  boxes = listed.sorted_by(box => box.name[..])
  var ends = List<Int>(), total = 0
  for at, box in boxes {
    invariant ends.size == at and total == ballots_in(boxes[..at])

    total += box.ballots
    ends.push(total)
  }

  Sampler { seed, boxes, ends }
}

// Draws are numbered from 1, and two of them may pick the same ballot.
pub fn Sampler.draw(self, number: Int) -> Location uses nothing {
  claim never panics
  claim is_ballot_number(
    result,
    big_endian(sha256.sha256("{@seed},{number}")) % ballots_in(@boxes),
    @boxes,
  )

  total = @ends[@ends.size - 1]

  // This reads the hash as one big-endian number, modulo the total.
  hash = sha256.sha256("{@seed},{number}")
  var index = 0
  for at, byte in hash {
    invariant index == big_endian(hash[..at]) % total

    index = (index * 256 + Int(byte)) % total
  }

  @locate(index)
}

fn Sampler.locate(self, index: Int) -> Location {
  proved require 0 <= index < ballots_in(@boxes)
  claim is_ballot_number(result, index, @boxes)

  at = @ends.partition_point(end => end <= index)
  box = @boxes[at]
  Location { box: box.name, position: index - (@ends[at] - box.ballots) + 1 }
}

pub spec fn Sampler.picks(self, number: Int, box: Str, position: Int) -> Bool {
  @pick(number) is some(place) and place.box == box and place.position == position
}

// A proof reads a call that doesn't return as none, so a spec can call this in place of `draw`.
fn Sampler.pick(self, number: Int) -> Location? { @draw(number) }

// Counting from 0 through the boxes in their order, the ballot at `place` has this index.
spec fn is_ballot_number(place: Location, index: Int, boxes: [BallotBox]) -> Bool {
  any at, box in boxes {
    box.name == place.box
      and 1 <= place.position <= box.ballots
      and index == ballots_in(boxes[..at]) + place.position - 1
  }
}

spec fn ballots_in(boxes: [BallotBox]) -> Int { boxes.sum(box => box.ballots) }

// A board is never sent for a ballot that isn't there.
pub proof fn a_draw_lands_on_a_listed_ballot(seed: Str, listed: Boxes, number: Int) {
  claim if Sampler(seed, listed).draw(number) returns place {
    any box in listed { box.name == place.box and 1 <= place.position <= box.ballots }
  }
}

// No two boxes have the same name, which the route that loads them checks.
pub proof fn the_order_of_the_list_is_ignored(seed: Str, listed: Boxes, shuffled: Boxes) {
  require is_permutation(listed, shuffled)
  require every one in listed {
    every other in listed { one.name != other.name or one == other }
  }

  claim identical(Sampler(seed, listed), Sampler(seed, shuffled))

  (first, second) = (Sampler(seed, listed), Sampler(seed, shuffled))
  permutation_sorted(first.boxes, second.boxes, (one, other) => one.name < other.name)
}
