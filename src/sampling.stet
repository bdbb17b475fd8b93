// Drawing ballots from a list of boxes. This is Rivest's SHA-256 sampler, so that anyone can repeat
// a draw with other software.
import json { Json }
import sha256
import ./names { Name }

pub const max_boxes = 10_000
pub const max_box_size = 10_000

// A box's name is one part of a URL's path, and the server refuses a part that could pass for "..".
pub type BoxName = Name
  where not it.has('/') and not it.has('\\') and not it.starts_with("."),
    "can't have a slash, or begin with a dot"

pub type BoxSize = Int where 1 <= it <= max_box_size
pub data BallotBox { name: BoxName, ballots: BoxSize }
pub BallotBox is Json

pub type Boxes = List<BallotBox> where 1 <= it.size <= max_boxes, "must have 1 to 10,000 boxes"

pub fn ballot_count(boxes: [BallotBox]) -> Int { boxes.sum(box => box.ballots) }

// Where a paper ballot is. The first in a box has position 1.
pub data Location { box: Text, position: Int }

// `ends[i]` is the number of ballots in `boxes[i]` and all the boxes before it.
pub type Sampler { seed: Text, boxes: List<BallotBox>, ends: List<Int> }

// The boxes are put in the order of their names, so it doesn't matter how they were listed.
pub fn Sampler.new(seed: Str, listed: Boxes) -> Sampler uses nothing {
  boxes = listed.sorted_by(box => box.name[..])
  var ends = List<Int>(), total = 0
  for box in boxes {
    total += box.ballots
    ends.push(total)
  }

  Sampler { seed, boxes, ends }
}

// Draws are numbered from 1, and two of them may pick the same ballot.
pub fn Sampler.draw(self, number: Int) -> Location uses nothing {
  total = @ends[@ends.size - 1]

  // This reads the hash as one big-endian number, modulo the total.
  var index = 0
  for byte in sha256.sha256("{@seed},{number}") { index = (index * 256 + Int(byte)) % total }

  @locate(index)
}

fn Sampler.locate(self, index: Int) -> Location {
  at = @ends.partition_point(end => end <= index)
  box = @boxes[at]
  Location { box: box.name, position: index - (@ends[at] - box.ballots) + 1 }
}
