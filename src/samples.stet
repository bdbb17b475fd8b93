// Contests that have exactly the same boxes share a sample. A sample is given by the position of
// the first of its contests, so an audit with no local contests has only sample 0. drawing.stet
// says which ballot each of a sample's draws picks.
import ./box_lists { BoxList }
import ./risk { Draws }

// Each contest's sample.
pub fn by_contest(listed: BoxList, contest_count: Int) -> List<Size> {
  claim result.size == contest_count
  claim every at, sample in result {
    sample <= at
      and listed.have_same_boxes(sample, at)
      and every earlier in 0..sample { not listed.have_same_boxes(earlier, at) }
  }

  coverages = List.filled_by(contest_count, at => listed.coverage(at))
  coverages.map(own => coverages.find(own) else panic("it's in the list"))
}

// Each sample numbers its own draws, from 1.
pub data Draw { sample: Int, number: Int }

// How many draws each sample has had. One that's past the end of the list has had none.
pub data Sizes { by_sample: List<Draws> = [] }

pub fn Sizes.of(self, sample: Int) -> Draws { @by_sample.get(sample) else 0 }

pub fn Sizes.total(self) -> Int { @by_sample.sum(size => Int(size)) }

pub fn Sizes.includes(self, draw: Draw) -> Bool { draw.number <= @of(draw.sample) }

// No sample has shrunk, and one has grown.
pub fn Sizes.exceeds(self, earlier: Sizes) -> Bool {
  claim if result {
    every sample: Int { @of(sample) >= earlier.of(sample) }
      and any sample: Int { @of(sample) > earlier.of(sample) }
  }

  var has_grown = false
  for sample in 0..max(@by_sample.size, earlier.by_sample.size) {
    if @of(sample) < earlier.of(sample) { return false }
    if @of(sample) > earlier.of(sample) { has_grown = true }
  }

  has_grown
}
