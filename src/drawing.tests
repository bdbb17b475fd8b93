import ./box_lists

test "the draws are those of Rivest's published example" {
  sampler = Sampler("3546311556112163624615351222", [BallotBox { name: "all", ballots: 876 }])
  positions = List.filled_by(10, at => sampler.draw(at + 1).position)
  expect positions == [740, 180, 264, 789, 238, 448, 272, 611, 761, 208]
}

type SmallSize = Int where 1 <= it <= 6
type Sizes = List<SmallSize> where 1 <= it.size <= 30

fn boxes_of(sizes: Sizes) -> Boxes {
  List.filled_by(sizes.size, at => BallotBox { name: "box {at.zero_pad(2)}", ballots: sizes[at] })
}

test "each ballot has exactly one index, so all are equally likely" (sizes: Sizes) {
  boxes = boxes_of(sizes)
  var every_ballot = List<Location>()
  for box in boxes {
    for position in 1..=box.ballots { every_ballot.push(Location { box: box.name, position }) }
  }

  sampler = Sampler("seed", boxes)
  expect List.filled_by(box_lists.ballot_count(boxes), index => sampler.locate(index))
    == every_ballot
}

test "the order of the box list doesn't change a draw" (seed: Text, sizes: Sizes, number: u16) {
  boxes = boxes_of(sizes)
  expect Sampler(seed, boxes).draw(number) == Sampler(seed, boxes.reversed()).draw(number)
}
