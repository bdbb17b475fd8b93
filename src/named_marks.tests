import ./contests { Candidate, max_candidates }

type AnyChoices = u64 where it < 1 << 50

fn crowded(name: Str) -> Contest {
  Contest {
    name,
    candidates: List.filled_by(max_candidates, at => Candidate { name: "No. {at}", votes: 0 }),
  }
}

test "marks read back as they were described" (mayor: AnyChoices, judge: AnyChoices) {
  on_ballot = [crowded("Mayor"), crowded("Judge")]
  marks: Marks = [mayor, judge]
  expect parse(describe(marks, on_ballot), on_ballot, "marks") == marks
}
