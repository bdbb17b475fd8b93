// Helps to explain a reading that isn't its ballot's record. Nothing here bears on the test.
import ./access { Viewer }
import ./ballots { Marks, Reading }
import ./contests { Contest }
import ./scans
import ./state { State }

// The contests in which other marks were read than were recorded. It compares marks and not votes,
// so it also finds differences that are no error.
pub fn differs(record: Marks, reading: Reading, on_ballot: [Contest]) -> List<Text> {
  claim result == match reading {
    :found(marks) => range_list(0, on_ballot.size)
      .filter(at => marks[at] != record[at])
      .map(at => on_ballot[at].name)
    :missing => []
  }

  :found(seen) = reading else return []
  var named = List<Text>()
  for at, contest in on_ballot {
    if seen[at] != record[at] { named.push(contest.name) }
  }

  named
}

// The positions near a ballot whose records have just the marks that were read. Naming one gives
// its record away, and a later round may pull it, so this looks only at those that the viewer may
// know.
pub fn look_alikes(
  state: State,
  viewer: Viewer,
  box: Str,
  position: Int,
  reading: Reading,
) -> List<Int> {
  claim every at in 1..result.size { result[at - 1] < result[at] }
  claim every listed in result { 1 <= (listed - position).abs() <= 2 }
  claim every offset in [-2, -1, 1, 2] {
    result.has(position + offset)
      == (reading is :found(marks)
        and scans.disclose_to(state, viewer, box, position + offset) == marks)
  }

  :found(seen) = reading else return []
  nearby = [position - 2, position - 1, position + 1, position + 2]
  nearby.filter(other => scans.disclose_to(state, viewer, box, other) == seen)
}
