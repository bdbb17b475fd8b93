// Helps to explain a reading that isn't its ballot's record. Nothing here bears on the test.
import ./access { Viewer }
import ./ballots { Marks, Reading }
import ./contests { Contest }
import ./scans
import ./state { State }

// The contests in which other marks were read than were recorded. It compares marks and not votes,
// so it also finds differences that are no error.
pub fn differs(record: Marks, reading: Reading, on_ballot: [Contest]) -> List<Text> {
  :found(seen) = reading else return []
  var named = List<Text>()
  for at, contest in on_ballot {
    if seen[at] != record[at] { named.push(contest.name) }
  }

  named
}

// How far a board is likely to miscount.
const reach = 2

// The positions near a ballot whose records have just the marks that were read. Naming one gives
// its record away, and a later round may pull it, so this looks only at those that the viewer may
// know.
pub fn look_alikes(
  state: State,
  viewer: Viewer,
  box: Str,
  position: Int,
  reading: Reading,
) -> List<Int> {
  :found(seen) = reading else return []
  var found = List<Int>()
  for nearby in position - reach..=position + reach {
    if nearby != position and scans.disclose_to(state, viewer, box, nearby) == seen {
      found.push(nearby)
    }
  }

  found
}
