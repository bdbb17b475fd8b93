// Helps to explain a reading that isn't its ballot's record. Nothing here bears on the test.
import ./ballots { Marks, Reading }
import ./contests { Contest }

// The contests in which other marks were read than were recorded. It compares marks and not votes,
// so it also finds differences that are no error.
pub fn differs(record: Marks, reading: Reading, on_ballot: [Contest]) -> List<Text> {
  :found(seen) = reading else return []
  var named = List<Text>()
  for at, contest in on_ballot {
    if seen[at] != record[at] { named.push(contest.name) }
  }

  named
}
