// A ballot's marks as callers write them, such as {"Mayor": ["Ada"]}.
import error
import json { Json }
import ./ballots { Choices, Marks, Reading }
import ./contests { Contest }

// The candidates who are marked in each contest. One that's blank, or isn't on the ballot, may be
// left out.
pub type NamedMarks = Map<Text, List<Text>>

// Fails with 400, naming the request's `field`.
pub fn parse(named: NamedMarks, on_ballot: [Contest], field: Str) -> Marks {
  var marks = List.filled(on_ballot.size, Choices(0))
  for contest_name, candidate_names in named {
    at = on_ballot.find_where(contest => contest.name == contest_name)
      else fail refusal(field, "names a contest that isn't in this audit")

    for name in candidate_names {
      candidate = on_ballot[at].candidates.find_where(listed => listed.name == name)
        else fail refusal(field, "names a candidate who isn't in that contest")
      if ballots.is_marked(marks[at], candidate) { fail refusal(field, "names a candidate twice") }
      marks[at] |= u64(1) << candidate
    }
  }

  marks
}

pub fn refusal(field: Str, take reason: error.Sentence) -> error.Error {
  error.with_field(error.bad_request(reason, code: "bad_marks"), field)
}

pub fn describe(marks: Marks, on_ballot: [Contest]) -> NamedMarks {
  var named = Map<Text, List<Text>>()
  for at, contest in on_ballot {
    for index, candidate in contest.candidates {
      if ballots.is_marked(marks[at], index) {
        named.get_or_insert(contest.name, []).push(candidate.name)
      }
    }
  }

  named
}

// `marks` has no default, so that a ballot isn't taken for blank by mistake.
pub data Found { marks: NamedMarks }
pub type NamedReading = found(Found) | missing
pub NamedReading is Json { tag = :member("status") }

pub fn NamedReading.parse(self, on_ballot: [Contest]) -> Reading {
  match self {
    :found(seen) => :found(parse(seen.marks, on_ballot, "marks"))
    :missing => :missing
  }
}

pub fn describe_reading(reading: Reading, on_ballot: [Contest]) -> NamedReading {
  match reading {
    :found(marks) => :found(Found { marks: describe(marks, on_ballot) })
    :missing => :missing
  }
}
