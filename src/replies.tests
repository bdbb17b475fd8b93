// Puts replies into a few words each, for the scenes to compare.
import json { Json }
import server/scenarios { Reply }
import ./risk { Errors }

// A refusal's status and code, as in "409 wrong_phase".
pub fn refusal(reply: Reply) -> Text { "{reply.status()} {reply.text_at("error")}" }

// `warning` tells a null from a field that's left out.
data ShownContest {
  ballots: Int,
  sample_size: Int,
  status: Text,
  reason: Text?,
  strays: Int,
  warning: Text??,
}

data ShownAudit is Json { contests: List<ShownContest> }

fn contests_in(audit: Reply) -> List<ShownContest> {
  (json.try_decode<ShownAudit>(audit.body) else panic("that isn't an audit")).contests
}

// Each contest's, as in "open at 5 of 200" or "full_count (ordered) at 11 of 60".
pub fn statuses_in(audit: Reply) -> List<Text> {
  contests_in(audit).map(contest => {
    reason = if contest.reason is some(given) { " ({given})" } else { "" }
    "{contest.status}{reason} at {contest.sample_size} of {contest.ballots}"
  })
}

// Each contest's, as in "0" or "4 (late_stray)".
pub fn strays_in(audit: Reply) -> List<Text> {
  contests_in(audit).map(contest => {
    warning = contest.warning else return "{contest.strays}"
    "{contest.strays} ({warning else "null"})"
  })
}

data ShownWinner { name: Text, errors: Errors, risk_percent: F64 }
data ClosedRound is Json { winners: List<ShownWinner> }

fn winners_in(closed: Reply) -> List<ShownWinner> {
  (json.try_decode<ClosedRound>(closed.body) else panic("that isn't a closed round")).winners
}

// Each winner's risk in percent, as in "Ada 3.758".
pub fn risks(closed: Reply) -> List<Text> {
  winners_in(closed).map(winner => "{winner.name} {winner.risk_percent.to_fixed(3)}")
}

// Each winner's two-vote overstatements, as in "Eve 3". They have no other errors.
pub fn two_overs(closed: Reply) -> List<Text> {
  winners_in(closed).map(winner => {
    expect winner.errors == Errors { two_over: winner.errors.two_over }
    "{winner.name} {winner.errors.two_over}"
  })
}

data ShownRepeat {
  box: Text,
  position: Int,
  pulled_in: Int,
  draws_by_contest: Map<Text, List<Int>>,
}

data ShownRepeats is Json { repeats: List<ShownRepeat>, next: Text? }

// Each entry of a page, as in `town 52 of 1 {"Mayor":[39,44]}`, where 1 is the round that pulled
// it.
pub fn repeats_in(page: Reply) -> List<Text> {
  expect page.status() == 200
  shown = json.decode_strict<ShownRepeats>(page.body) catch _ { panic("those aren't repeats") }
  shown.repeats.map(repeat => {
    "{repeat.box} {repeat.position} of {repeat.pulled_in} {json.encode(repeat.draws_by_contest)}"
  })
}
