// These tests break each of `State.rules` on purpose. The routes never do, so nothing else would
// notice if a rule were weakened.
import ./box_lists { BallotBox, LocalContest }
import ./contests { Candidate, Contest }
import ./progress

const east = BallotBox { name: "east", ballots: 20 }

fn terms() -> Terms {
  candidates: List<Candidate> = [
    Candidate { name: "Ada", votes: 20 },
    Candidate { name: "Ben", votes: 0 },
  ]
  Terms {
    name: "Spring",
    risk_limit: 50,
    draw_limit: 20,
    contests: [Contest { name: "Mayor", candidates }],
  }
}

fn sealed(piece: Str) -> Contribution { Contribution { seal: seeds.hash(piece) } }

fn revealed(piece: Str) -> Contribution { Contribution { seal: seeds.hash(piece), piece } }

fn scan_as(edit state: State, choices: u64) {
  state.scans.put("a", east, 1, List.filled(20, List.filled(1, choices)), terms().contests)
}

// Audit "a", with the official Ann, the observer Oz, and the boards Bo and Cy.
fn audit_in(phase: Phase) -> State {
  var state = State {}
  state.audits.put("a", Audit { terms: terms(), phase })
  state.box_lists.put("a", BoxList { boxes: [east] })
  scan_as(edit state, 0b01)
  state.people.put(("a", "ann"), Person { name: "ann", role: :official })
  state.people.put(("a", "oz"), Person { name: "oz", role: :observer })
  state.contributions.put(("a", "oz"), sealed("apple"))
  for name in ["bo", "cy"] { state.people.put(("a", name), Person { name, role: :board }) }
  state
}

// Its first round is open, and every ballot is on Bo's list.
fn drawn() -> State {
  var state = audit_in(:revealing)
  reveal_and_begin(edit state)
  state
}

fn reveal_and_begin(edit state: State) {
  state.contributions.put(("a", "oz"), revealed("apple"))
  progress.begin(edit state, "a", Moment.epoch())
}

fn read_all(edit state: State, reading: Reading) {
  for key in state.pulls.keys_in(:under("a")) {
    expect state.pulls.update(key, pull => { pull.reading = reading })
  }
}

fn read_as(reading: Reading) -> State {
  var state = drawn()
  read_all(edit state, reading)
  state
}

fn close(edit state: State) { progress.close_round(edit state, "a", 1, Moment.epoch()) }

// The name of the first rule that a change breaks.
fn broken_rule(before: State, user_id: Str, change: fn(edit State)) -> Text? {
  var after = copy before, tx = saved_state.fake_tx(user_id, Moment.epoch())
  change(edit after)
  saved_state.run_rules(before, after, edit tx)
  tx.broken_rule.map(broken => "{broken.text()}")
}

fn allows(before: State, user_id: Str, change: fn(edit State)) -> Bool {
  broken_rule(before, user_id, change) is none
}

fn only_before_the_lock(change: fn(edit State), user_id: Str = "ann") -> Bool {
  allows(audit_in(:setup), user_id, change) and not allows(audit_in(:revealing), user_id, change)
}

// It's still being set up, and has a second observer.
fn ready_to_lock() -> State {
  var state = audit_in(:setup)
  state.people.put(("a", "ed"), Person { name: "ed", role: :observer })
  state.contributions.put(("a", "ed"), sealed("pear"))
  state
}

test "an audit keeps its terms, and never goes back" {
  looser = Audit { terms: Terms { ..terms(), risk_limit: 99 }, phase: :revealing }
  expect allows(ready_to_lock(), "ann", state => state.set_phase("a", :revealing))
  expect not allows(ready_to_lock(), "ann", state => state.audits.put("a", looser))
  expect not allows(audit_in(:revealing), "ann", state => state.set_phase("a", :setup))
  expect not allows(audit_in(:full_count), "ann", state => state.set_phase("a", :reading))
}

test "nothing that could steer the sample changes after the lock" {
  expect only_before_the_lock(state => state.audits.remove("a"))
  expect only_before_the_lock(state => state.box_lists.put("a", BoxList {}))
  expect only_before_the_lock(state => state.box_lists.put("a", BoxList {
    boxes: [east],
    local_contests: [LocalContest { contest: 0, boxes: [0] }],
  }))

  expect only_before_the_lock(state => scan_as(edit state, 0b10))
  expect only_before_the_lock(state => state.people.remove(("a", "oz")))
  expect only_before_the_lock(state => state.people.put(("a", "di"), Person {
    name: "di",
    role: :observer,
  }))

  expect only_before_the_lock(state => state.contributions.remove(("a", "oz")))
  expect only_before_the_lock(state => state.contributions.put(("a", "oz"), sealed("pear")), "oz")
  for (phase, is_allowed) in [(Phase.setup, true), (Phase.revealing, false)] {
    var unsealed = audit_in(phase)
    unsealed.contributions.remove(("a", "oz"))
    expect allows(unsealed, "oz", state => state.contributions.put(("a", "oz"), sealed("pear")))
      == is_allowed
  }
}

test "an audit is locked only with a seal from each of two observers" {
  every_seal = "the lock needs two observers, and a seal from each"
  expect broken_rule(audit_in(:setup), "ann", state => state.set_phase("a", :revealing))
    == every_seal
  expect broken_rule(ready_to_lock(), "ann", state => {
    state.contributions.remove(("a", "ed"))
    state.set_phase("a", :revealing)
  }) == every_seal
}

test "an audit is locked only if none of its pieces has been revealed in another" {
  (piece, is_revealed) = (each("apple", "pear", "fig"), each(false, true))
  var state = ready_to_lock()
  state.contributions.put(("b", "di"), if is_revealed { revealed(piece) } else { sealed(piece) })
  broken = broken_rule(state, "ann", locked => locked.set_phase("a", :revealing))
  if is_revealed and piece != "fig" {
    expect broken == "no audit is locked with the seal of a known piece"
  } else {
    expect broken is none
  }
}

test "an audit is locked only with a record for every ballot" {
  var state = ready_to_lock()
  if each(false, true) {
    state.scans.keep_only("a", [])
  } else {
    state.scans.put("a", east, 20, [], terms().contests)
  }

  expect broken_rule(state, "ann", locked => locked.set_phase("a", :revealing))
    == "the lock needs a record for every ballot"
}

test "a piece is revealed only after the lock, and stays revealed" {
  expect allows(
    audit_in(:revealing),
    "oz",
    state => state.contributions.put(("a", "oz"), revealed("apple")),
  )
  expect not allows(
    audit_in(:setup),
    "oz",
    state => state.contributions.put(("a", "oz"), revealed("apple")),
  )
  expect not allows(drawn(), "oz", state => state.contributions.put(("a", "oz"), sealed("apple")))
  expect not allows(drawn(), each("ann", "oz"), state => state.contributions.remove(("a", "oz")))
}

test "a drawn ballot stays drawn, and only its board reads it" {
  expect allows(drawn(), "bo", state => read_all(edit state, :missing))
  expect not allows(drawn(), each("cy", "oz", "ann"), state => read_all(edit state, :missing))
  expect not allows(drawn(), "bo", state => { _ = state.pulls.remove_range(:under("a")) })
}

// Its first round has closed with every ballot missing, and its second is open.
fn enlarged() -> State {
  var state = read_as(:missing)
  close(edit state)
  expect state.is_open("a", 2)
  state
}

// Edits one of the ballots that a round drew.
fn edit_pull(edit state: State, round: Int, change: fn(edit Pull)) {
  key = state.pulls.all().to_list().filter(((_, pull)) => pull.round == round)[0].0
  expect state.pulls.update(key, pull => change(edit pull))
}

test "only an unread ballot can be handed to another board" {
  expect allows(drawn(), "ann", state => edit_pull(edit state, 1, pull => { pull.board = "cy" }))
  for before in [read_as(:missing), enlarged()] {
    expect not allows(before, each("ann", "bo", "cy"), state => {
      edit_pull(edit state, 1, pull => { pull.board = "cy" })
    })
  }

  // Nor can a board pass its reading off as another's, or withdraw it as the ballot moves.
  expect not allows(drawn(), "bo", state => edit_pull(edit state, 1, pull => {
    (pull.board, pull.reading) = ("cy", some(Reading.missing))
  }))

  expect not allows(read_as(:missing), "bo", state => edit_pull(edit state, 1, pull => {
    (pull.board, pull.reading) = ("cy", none)
  }))
}

test "a round keeps its size, and the next is the next in number and larger" {
  in_order = "a round comes next in order, and keeps its larger sample"
  size = drawn().sizes("a").total()
  expect broken_rule(drawn(), "ann", state => state.rounds.remove(("a", 1))) == in_order
  for (number, sample_size) in [(1, size - 1), (1, size + 1), (2, size), (3, size + 1)] {
    round = Round { sizes: Sizes { by_sample: [sample_size] }, opened_at: Moment.epoch() }
    expect broken_rule(drawn(), "ann", state => state.rounds.put(("a", number), round)) == in_order
  }
}

// Where no draw of these tests lands.
const undrawn: (Text, Text, Int) = ("a", "east", 20)

fn draw_of(number: Int) -> Draw { Draw { sample: 0, number } }

const only_added = "a ballot keeps its draws, and only a new round adds a ballot or a draw"

test "no ballot or draw comes or goes between the openings of rounds" {
  (before, round) = (enlarged(), each(1, 2))
  next = before.sizes("a").total() + 1
  expect not before.pulls.has(undrawn)
  for draws in [List<Draw>(), [draw_of(1)], [draw_of(next)], [Draw { sample: 1, number: 1 }]] {
    expect broken_rule(before, "ann", state => {
      state.pulls.put(undrawn, Pull { round, draws, board: "bo" })
    }) == only_added
  }

  expect broken_rule(before, "ann", state => {
    edit_pull(edit state, round, pull => { _ = pull.draws.pop() })
  }) == only_added

  expect broken_rule(before, "ann", state => {
    edit_pull(edit state, round, pull => pull.draws.push(draw_of(each(1, next))))
  }) == only_added
}

test "a new round can't take over a closed round's draw, or add a ballot to that round" {
  expect allows(read_as(:missing), "ann", state => close(edit state))
  for (round, draw) in [(2, 1), (1, enlarged().sizes("a").total())] {
    expect broken_rule(read_as(:missing), "ann", state => {
      close(edit state)
      state.pulls.put(undrawn, Pull { round, draws: [draw_of(draw)], board: "bo" })
    }) == only_added
  }
}

type Tampering = drop_ballot | move_ballot | add_ballot | repeat_draw

test "a round opens with just the sampler's draws" {
  expect allows(audit_in(:revealing), "oz", state => reveal_and_begin(edit state))
  expect broken_rule(audit_in(:revealing), "oz", state => {
    reveal_and_begin(edit state)
    (key, pull) = state.pulls.all().to_list()[0]
    match each(Tampering.all) {
      :drop_ballot => state.pulls.remove(key)
      :move_ballot => {
        state.pulls.remove(key)
        state.pulls.insert(undrawn, pull)
      }
      :add_ballot => state.pulls.insert(undrawn, pull)
      :repeat_draw => state.pulls.put(key, Pull { ..pull, draws: pull.draws + pull.draws })
    }
  }) == "a round opens with each of the sampler's draws listed once"
}

test "a local contest's draws can't come from other boxes" {
  boxes: List<BallotBox> = [east, BallotBox { name: "west", ballots: 20 }]
  listed = BoxList { boxes, local_contests: [LocalContest { contest: 0, boxes: [0] }] }
  var before = audit_in(:revealing)
  before.box_lists.put("a", listed)
  expect allows(before, "oz", state => reveal_and_begin(edit state))
  expect broken_rule(before, "oz", state => {
    state.box_lists.put("a", BoxList { boxes })
    reveal_and_begin(edit state)
    state.box_lists = copy before.box_lists
  }) == "a round opens with each of the sampler's draws listed once"
}

test "a verdict needs an outcome that shows it" {
  for (reading, strays, shown) in [
    (Reading.found([0b01]), 0, some(Verdict.confirmed)),
    (:found([0b01]), 1, :stray_ballot),
    (:missing, 0, none),
  ] {
    before = read_as(reading)
    var after = copy before
    close(edit after)
    var outcome = after.outcomes.get(("a", 1)) else panic("round 1 has closed")
    outcome.contests[0].strays = strays
    for verdict in Verdict.all {
      expect before.bears_out("a", outcome, 0, verdict) == (shown == verdict)
    }
  }
}

test "nothing that a closed round found can change" {
  closed = enlarged()
  expect not allows(closed, "bo", state => {
    edit_pull(edit state, 1, pull => { pull.reading = :found([0b10]) })
  })

  expect not allows(closed, "ann", state => {
    _ = state.rounds.update(("a", 1), round => { round.closed_at = none })
  })

  expect not allows(closed, "ann", state => state.outcomes.remove(("a", 1)))
}

test "an audit is confirmed only by a round in which every winner passed" {
  expect allows(read_as(:found([0b01])), "ann", state => {
    close(edit state)
    expect state.is_in("a", :confirmed)
  })

  expect not allows(drawn(), "ann", state => state.set_phase("a", :confirmed))
  var hopeless = read_as(:missing)
  hopeless.audits.put("a", Audit { terms: Terms { ..terms(), draw_limit: 2 }, phase: :reading })
  expect broken_rule(hopeless, "ann", state => {
    close(edit state)
    expect state.is_in("a", :full_count)
    state.set_phase("a", :confirmed)
  }) == "an audit is confirmed only if every contest is"
}

const for_cause = "a contest ends only by its own outcome or the official's order"

test "a contest ends only by its own outcome or the official's order" {
  expect allows(drawn(), "ann", state => progress.order_full_count(edit state, "a"))
  expect broken_rule(drawn(), each("oz", "bo"), state => progress.order_full_count(edit state, "a"))
    == for_cause

  // Neither the open round nor an earlier outcome gives any of these verdicts.
  ending = Ending { verdict: each(Verdict.all), round: each(0, 1, 2) }
  for before in [drawn(), enlarged()] {
    expect broken_rule(before, "ann", state => state.endings.put(("a", 0), ending)) == for_cause
  }
}

test "an audit goes to a full count only once every contest has ended" {
  expect broken_rule(drawn(), "ann", state => state.set_phase("a", :full_count))
    == "an audit goes to a full count only once every contest has ended"
}

test "a contest that has ended stays as it is" {
  var confirmed = read_as(:found([0b01]))
  close(edit confirmed)
  stays = "a contest that has ended stays as it is"
  expect broken_rule(confirmed, "ann", state => state.endings.remove(("a", 0))) == stays
  expect broken_rule(confirmed, "ann", state => {
    state.endings.put(("a", 0), Ending { verdict: :ordered, round: 1 })
  }) == stays
}

test "a round closes only with a decision, which is carried out" {
  carried_out = "an open round closes with a decision, which is carried out"
  expect broken_rule(drawn(), "ann", state => {
    _ = state.rounds.update(("a", 1), round => { round.closed_at = Moment.epoch() })
  }) == carried_out

  expect broken_rule(read_as(:missing), "ann", state => {
    state.outcomes.put(("a", 1), enlarged().outcomes.get(("a", 1)) else panic("round 1 has closed"))
  }) == carried_out

  // The decision is to confirm in the first case, and to enlarge in the others.
  for (reading, phase) in [(Reading.found([0b01]), Phase.reading), (:missing, :full_count)] {
    expect broken_rule(read_as(reading), "ann", state => {
      close(edit state)
      state.set_phase("a", phase)
    }) == carried_out
  }

  expect broken_rule(read_as(:missing), "ann", state => {
    close(edit state)
    _ = state.rounds.update(("a", 2), round => { round.sizes.by_sample[0] -= 1 })
  }) == carried_out

  // The outcome leaves the contest open.
  expect broken_rule(read_as(:missing), "ann", state => {
    close(edit state)
    state.endings.put(("a", 0), Ending { verdict: :too_close, round: 1 })
  }) == carried_out

  // Round 1 has the size that was decided, too.
  expect broken_rule(audit_in(:revealing), "oz", state => {
    reveal_and_begin(edit state)
    _ = state.rounds.update(("a", 1), round => { round.sizes.by_sample[0] -= 1 })
  }) == carried_out
}

test "a round that a full count cut short can't be closed" {
  var cut_short = read_as(:found([0b01]))
  cut_short.set_phase("a", :full_count)
  expect not allows(cut_short, "ann", state => {
    _ = state.rounds.update(("a", 1), round => { round.closed_at = Moment.epoch() })
  })
}

test "a stranger can't move an audit on" {
  its_people = "only an audit's people move it on"
  stranger = each("eve", "")
  expect broken_rule(drawn(), stranger, state => progress.order_full_count(edit state, "a"))
    == for_cause
  expect broken_rule(audit_in(:setup), stranger, state => state.audits.remove("a")) == its_people
  expect broken_rule(read_as(:missing), stranger, state => close(edit state)) == its_people
  expect broken_rule(drawn(), stranger, state => {
    edit_pull(edit state, 1, pull => { pull.board = "cy" })
  }) == its_people
}

fn only_by(who: Str, change: fn(edit State)) -> Bool {
  ["ann", "oz", "bo", "eve", ""].all(
    user => allows(audit_in(:setup), user, change) == (user == who)
  )
}

test "the official alone sets an audit up, and an observer alone seals their piece" {
  eve = Person { name: "eve", role: :board }
  expect only_by("ann", state => state.people.put(("a", "eve"), eve))
  expect only_by("ann", state => state.people.remove(("a", "bo")))
  expect only_by("ann", state => state.box_lists.put("a", BoxList {}))
  expect only_by("ann", state => scan_as(edit state, 0b10))
  expect only_by("ann", state => state.contributions.remove(("a", "oz")))
  expect only_by("oz", state => state.contributions.put(("a", "oz"), sealed("pear")))
  expect not allows(audit_in(:setup), each("ann", "oz", "bo"), state => {
    state.contributions.put(("a", "bo"), sealed("pear"))
  })
}

test "nobody is made the official of an audit that has started" {
  name = each("bo", "eve")
  official = Person { name, role: :official }
  expect broken_rule(drawn(), "ann", state => state.people.put(("a", name), official))
    == "nobody becomes an audit's official but by starting it"
}

fn enter(edit state: State, number: Int, name: Str, change: Change, at: Moment = Moment.epoch()) {
  state.board_changes.put(("a", number), BoardChange { name, change, at })
}

// Di is appointed, or else Cy is dismissed.
fn change_board(edit state: State, change: Change) {
  match change {
    :appointed => state.people.put(("a", "di"), Person { name: "di", role: :board })
    :dismissed => state.people.remove(("a", "cy"))
  }
}

test "after the lock, a board comes or goes only with an entry that says so" {
  on_record = "after the lock, no board comes or goes without an entry"
  (made, board) = each((Change.appointed, "di"), (Change.dismissed, "cy"))
  expect only_before_the_lock(state => change_board(edit state, made))

  (name, change, delay) = (each("di", "cy"), each(Change.all), each(0s, 1s))
  broken = broken_rule(audit_in(each(Phase.revealing, :reading, :confirmed)), "ann", state => {
    change_board(edit state, made)
    enter(edit state, 1, name, change, Moment.epoch() + delay)
  })

  expect broken == if (name, change, delay) == (board, made, 0s) { none } else { some(on_record) }
}

test "one entry can't stand for two board changes, or for an earlier one" {
  expect not allows(drawn(), "ann", state => {
    for change in Change.all { change_board(edit state, change) }
    enter(edit state, 1, "di", :appointed)
  })

  var before = drawn()
  enter(edit before, 1, "di", :appointed)
  expect not allows(before, "ann", state => change_board(edit state, :appointed))
}

test "an entry is only added after the others, and never changes or goes" {
  var before = drawn()
  enter(edit before, 1, "cy", :appointed)
  for user in ["ann", "oz", "bo", "eve"] {
    expect allows(before, user, state => enter(edit state, 2, "cy", :dismissed)) == (user == "ann")
  }

  expect not allows(before, "ann", state => enter(edit state, each(0, 1, 3), "cy", :dismissed))
  expect not allows(before, "ann", state => state.board_changes.remove(("a", 1)))
  expect not allows(audit_in(:setup), "ann", state => enter(edit state, 1, "cy", :appointed))
}
