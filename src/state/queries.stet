// What the routes and the rules look up.
part of state

// ## An audit and its people

fn State.is_in(self, audit_id: Str, phase: Phase) -> Bool {
  @audits.read(audit_id, audit => audit.phase) == phase
}

pub fn State.is_locked(self, audit_id: Str) -> Bool {
  @audits.has(audit_id) and not @is_in(audit_id, :setup)
}

fn State.contest_count(self, audit_id: Str) -> Int {
  @audits.read(audit_id, audit => audit.terms.contests.size) else 0
}

// It's empty until the official has loaded one.
pub fn State.box_list(self, audit_id: Str) -> BoxList { @box_lists.get(audit_id) else BoxList {} }

// The people who have a role, with their member ids, in the order of their names.
pub fn State.people_in(self, audit_id: Str, role: Role) -> List<(Text, Person)> {
  everyone = @people.all().under(audit_id).to_list().map((((_, id), person)) => (id, person))
  everyone.filter(((_, person)) => person.role == role).sorted_by(entry => entry.1.name[..])
}

pub fn State.board_names(self, audit_id: Str) -> List<Text> {
  @people_in(audit_id, :board).map(((_, person)) => person.name)
}

// ## The seed and the samples

pub fn State.seed(self, audit_id: Str) -> Text? {
  seeds.seed_from(@contributions.all().under(audit_id).values())
}

// Whether a seal's piece has been revealed in any audit. It stays so, since the rules never let a
// revealed piece be changed or removed.
pub fn State.is_known(self, seal: Str) -> Bool {
  claim result == not every key: (Text, Text) {
    if @contributions.row(key)?.piece is some(piece) { seeds.hash(piece) != seal }
  }

  @contributions.count_by(it => it.revealed, seal) > 0
}

pub fn State.has_known_piece(self, audit_id: Str) -> Bool {
  claim result == not every member_id: Text {
    if @contributions.row((audit_id, member_id)) is some(given) { not @is_known(given.seal) }
  }

  @contributions.all().under(audit_id).values().any(given => @is_known(given.seal))
}

// Each contest's sample.
pub fn State.samples(self, audit_id: Str) -> List<Size> {
  samples.by_contest(@box_list(audit_id), @contest_count(audit_id))
}

// The draws of each sample in all of an audit's rounds so far.
pub fn State.sizes(self, audit_id: Str) -> Sizes {
  @sizes_in(audit_id, @rounds.count_under(audit_id))
}

// There are no draws before round 1.
pub fn State.sizes_in(self, audit_id: Str, round: Int) -> Sizes {
  @rounds.get((audit_id, round))?.sizes else Sizes {}
}

// A sample's number is the position of its first contest, and its other contests have just the same
// boxes, so it's drawn from that one's. The sampler is none until the seed is known.
pub fn State.sampler(self, audit_id: Str, sample: Int) -> Sampler? {
  claim if result is some(found) {
    listed = @box_list(audit_id)
    found.seed == @seed(audit_id)
      and is_permutation(found.boxes, listed.own_boxes(contest: sample, listed.boxes.size))
  }

  Sampler(try @seed(audit_id), try Boxes.of(@box_list(audit_id).boxes_of(contest: sample)))
}

// ## Rounds and their results

// A round that was cut short by a full count is neither open nor closed.
pub fn State.is_open(self, audit_id: Str, round: Int) -> Bool {
  @is_in(audit_id, :reading)
    and @rounds.get((audit_id, round)) is some(found)
    and found.closed_at is none
}

// Each contest's verdict, or none if it has none.
pub fn State.verdicts(self, audit_id: Str) -> List<Verdict?> {
  List.filled_by(@contest_count(audit_id), at => @endings.get((audit_id, at))?.verdict)
}

// The last round so far in which a contest was open, or 0 if there's none.
pub fn State.last_round_of(self, audit_id: Str, contest: Int) -> Int {
  @endings.get((audit_id, contest))?.round else @rounds.count_under(audit_id)
}

// A contest's strays in all the closed rounds. Only those have an outcome.
pub fn State.strays(self, audit_id: Str, contest: Int) -> Int {
  claim (result > 0) == @has_stray(audit_id, contest, @rounds.count_under(audit_id))

  var total = 0
  for done in 0..@rounds.count_under(audit_id) {
    invariant total >= 0 and (total > 0) == @has_stray(audit_id, contest, done)

    total += @outcomes.read((audit_id, done + 1), outcome => outcome.contests[contest].strays)
      else 0
  }

  total
}

// Whether one of an audit's first `count` rounds closed with a stray in the contest.
pub spec fn State.has_stray(self, audit_id: Str, contest: Int, count: Size) -> Bool {
  any round in 1..=count {
    @outcomes.row((audit_id, round)) is some(outcome)
      and outcome.contests.get(contest) is some(found)
      and found.strays > 0
  }
}

// Every ballot that was pulled, once every round has closed.
fn State.comparisons(self, audit_id: Str) -> List<Comparison> {
  claim result.size == @pulls.count_under(audit_id)
  claim every at, key in @pulls.keys_in(:under(audit_id)) {
    @pulls.row(key) is some(drawn)
      and result[at].box == key.1
      and result[at].round == drawn.round
      and result[at].draws == drawn.draws
      and result[at].reading == drawn.reading
      and result[at].record == scans.disclose(self, audit_id, key.1, key.2)
  }

  @pulls.keys_in(:under(audit_id)).map(key => {
    pull = @pulls.get(key) else panic("its key was just listed")
    Comparison {
      box: key.1,
      round: pull.round,
      draws: pull.draws,
      record: scans.disclose(self, audit_id, key.1, key.2) else panic("every round is closed"),
      reading: pull.reading else panic("every ballot has been read"),
    }
  })
}

pub fn State.facts(self, audit_id: Str) -> Facts {
  Facts {
    terms: @audits.get(audit_id)?.terms else panic("there's no such audit"),
    listed: @box_list(audit_id),
    sample_of: @samples(audit_id),
    ended: @verdicts(audit_id),
    round: @rounds.count_under(audit_id),
    sizes: @sizes(audit_id),
    pulled: @comparisons(audit_id),
  }
}
