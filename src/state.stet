// The stored data, and the rules that every change to it has to follow.
import json { Json }
import server/saved_state { Tx }
import server/store
import ./ballots { Reading }
import ./box_lists { BoxList, Boxes }
import ./drawing { Location, Sampler }
import ./outcomes { Ending, Outcome, Verdict }
import ./risk { Draws }
import ./samples { Draw, Sizes }
import ./scans { Scans }
import ./seeds { Contribution }
import ./terms { Terms }
import ./weighing { Comparison, Facts }

// An audit goes through these in order, and ends in one of the last two.
pub type Phase = setup | revealing | reading | confirmed | full_count
pub Phase is Json

pub fn Phase.is_over(self) -> Bool { self is :confirmed | :full_count }

pub data Audit { terms: Terms, phase: Phase }

pub type Role = official | observer | board
pub Role is Json

// `name` is their account's, which never changes.
pub data Person { name: Text, role: Role }
pub data PersonIndexes { member: store.Index<Text> }

pub PersonIndexes is store.Indexes<(Text, Text), Person> {
  fn add_keys(edit self, key: (Text, Text), _person: Person) { @member.add(key.1) }
}

pub type Change = appointed | dismissed

// `name` is the board's.
pub data BoardChange { name: Text, change: Change, at: Moment }
pub BoardChange is Json

// Whether it says what became of one member's place in an audit.
fn BoardChange.tells_of(self, was: Person?, now: Person?) -> Bool {
  board = Person { name: @name, role: :board }
  match @change {
    :appointed => was is none and now == board
    :dismissed => was == board and now is none
  }
}

pub data ContributionIndexes { revealed: store.Index<Text> }  // by seal

pub ContributionIndexes is store.Indexes<(Text, Text), Contribution> {
  fn add_keys(edit self, _key: (Text, Text), given: Contribution) {
    if given.piece is not none { @revealed.add(given.seal) }
  }
}

// `sizes` counts the draws of this round and all the earlier ones.
pub data Round { sizes: Sizes, opened_at: Moment, closed_at: Moment? = none }

// A ballot that was drawn. `round` is the first that drew it, and `board` is a Person's name.
pub data Pull { round: Int, draws: List<Draw>, board: Text, reading: Reading? = none }

// These two are from when an audit had one sample.
data RoundV1 { sample_size: Draws, opened_at: Moment, closed_at: Moment? = none }
data PullV1 { round: Int, draws: List<Int>, board: Text, reading: Reading? = none }
pub RoundV1 is store.Row
pub PullV1 is store.Row

pub Round is store.Row {
  version = 2

  fn upgrade(take old: RoundV1) -> Round {
    sizes = Sizes { by_sample: [old.sample_size] }
    Round { sizes, opened_at: old.opened_at, closed_at: old.closed_at }
  }
}

pub Pull is store.Row {
  version = 2

  fn upgrade(take old: PullV1) -> Pull {
    draws = old.draws.map(number => Draw { sample: 0, number })
    Pull { round: old.round, draws, board: old.board, reading: old.reading }
  }
}

// Every key begins with an audit's id.
pub type State {
  pub audits: store.Table<Text, Audit> = store.Table(),
  pub box_lists: store.Table<Text, BoxList> = store.Table(),
  pub scans: Scans = Scans(),

  // By member id.
  pub people: store.Table<(Text, Text), Person, store.InMemory, PersonIndexes> = store.Table(),
  pub contributions: store.Table<(Text, Text), Contribution, store.InMemory, ContributionIndexes> =
    store.Table(),

  // Those after the lock, numbered from 1 in the order that they were made.
  pub board_changes: store.Table<(Text, Int), BoardChange> = store.Table(),

  // By the round's number, from 1. Outcome 0 is from before any draws, and sizes round 1.
  pub rounds: store.Table<(Text, Int), Round> = store.Table(),
  pub readonly outcomes: store.Table<(Text, Int), Outcome> = store.Table(),  // see `add_outcome`

  // By the contest's position in the terms. An audit that ended before these were kept has none.
  pub endings: store.Table<(Text, Int), Ending> = store.Table(),

  // By box and position.
  pub pulls: store.Table<(Text, Text, Int), Pull> = store.Table(),
}

pub State is store.Tables

pub const database = saved_state.Database<State>.new()

// It's empty until the official has loaded one.
pub fn State.box_list(self, audit_id: Str) -> BoxList { @box_lists.get(audit_id) else BoxList {} }

// The people who have a role, with their member ids, in the order of their names.
pub fn State.people_in(self, audit_id: Str, role: Role) -> List<(Text, Person)> {
  everyone = @people.all().under(audit_id).to_list().map((((_, id), person)) => (id, person))
  everyone.filter(((_, person)) => person.role == role).sorted_by(entry => entry.1.name[..])
}

pub fn State.board_names(self, audit_id: Str) -> List<Text> {
  @people_in(audit_id, :board).map(((_, person)) => person.name)
}

pub fn State.seed(self, audit_id: Str) -> Text? {
  seeds.seed_from(@contributions.all().under(audit_id).values())
}

// Whether a seal's piece has been revealed in any audit. It stays so, since the rules never let a
// revealed piece be changed or removed.
pub fn State.is_known(self, seal: Str) -> Bool {
  claim result == not every key: (Text, Text) {
    if @contributions.row(key)?.piece is some(piece) { seeds.hash(piece) != seal }
  }

  @contributions.count_by(it => it.revealed, seal) > 0
}

pub fn State.has_known_piece(self, audit_id: Str) -> Bool {
  claim result == not every member_id: Text {
    if @contributions.row((audit_id, member_id)) is some(given) { not @is_known(given.seal) }
  }

  @contributions.all().under(audit_id).values().any(given => @is_known(given.seal))
}

pub fn State.set_phase(edit self, audit_id: Str, phase: Phase) {
  if not @audits.update(audit_id, audit => { audit.phase = phase }) {
    panic("there's no such audit")
  }
}

fn State.contest_count(self, audit_id: Str) -> Int {
  @audits.read(audit_id, audit => audit.terms.contests.size) else 0
}

// Each contest's verdict, or none if it has none.
pub fn State.verdicts(self, audit_id: Str) -> List<Verdict?> {
  List.filled_by(@contest_count(audit_id), at => @endings.get((audit_id, at))?.verdict)
}

// The last round so far in which a contest was open, or 0 if there's none.
pub fn State.last_round_of(self, audit_id: Str, contest: Int) -> Int {
  @endings.get((audit_id, contest))?.round else @rounds.count_under(audit_id)
}

// A contest's strays in all the closed rounds. Only those have an outcome.
pub fn State.strays(self, audit_id: Str, contest: Int) -> Int {
  claim (result > 0) == @has_stray(audit_id, contest, @rounds.count_under(audit_id))

  var total = 0
  for done in 0..@rounds.count_under(audit_id) {
    invariant total >= 0 and (total > 0) == @has_stray(audit_id, contest, done)

    total += @outcomes.read((audit_id, done + 1), outcome => outcome.contests[contest].strays)
      else 0
  }

  total
}

// Whether one of an audit's first `count` rounds closed with a stray in the contest.
pub spec fn State.has_stray(self, audit_id: Str, contest: Int, count: Size) -> Bool {
  any round in 1..=count {
    @outcomes.row((audit_id, round)) is some(outcome)
      and outcome.contests.get(contest) is some(found)
      and found.strays > 0
  }
}

// Each contest's sample.
pub fn State.samples(self, audit_id: Str) -> List<Size> {
  samples.by_contest(@box_list(audit_id), @contest_count(audit_id))
}

// Every ballot that was pulled, once every round has closed.
fn State.comparisons(self, audit_id: Str) -> List<Comparison> {
  claim result.size == @pulls.count_under(audit_id)
  claim every at, key in @pulls.keys_in(:under(audit_id)) {
    @pulls.row(key) is some(drawn)
      and result[at].box == key.1
      and result[at].round == drawn.round
      and result[at].draws == drawn.draws
      and result[at].reading == drawn.reading
      and result[at].record == scans.disclose(self, audit_id, key.1, key.2)
  }

  @pulls.keys_in(:under(audit_id)).map(key => {
    pull = @pulls.get(key) else panic("its key was just listed")
    Comparison {
      box: key.1,
      round: pull.round,
      draws: pull.draws,
      record: scans.disclose(self, audit_id, key.1, key.2) else panic("every round is closed"),
      reading: pull.reading else panic("every ballot has been read"),
    }
  })
}

pub fn State.facts(self, audit_id: Str) -> Facts {
  Facts {
    terms: @audits.get(audit_id)?.terms else panic("there's no such audit"),
    listed: @box_list(audit_id),
    sample_of: @samples(audit_id),
    ended: @verdicts(audit_id),
    round: @rounds.count_under(audit_id),
    sizes: @sizes(audit_id),
    pulled: @comparisons(audit_id),
  }
}

// This is the only way to store an outcome. Whoever calls it has to prove that the outcome follows
// from the stored terms, boxes, records and readings, since checking would take as long again.
pub fn State.add_outcome(edit self, audit_id: Str, round: Int, take outcome: Outcome) {
  proved require weighing.follows_from(outcome, @facts(audit_id))

  @outcomes.insert((audit_id, round), outcome)
}

// A round that was cut short by a full count is neither open nor closed.
pub fn State.is_open(self, audit_id: Str, round: Int) -> Bool {
  @is_in(audit_id, :reading)
    and @rounds.get((audit_id, round)) is some(found)
    and found.closed_at is none
}

fn State.is_in(self, audit_id: Str, phase: Phase) -> Bool {
  @audits.read(audit_id, audit => audit.phase) == phase
}

pub fn State.is_locked(self, audit_id: Str) -> Bool {
  @audits.has(audit_id) and not @is_in(audit_id, :setup)
}

fn State.has_role(self, audit_id: Str, member_id: Str, role: Role) -> Bool {
  @people.get((audit_id, member_id))?.role == role
}

fn State.may_load(self, audit_id: Str, member_id: Str) -> Bool {
  @is_in(audit_id, :setup) and @has_role(audit_id, member_id, :official)
}

fn State.has_every_seal(self, audit_id: Str) -> Bool {
  observers = @people_in(audit_id, :observer)
  observers.size >= 2
    and observers.all(((member_id, _)) => @contributions.has((audit_id, member_id)))
}

// The draws of each sample in all of an audit's rounds so far.
pub fn State.sizes(self, audit_id: Str) -> Sizes {
  @sizes_in(audit_id, @rounds.count_under(audit_id))
}

// There are no draws before round 1.
pub fn State.sizes_in(self, audit_id: Str, round: Int) -> Sizes {
  @rounds.get((audit_id, round))?.sizes else Sizes {}
}

// A sample's number is the position of its first contest, and its other contests have just the same
// boxes, so it's drawn from that one's. The sampler is none until the seed is known.
pub fn State.sampler(self, audit_id: Str, sample: Int) -> Sampler? {
  claim if result is some(found) {
    listed = @box_list(audit_id)
    found.seed == @seed(audit_id)
      and is_permutation(found.boxes, listed.own_boxes(contest: sample, listed.boxes.size))
  }

  Sampler(try @seed(audit_id), try Boxes.of(@box_list(audit_id).boxes_of(contest: sample)))
}

fn State.lists_each_draw_once(self, audit_id: Str) -> Bool {
  sizes = @sizes(audit_id)
  for sample, size in sizes.by_sample {
    if size == 0 { continue }
    sampler = @sampler(audit_id, sample) else return false
    for number in 1..=size {
      Location { box, position } = sampler.draw(number)
      draw = Draw { sample, number }
      if @pulls.read((audit_id, box, position), pull => pull.draws.has(draw)) != true {
        return false
      }
    }
  }

  @pulls.all().under(audit_id).values().sum(pull => pull.draws.size) == sizes.total()
}

// Whether an outcome of the draws so far shows what a contest's verdict says.
pub fn State.bears_out(
  self,
  audit_id: Str,
  outcome: Outcome,
  contest: Int,
  verdict: Verdict,
) -> Bool {
  terms = @audits.get(audit_id)?.terms else return false
  seats = terms.contests.get(contest)?.seats else return false
  sample = @samples(audit_id).get(contest) else return false
  outcome.contests.get(contest) is some(found)
    and found.shows(verdict, seats, @sizes(audit_id).of(sample))
}

pub fn State.has_carried_out(self, audit_id: Str, round: Int) -> Bool {
  outcome = @outcomes.get((audit_id, round)) else return false
  has_verdicts = every at, found in outcome.contests {
    found.weighing is none or @endings.get((audit_id, at))?.verdict == found.verdict()
  }

  if not has_verdicts { return false }
  match outcome.decision {
    :confirm => @is_in(audit_id, :confirmed)
    :full_count => @is_in(audit_id, :full_count)
    :enlarge(sizes) => @is_open(audit_id, round + 1) and @sizes_in(audit_id, round + 1) == sizes
  }
}

pub State is saved_state.Stored {
  keeps_members = true

  fn rules(before: State, after: State, edit tx: Tx) {
    // A new table won't compile until it's listed here.
    State {
      audits,
      box_lists,
      scans,
      people,
      contributions,
      rounds,
      outcomes,
      endings,
      pulls,
      board_changes,
    } = after

    user = tx.user_id
    time: Moment = tx.now

    terms_are_fixed = audits.all_changes(before.audits, (_, old_audit, new_audit) => {
      match (old_audit, new_audit) {
        (some(was), some(now)) => was.terms == now.terms and may_follow(was.phase, now.phase)
        (some(only), none) | (none, some(only)) => only.phase == :setup
        (none, none) => true
      }
    })

    kept_terms_are_fixed =
      tx.keeps_rule("an audit keeps its terms and only moves forward", terms_are_fixed)
    proved require kept_terms_are_fixed

    loaded_in_setup = box_lists.all_changes(
      before.box_lists,
      (id, _, _) => before.may_load(id, user),
    ) and scans.all_changed_audits(before.scans, id => before.may_load(id, user))
    kept_loaded_in_setup =
      tx.keeps_rule("only the official changes boxes and records, before the lock", loaded_in_setup)
    proved require kept_loaded_in_setup

    observers_are_fixed = people.all_changes(before.people, ((id, _), was, now) => {
      (was?.role != :observer and now?.role != :observer) or before.is_in(id, :setup)
    })

    kept_observers_are_fixed =
      tx.keeps_rule("observers don't change after the lock", observers_are_fixed)
    proved require kept_observers_are_fixed

    seals_are_kept = contributions.all_changes(before.contributions, ((id, _), was, now) => {
      if before.is_in(id, :setup) {
        now?.piece is none
      } else {
        was?.seal == now?.seal and was?.piece is none
      }
    })

    kept_seals_are_kept =
      tx.keeps_rule("a piece is sealed before the lock, and revealed once after it", seals_are_kept)
    proved require kept_seals_are_kept

    locked_with_every_seal = audits.all_changes(before.audits, (id, _, now) => {
      now?.phase != :revealing or after.has_every_seal(id)
    })

    kept_locked_with_every_seal =
      tx.keeps_rule("the lock needs two observers, and a seal from each", locked_with_every_seal)
    proved require kept_locked_with_every_seal

    locked_with_new_pieces = audits.all_changes(before.audits, (id, _, now) => {
      now?.phase != :revealing or not after.has_known_piece(id)
    })

    kept_locked_with_new_pieces =
      tx.keeps_rule("no audit is locked with the seal of a known piece", locked_with_new_pieces)
    proved require kept_locked_with_new_pieces

    locked_with_every_record = audits.all_changes(before.audits, (id, _, now) => {
      now?.phase != :revealing or scans.has_whole_boxes(id, after.box_list(id).boxes)
    })

    kept_locked_with_every_record =
      tx.keeps_rule("the lock needs a record for every ballot", locked_with_every_record)
    proved require kept_locked_with_every_record

    results_are_final = rounds.all_old_rows(before.rounds, round => round.closed_at is none)
      and outcomes.all_old_rows(before.outcomes, _ => false)
    kept_results_are_final = tx.keeps_rule("a closed round never changes", results_are_final)
    proved require kept_results_are_final

    confirmed_by_test = audits.all_changes(before.audits, (id, _, now) => {
      now?.phase != :confirmed or after.verdicts(id).all(verdict => verdict == :confirmed)
    })

    kept_confirmed_by_test =
      tx.keeps_rule("an audit is confirmed only if every contest is", confirmed_by_test)
    proved require kept_confirmed_by_test

    closes_with_a_decision = rounds.all_changes(before.rounds, ((id, number), _, now) => {
      now?.closed_at is none or (before.is_open(id, number) and after.has_carried_out(id, number))
    })
      and outcomes.all_changes(before.outcomes, ((id, number), _, _) => {
        if number == 0 {
          return before.is_in(id, :revealing) and after.has_carried_out(id, 0)
        }

        before.is_open(id, number) and rounds.get((id, number))?.closed_at is not none
      })

    kept_closes_with_a_decision = tx.keeps_rule(
      "an open round closes with a decision, which is carried out",
      closes_with_a_decision,
    )
    proved require kept_closes_with_a_decision

    endings_are_final = endings.all_old_rows(before.endings, _ => false)
    kept_endings_are_final =
      tx.keeps_rule("a contest that has ended stays as it is", endings_are_final)
    proved require kept_endings_are_final

    ends_for_cause = endings.all_changes(before.endings, ((id, contest), _, new_ending) => {
      ending = new_ending else return false
      is_under_way = before.is_in(id, :revealing) or before.is_in(id, :reading)
      is_under_way and ending.round == before.rounds.count_under(id) and match ending.verdict {
        :ordered => before.has_role(id, user, :official) and after.is_in(id, :full_count)
        else => outcomes.get((id, ending.round)) is some(outcome)
          and before.bears_out(id, outcome, contest, ending.verdict)
      }
    })

    kept_ends_for_cause = tx.keeps_rule(
      "a contest ends only by its own outcome or the official's order",
      ends_for_cause,
    )
    proved require kept_ends_for_cause

    counted_for_cause = audits.all_changes(before.audits, (id, _, now) => {
      if now?.phase != :full_count { return true }
      after.verdicts(id).all(verdict => verdict is not none)
    })

    kept_counted_for_cause = tx.keeps_rule(
      "an audit goes to a full count only once every contest has ended",
      counted_for_cause,
    )
    proved require kept_counted_for_cause

    read_by_own_board = pulls.all_changes(before.pulls, ((id, _, _), old_pull, new_pull) => {
      now = new_pull else return false
      was = old_pull else return now.reading is none
      is_its_board = before.people.get((id, user)) == Person { name: was.board, role: :board }
      now.round == was.round
        and (now.reading == was.reading or (is_its_board and before.is_open(id, was.round)))
    })

    kept_read_by_own_board = tx.keeps_rule(
      "a drawn ballot stays drawn, and only its board reads it, in its open round",
      read_by_own_board,
    )
    proved require kept_read_by_own_board

    stays_with_its_reader = pulls.all_changes(before.pulls, (_, was, now) => {
      was?.board == now?.board or (was?.reading is none and now?.reading is none)
    })

    kept_stays_with_its_reader =
      tx.keeps_rule("a ballot that has been read stays with its board", stays_with_its_reader)
    proved require kept_stays_with_its_reader

    rounds_are_in_order = rounds.all_changes(
      before.rounds,
      ((id, number), old_round, new_round) => {
        now = new_round else return false
        if old_round is some(was) { return now.sizes == was.sizes }
        number == before.rounds.count_under(id) + 1 and now.sizes.exceeds(before.sizes(id))
      },
    )

    kept_rounds_are_in_order =
      tx.keeps_rule("a round comes next in order, and keeps its larger sample", rounds_are_in_order)
    proved require kept_rounds_are_in_order

    // A closed round's list is its ballots' draws up to its sizes, so this keeps it as it
    // was.
    draws_are_only_added = pulls.all_changes(before.pulls, ((id, _, _), was, new_pull) => {
      now = new_pull else return false
      if was?.draws == now.draws { return true }
      earlier = was?.draws else []
      (drawn, to_draw) = (before.sizes(id), after.sizes(id))
      now.draws.first_items(earlier.size) == earlier
        and now.draws[earlier.size..].all(
          draw => to_draw.includes(draw) and not drawn.includes(draw)
        )
        and (was is not none
          or (not now.draws.is_empty() and now.round == before.rounds.count_under(id) + 1))
    })

    kept_draws_are_only_added = tx.keeps_rule(
      "a ballot keeps its draws, and only a new round adds a ballot or a draw",
      draws_are_only_added,
    )
    proved require kept_draws_are_only_added

    // This one is checked and not proved, since a rule's proof can't follow the sampler. The claims
    // on `progress.open_round` prove it of the code that opens rounds.
    is_the_samplers = rounds.all_changes(before.rounds, ((id, _), was, _) => {
      was is not none or after.lists_each_draw_once(id)
    })

    tx.guard_rule("a round opens with each of the sampler's draws listed once", is_the_samplers)

    changed_by_its_people = audits.all_changes(before.audits, (id, was, _) => {
      was is none or before.people.has((id, user))
    })
      and rounds.all_changes(before.rounds, ((id, _), _, _) => before.people.has((id, user)))
      and outcomes.all_changes(before.outcomes, ((id, _), _, _) => before.people.has((id, user)))
      and endings.all_changes(before.endings, ((id, _), _, _) => before.people.has((id, user)))
      and pulls.all_changes(before.pulls, ((id, _, _), _, _) => before.people.has((id, user)))
    kept_changed_by_its_people =
      tx.keeps_rule("only an audit's people move it on", changed_by_its_people)
    proved require kept_changed_by_its_people

    appointed_by_official = people.all_changes(before.people, ((id, member), _, _) => {
      before.has_role(id, user, :official) or (member == user and not before.audits.has(id))
    })

    kept_appointed_by_official =
      tx.keeps_rule("only its official changes an audit's people", appointed_by_official)
    proved require kept_appointed_by_official

    // An official may read the records, so making a board one would end its blindness.
    started_by_official = people.all_changes(before.people, ((id, member), _, now) => {
      now?.role != :official or (member == user and not before.audits.has(id))
    })

    kept_started_by_official =
      tx.keeps_rule("nobody becomes an audit's official but by starting it", started_by_official)
    proved require kept_started_by_official

    seals_are_own = contributions.all_changes(before.contributions, ((id, member), _, now) => {
      if now is none { return before.has_role(id, user, :official) }
      member == user and before.has_role(id, user, :observer)
    })

    kept_seals_are_own = tx.keeps_rule(
      "only an observer sets their seal, and only the official removes it",
      seals_are_own,
    )
    proved require kept_seals_are_own

    boards_are_on_record = people.all_changes(before.people, ((id, _), was, now) => {
      if (was?.role != :board and now?.role != :board) or not after.is_locked(id) { return true }
      entry = board_changes.get((id, before.board_changes.count_under(id) + 1)) else return false
      entry.tells_of(was, now) and entry.at == time
    })

    kept_boards_are_on_record =
      tx.keeps_rule("after the lock, no board comes or goes without an entry", boards_are_on_record)
    proved require kept_boards_are_on_record

    entries_are_only_added = board_changes.all_changes(
      before.board_changes,
      ((id, number), was, _) => {
        was is none
          and number == before.board_changes.count_under(id) + 1
          and before.is_locked(id)
          and before.has_role(id, user, :official)
      },
    )

    kept_entries_are_only_added = tx.keeps_rule(
      "a locked audit's official adds its board changes in order, and none changes or goes",
      entries_are_only_added,
    )
    proved require kept_entries_are_only_added
  }
}

table may_follow(earlier: Phase, later: Phase) -> Bool {
  :setup     | :revealing or :full_count => true
  :revealing | :reading or :full_count   => true
  :reading   | :confirmed or :full_count => true
  _          | _                         => false
}
