import tasks
import server/scenarios { kill, power_loss, start }
import ./elections { for_ben, records_by, scanned_at, spring_records, two_boxes }
import ./replies { refusal }
import ./scenes { Team, appointed, loaded, locked, unanimous, with_server }

with scenarios

test "an audit can't be locked until every box has its records" {
  with_server(() => {
    team = appointed()
    expect refusal(team.lock()) == "409 no_boxes"
    _ = team.official.put("{team.path}/boxes", two_boxes)
    _ = team.load("east", spring_records)
    expect refusal(team.lock()) == "409 records_missing"
  })
}

test "the records have to add up to the reported results, and an overvote adds nothing" {
  with_server(() => {
    team = loaded()
    overvoted = records_by(position => {
      if position == 1 { `{"Mayor":["Ada","Ben"]}` } else { scanned_at(position) }
    })

    _ = team.load("west", overvoted)
    reply = team.lock()
    expect refusal(reply) == "409 totals_differ" and reply.contains("add up to 139")
    expect reply.text_at("field") == "contests[0].candidates[0].votes"
  })
}

test "a lock needs a board, two observers and a seal from each" {
  with_server(() => {
    team = loaded()
    expect team.seal(0, "apple").status() == 204
    expect refusal(team.lock()) == "409 seals_missing"
    _ = team.dismiss("ann_observer2")
    expect refusal(team.lock()) == "409 needs_observers"
    for board in team.boards { _ = team.dismiss(board.name) }
    expect refusal(team.lock()) == "409 needs_board"
  })
}

test "a seal is an observer's own, and goes when they're dismissed" {
  with_server(() => {
    team = loaded()
    expect team.seal(0, "apple").status() == 204 and team.seal(0, "apple").status() == 204
    expect refusal(team.seal(1, "apple")) == "409 duplicate_seal"
    expect team.observers[1].put("{team.path}/seal", `{"seal":"pear"}`).status() == 400
    expect refusal(team.official.put("{team.path}/seal", scenes.seal_of("fig"))) == "403 wrong_role"
    _ = team.dismiss("ann_observer1")
    expect team.seal(1, "apple").status() == 204
  })
}

test "the lock fixes all that could steer the sample" {
  with_server(() => {
    team = locked()
    _ = scenes.sign_up("eve")
    for reply in [
      team.official.put("{team.path}/boxes", two_boxes),
      team.load("east", spring_records),
      team.seal(0, "fig"),
      team.appoint("eve", "observer"),
      team.dismiss("ann_observer1"),
      team.official.delete(team.path),
      team.lock(),
    ] {
      expect refusal(reply) == "409 wrong_phase"
    }
  })
}

test "a locked audit keeps at least one board" {
  with_server(() => {
    team = locked()
    expect team.dismiss("ann_board1").status() == 204
    expect refusal(team.dismiss("ann_board2")) == "409 needs_board"
  })
}

test "a piece can't be revealed before the lock" {
  with_server(() => {
    team = loaded()
    _ = team.seal(0, "apple")
    expect refusal(team.reveal_piece(0, "apple")) == "409 wrong_phase"
    expect not team.official.get("{team.path}/seed").contains("apple")
  })
}

test "there's no seed until every piece is revealed as it was sealed" {
  with_server(() => {
    team = locked()
    expect team.reveal_piece(1, "pear").status() == 204
    expect team.reveal_piece(1, "pear").status() == 204
    expect refusal(team.reveal_piece(0, "pear")) == "409 wrong_piece"
    expect team.phase() == "revealing"
    expect not team.official.get("{team.path}/seed").body.contains(`"seed"`)

    expect team.reveal_piece(0, "apple").status() == 204
    expect team.phase() == "reading"
    expect team.boards[0].get("{team.path}/seed").text_at("seed") == seeds.hash("apple\npear")
  })
}

test "observers who reveal at the same time open one round" {
  with_server(() => {
    team = locked()
    statuses = simulate(
      only: [],
      () => tasks.map_index(2, at => team.reveal_piece(at, team.pieces[at]).status()),
    )
    expect statuses == [204, 204]
    expect team.pulls(team.official, 1).sum(pull => pull.draws.size) == 15
    expect team.official.get("{team.path}/rounds/2/pulls").status() == 404
  })
}

test "a rehearsal's pieces can't be sealed again" {
  with_server(() => {
    rehearsal = unanimous()
    rehearsal.seal_and_lock()
    rehearsal.reveal_all()
    expect rehearsal.first_positions() == [25, 57, 71, 127, 151]

    team = rehearsal.again()
    for piece in ["apple", "pear"] {
      reply = team.seal(0, piece)
      expect reply.status() == 409 and reply.text_at("error") == "piece_known"
      expect reply.text_at("message").contains("make a new piece")
    }

    expect team.official.get("{team.path}/seed").json_at("observers.0") == `{"name":"olga"}`
    expect team.seal(0, "plum").status() == 204
    expect refusal(team.seal(0, "apple")) == "409 piece_known"
    expect team.official.get("{team.path}/seed").text_at("observers.0.seal") == seeds.hash("plum")
  })
}

test "a piece stays known after a restart, to people who are told nothing of its audit" {
  with_server(() => {
    first = unanimous()
    other = scenes.loaded("bo")
    for observer, piece in other.pieces { expect other.seal(observer, piece).status() == 204 }
    first.seal_and_lock()
    first.reveal_all()
    power_loss()
    start([])

    for reply in [other.seal(0, "apple"), other.lock()] {
      expect refusal(reply) == "409 piece_known"
      for secret in [first.path.trim_prefix("/audits/"), "ann", "olga", "omar", "board1"] {
        expect not reply.contains(secret)
      }
    }

    expect other.lock().text_at("message").ends_with(": bo_observer1, bo_observer2")
  })
}

// Two audits in which the same people have sealed the same pieces.
fn twins(pieces: [Str]) -> (Team, Team) {
  first = Team { ..unanimous(), pieces: pieces.map(piece => "{piece}") }
  second = first.again()
  for team in [first, second] {
    for observer, piece in pieces { expect team.seal(observer, piece).status() == 204 }
  }

  (first, second)
}

test "a piece that becomes known after it's sealed holds up the lock, until it's replaced" {
  with_server(() => {
    (first, second) = twins(["fig", "lime"])
    expect first.lock().status() == 204 and first.reveal_piece(0, "fig").status() == 204
    expect summary(second.lock()) == "409 piece_known olga" and second.phase() == "setup"
    expect second.seal(0, "kiwi").status() == 204 and second.lock().status() == 204
    expect first.reveal_piece(1, "lime").status() == 204
    Team { ..second, pieces: ["kiwi", "lime"] }.reveal_all()
    expect second.first_positions() == [54, 100, 108, 143, 179]
  })
}

test "a refused reveal makes nothing known, and a locked audit goes on with known pieces" {
  with_server(() => {
    (first, second) = twins(["date", "yuzu"])
    expect refusal(first.reveal_piece(0, "date")) == "409 wrong_phase"
    expect first.lock().status() == 204
    expect refusal(first.reveal_piece(0, "yuzu")) == "409 wrong_piece"
    expect second.lock().status() == 204
    for team in [first, second] {
      team.reveal_all()
      expect team.first_positions() == [29, 93, 106, 143, 183]
    }
  })
}

test "every other refusal comes before that of a known piece" {
  with_server(() => {
    (first, second) = twins(["fig", "lime"])
    expect first.lock().status() == 204
    first.reveal_all()
    expect refusal(first.seal(0, "fig")) == "409 wrong_phase"
    expect refusal(second.seal(0, "lime")) == "409 duplicate_seal"
    expect refusal(second.official.put("{second.path}/seal", scenes.seal_of("fig")))
      == "403 wrong_role"

    _ = second.appoint(scenes.sign_up("eve").name, "observer")
    expect refusal(second.lock()) == "409 seals_missing"
    _ = second.load("east", records_by(_ => for_ben, 200))
    expect refusal(second.lock()) == "409 totals_differ"
  })
}

test "a lock that races with a reveal elsewhere is made or refused whole" {
  with_server(() => {
    (first, second) = twins(["fig", "lime"])
    expect first.lock().status() == 204
    (revealed, locking) =
      simulate(only: [], () => tasks.all(() => first.reveal_piece(0, "fig"), () => second.lock()))
    expect revealed.status() == 204
    expect summary(locking)
      == if second.phase() == "setup" { "409 piece_known olga" } else { "204" }
  })
}

type AuditNumber = Int where 0 <= it < 3
type Observer = olga | omar
type Piece = apple | pear | fig | lime

type Step =
  | seal(AuditNumber, Observer, Piece)
  | lock(AuditNumber)
  | reveal_sealed(AuditNumber, Observer)
  | reveal_any(AuditNumber, Observer, Piece)
  | full_count(AuditNumber)
  | restart

type Steps = [Step; 40]  // A scene gets few runs, so each is long.

data ModelAudit {
  sealed: List<Piece> = [:apple, :pear],  // by observer
  revealed: Set<Piece> = Set(),
  is_locked: Bool = false,
  is_counted: Bool = false,
}

// Each method returns the answer that README.md gives for its request.
data Model { audits: List<ModelAudit>, known: Set<Piece> = Set() }

fn Model.seal(edit self, at: Int, observer: Observer, piece: Piece) -> Str {
  if @audits[at].is_locked { return "409 wrong_phase" }
  if @audits[at].sealed[1 - Int(observer)] == piece { return "409 duplicate_seal" }
  if @known.has(piece) { return "409 piece_known" }
  @audits[at].sealed[Int(observer)] = piece
  "204"
}

fn Model.lock(edit self, at: Int) -> Text {
  if @audits[at].is_locked { return "409 wrong_phase" }
  late = Observer.all.filter(observer => @known.has(@audits[at].sealed[Int(observer)]))
  if not late.is_empty() {
    return "409 piece_known" + late.map(observer => " {observer}").join("")
  }

  @audits[at].is_locked = true
  "204"
}

fn Model.reveal_piece(edit self, at: Int, observer: Observer, piece: Piece) -> Str {
  edit audit = @audits[at]
  if not audit.is_locked or audit.is_counted or audit.revealed.size == 2 {
    return "409 wrong_phase"
  }

  if audit.sealed[Int(observer)] != piece { return "409 wrong_piece" }
  audit.revealed.add(piece)
  @known.add(piece)
  "204"
}

fn Model.full_count(edit self, at: Int) -> Str {
  if not @audits[at].is_locked or @audits[at].is_counted { return "409 wrong_phase" }
  @audits[at].is_counted = true
  "204"
}

// A reply's status, its code, and the observers whom it names.
fn summary(reply: scenarios.Reply) -> Text {
  if reply.status() == 204 { return "204" }
  named = Observer.all.filter(observer => reply.text_at("message").contains(observer.name))
  refusal(reply) + named.map(observer => " {observer}").join("")
}

test "in any order of seals, locks and reveals, just the known pieces are refused" (steps: Steps) {
  set_time_limit(5m)
  with_server(() => {
    first = unanimous()
    teams = [copy first, first.again(), first.again()]
    var model = Model { audits: List.filled(3, ModelAudit {}) }
    for team in teams {
      for observer, piece in team.pieces { expect team.seal(observer, piece).status() == 204 }
    }

    // With one audit locked from the start, most runs reveal a piece early on.
    expect summary(first.lock()) == model.lock(0)
    for step in steps {
      match step {
        :seal(at, who, piece) => {
          expect summary(teams[at].seal(Int(who), piece.name)) == model.seal(at, who, piece)
        }
        :lock(at) => expect summary(teams[at].lock()) == model.lock(at)
        :reveal_sealed(at, who) => {
          piece = model.audits[at].sealed[Int(who)]
          reply = teams[at].reveal_piece(Int(who), piece.name)
          expect summary(reply) == model.reveal_piece(at, who, piece)
        }
        :reveal_any(at, who, piece) => {
          reply = teams[at].reveal_piece(Int(who), piece.name)
          expect summary(reply) == model.reveal_piece(at, who, piece)
        }
        :full_count(at) => {
          reply = first.official.post("{teams[at].path}/full-count", "")
          expect summary(reply) == model.full_count(at)
        }
        :restart => {
          kill()
          start([])
        }
      }
    }

    for at, team in teams {
      shown = team.official.get("{team.path}/seed")
      expect (team.phase() != "setup") == model.audits[at].is_locked
      for observer, piece in model.audits[at].sealed {
        expect shown.text_at("observers.{observer}.seal") == seeds.hash(piece.name)
      }
    }
  })
}
