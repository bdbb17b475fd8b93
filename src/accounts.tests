import json
import tasks
import server/scenarios { Reply, TestClient, anonymous, as_user, kill, power_loss, start }
import ./county
import ./elections { for_ada, mayoral_race }
import ./replies { refusal }
import ./scenes { sign_up, with_server }

test "the admin alone says who may start audits" with scenarios {
  with_server(() => {
    (root, olga) = (scenes.log_in("root"), sign_up("olga"))
    expect olga.put("/officials/olga", "").status() == 403
    expect root.put("/officials/nobody", "").status() == 404
    expect root.put("/officials/olga", "").status() == 204
    expect olga.post("/audits", mayoral_race).status() == 201

    expect olga.delete("/officials/root").status() == 403
    expect root.delete("/officials/root").status() == 403
    expect root.delete("/officials/olga").status() == 204
    expect olga.post("/audits", mayoral_race).status() == 403
  })
}

fn join_as(name: Str, password: Str = "a long password") -> Reply {
  login = json.object().put("name", name).put("password", password).finish()
  anonymous().post("/join", login)
}

// Nothing here could show that the address is theirs, so it could never be given a role.
test "nobody joins under an email address" with scenarios {
  with_server(() => {
    expect refusal(join_as("olga@example.org")) == "400 bad_name"
    expect join_as("olga").status() == 200
  })
}

// Parts of a name that mean something in an address or a path.
const odd_parts: List<Text> = ["a", "B", "@", ".", ".org", ";", "/", "\\", "%2e", "+", " ", "é"]

type OddPart = Int where 0 <= it < 12
type OddName = List<OddPart> where 1 <= it.size <= 5

test "whoever can join can be appointed, dismissed and made an official" (parts: OddName)
    with scenarios {
  with_server(() => {
    name = parts.map(part => odd_parts[part]).join("")
    joined = join_as(name)
    if joined.status() != 200 {
      expect refusal(joined) == "400 bad_name"
      return
    }

    root = scenes.log_in("root")
    people = "/audits/{root.post("/audits", mayoral_race).text_at("id")}/people"
    as_board = json.object().put("name", name).put("role", "board").finish()
    expect root.post(people, as_board).status() == 201
    expect root.delete("{people}/{name.percent_encode()}").status() == 204
    expect root.put("/officials/{name.percent_encode()}", "").status() == 204
    expect root.delete("/officials/{name.percent_encode()}").status() == 204
  })
}

const another = "another long password"

fn change(client: TestClient, password: Str, new_password: Str) -> Reply {
  body = json.object().put("password", password).put("new_password", new_password).finish()
  client.post("/password", body)
}

fn log_in_with(name: Str, password: Str) -> Reply {
  anonymous().post("/login", json.object().put("name", name).put("password", password).finish())
}

fn is_signed_in(client: TestClient) -> Bool {
  status = client.get("/audits").status()
  expect status is 200 | 401
  status == 200
}

test "a refused change of password changes nothing" with scenarios {
  with_server(() => {
    (first, second) = (sign_up("board1"), scenes.log_in("board1"))
    _ = sign_up("eve")
    for wrong in ["a wrong password", "eve password", "root password", ""] {
      expect refusal(change(first, wrong, another)) == "403 bad_password"
    }

    expect refusal(change(first, "board1 password", "short")) == "400 bad_password"
    expect change(anonymous(), "board1 password", another).status() == 401
    expect first.post("/password", `{"new_password":"another long password"}`).status() == 400
    expect is_signed_in(first) and is_signed_in(second)
    expect log_in_with("board1", another).status() == 401
    expect log_in_with("board1", "board1 password").status() == 200
  })
}

// Returns a refusal's body, or none if the password was taken.
fn objection(reply: Reply) -> Text? {
  if reply.status() == 200 { return none }
  expect refusal(reply) == "400 bad_password"
  reply.body
}

test "a new password is taken or refused just as it is on joining" with scenarios {
  with_server(() => {
    wanted = each(
      "",
      "seven77",
      "eight888",
      "éééééé",
      "password",
      "Password1",
      "olga password",
      "        ",
      "with a \u{0} in it",
      "ab ".repeat(1365) + "c",
      "ab ".repeat(1365) + "cd",
      "é".repeat(2049),
    )
    expect objection(change(sign_up("olga"), "olga password", wanted))
      == objection(join_as("omar", wanted))
  })
}

test "a new password can be as much like its owner's name as it can on joining" with scenarios {
  with_server(() => {
    (name, wanted) = each(
      ("olga_olsen", "olga_olsen"),
      ("Olga_olsen", "OLGA_Olsen"),
      ("olga_olsen", "olga_olsen\u{a0}"),
      ("olga_olsen", "olga_olsen!"),
      ("olga_olsen", "olga_olsen\u{0}"),
      ("olga olsen", "olga  olsen"),
      ("éléonore", "E\u{301}LÉONORE"),
      ("éléonore", "eleonore"),
      ("großmann", "GROSSMANN"),
      ("ilse_ipek", "İLSE_İPEK"),
      ("ışık_yıldız", "IŞIK_YILDIZ"),
      ("İlse_olsen", "i\u{307}lse_olsen"),
      ("grossmann", "GROẞMANN"),
      ("οδυσσευς", "ΟΔΥΣΣΕΥΣ"),
      ("fiona_olsen", "ﬁona_olsen"),
      ("bo", "bo"),
    )
    space = each("", " ")

    // A digit in front keeps the two accounts apart.
    client = as_user("first").with_login(join_as("1{name}"))
    changed = change(client, "a long password", "{space}1{wanted}")
    expect objection(changed) == objection(join_as("2{name}", "{space}2{wanted}"))
  })
}

test "a new password ends its owner's sessions, and keeps their work" with scenarios {
  with_server(() => {
    team = scenes.unanimous()
    team.seal_and_lock()
    team.reveal_all()
    (first, second) = (team.boards[0], scenes.log_in("board1"))
    pulls = team.pulls(first, 1)
    expect team.enter(first, pulls[0], scenes.seen(for_ada)).status() == 204
    before = first.get("{team.path}/rounds/1/pulls").body

    reply = change(first, "board1 password", another)
    expect not is_signed_in(first) and not is_signed_in(second)
    expect log_in_with("board1", "board1 password").status() == 401
    login = log_in_with("board1", another)
    expect reply.status() == login.status()
    expect reply.body.replace(reply.text_at("token"), login.text_at("token")) == login.body

    board = as_user("board1").with_login(reply)
    shown = board.get("{team.path}/rounds/1/pulls")
    expect shown.body == before and shown.int_at("pulls.0.position") == 25
    expect shown.json_at("pulls.0.reading") == scenes.seen(for_ada)
    for pull in pulls[1..] {
      expect team.enter(board, pull, scenes.seen(for_ada)).status() == 204
    }

    expect team.close(1).text_at("decision") == "confirm"
  })
}

test "an official and an observer keep their roles and seal" with scenarios {
  with_server(() => {
    team = scenes.unanimous()
    for observer, piece in team.pieces { expect team.seal(observer, piece).status() == 204 }
    ann = as_user("ann").with_login(change(team.official, "ann password", another))
    olga = as_user("olga").with_login(change(team.observers[0], "olga password", another))
    expect ann.post("/audits", mayoral_race).status() == 201
    expect ann.post("{team.path}/lock", "").status() == 204
    expect olga.post("{team.path}/reveal", `{"piece":"apple"}`).status() == 204
  })
}

test "not even the admin changes another's password by naming them" with scenarios {
  with_server(() => {
    olga = sign_up("olga")
    for password in ["olga password", "root password"] {
      body =
        json.object().put("name", "olga").put("password", password).put("new_password", another)
      _ = scenes.log_in("root").post("/password", body.finish())
    }

    expect is_signed_in(olga) and log_in_with("olga", another).status() == 401
    expect log_in_with("olga", "olga password").status() == 200
  })
}

test "a new password outlasts a restart, even the admin's" with scenarios {
  with_server(() => {
    _ = sign_up("olga")
    name = each("root", "olga")
    earlier = scenes.log_in(name)
    later = as_user(name).with_login(change(earlier, "{name} password", another))
    power_loss()
    start([])

    expect not is_signed_in(earlier) and is_signed_in(later)
    expect log_in_with(name, "{name} password").status() == 401
    expect log_in_with(name, another).status() == 200
    expect later.put("/officials/olga", "").status() == if name == "root" { 204 } else { 403 }
  })
}

test "a login that races with a change of password leaves no token that works" with scenarios {
  with_server(() => {
    olga = sign_up("olga")
    (changed, login) = simulate(
      only: [],
      () => tasks.all(
        () => change(olga, "olga password", another),
        () => log_in_with("olga", "olga password"),
      ),
    )

    expect is_signed_in(as_user("olga").with_login(changed))
    expect login.status() == 401 or not is_signed_in(as_user("thief").with_login(login))
  })
}

test "of two changes of one password at the same time, one is made" with scenarios {
  with_server(() => {
    clients = [sign_up("olga"), scenes.log_in("olga")]
    replies = simulate(
      only: [],
      () => tasks.map_index(2, at => change(clients[at], "olga password", "{another} {at}")),
    )
    expect replies.count(reply => reply.status() == 200) == 1
    for at, reply in replies {
      is_made = reply.status() == 200
      expect not is_signed_in(clients[at])
      expect (log_in_with("olga", "{another} {at}").status() == 200) == is_made
      if is_made { expect is_signed_in(as_user("olga").with_login(reply)) }
    }
  })
}

test "whatever fails, the old password and the old token end together" with scenarios {
  set_time_limit(5m)
  with_server(() => {
    olga = sign_up("olga")
    reply = simulate(() => change(olga, "olga password", another))
    is_changed = log_in_with("olga", another).status() == 200
    if reply.end is :status(200) { expect is_changed }
    expect is_signed_in(olga) != is_changed
    expect (log_in_with("olga", "olga password").status() == 200) != is_changed
  })
}

// The password is the one that `scenes.log_in` sends. An empty name is the same as none.
fn restart_with_admin(name: Str) {
  start(["ADMIN_NAME={name}", "ADMIN_PASSWORD={name} password"])
}

type Rank = member | official | admin

// What a client is allowed to do. Finding out changes nobody's role.
fn rank_of(client: TestClient) -> Rank {
  match (
    client.post("/audits", mayoral_race).status(),
    client.put("/officials/nobody", "").status(),
  ) {
    (403, 403) => :member
    (201, 403) => :official
    (201, 404) => :admin
    else => panic("those replies fit no role")
  }
}

test "a new admin takes the roles from the old one and the officials, and nothing else"
    with scenarios {
  with_server(() => {
    (audit, pal) = (county.drawn(), sign_up("pal"))
    path = audit.path
    expect audit.official.put("/officials/pal", "").status() == 204
    root = as_user("root").with_login(change(audit.official, "root password", another))
    for name in ["root", "", "olga"] {
      restart_with_admin(name)
      expect [root, pal, audit.observers[0]].map(client => rank_of(client))
        == [:admin, :official, :member]
    }

    people = audit.get("/people").body
    restart_with_admin("second")
    expect root.put("/officials/pal", "").status() == 403
    expect rank_of(root) == :member and rank_of(pal) == :member
    expect audit.get("/people").body == people

    expect log_in_with("root", "root password").status() == 401
    official = as_user("root").with_login(log_in_with("root", another))
    continued = scenes.Team { ..audit, official }
    expect continued.finish(1).text_at("decision") == "confirm"

    second = scenes.log_in("second")
    expect second.get(path).status() == 404 and second.get("/audits").int_at("audits.size") == 0
    expect second.put("/officials/pal", "").status() == 204
    expect rank_of(pal) == :official
    for name in ["second", "root"] {
      restart_with_admin(name)
      expect [root, pal, second].map(client => rank_of(client)) == [:member, :official, :admin]
    }
  })
}

type Who = root | ann | bo | cy | di
type Step = join(Who) | promote(Who) | demote(Who) | restart(Who?)
type Steps = List<Step> where it.size <= 12

// The client keeps the token of the account's first session.
data Account { client: TestClient, rank: Rank }

fn take_step(edit accounts: Map<Text, Account>, step: Step) {
  match step {
    :join(who) => if not accounts.has(who.name) {
      accounts[who.name] = Account { client: sign_up(who.name), rank: :member }
    }
    :promote(who) | :demote(who) => {
      admin = accounts.values().first_where(account => account.rank == :admin)
        else panic("there's always an admin")
      edit target = accounts.get(who.name) else return
      (method, rank) = if step is :promote(_) {
        ("PUT", Rank.official)
      } else {
        ("DELETE", Rank.member)
      }

      _ = admin.client.call(method, "/officials/{who.name}", "")
      if target.rank != :admin { target.rank = rank }
    }
    :restart(who) => {
      places = accounts.values().map(account => account.client.get("/audits").body)
      restart_with_admin(who?.name else "")
      expect accounts.values().map(account => account.client.get("/audits").body) == places
      if who is some(new) and not accounts.has(new.name) {
        for _, edit account in accounts { account.rank = :member }
        client = scenes.log_in(new.name)
        expect client.get("/audits").int_at("audits.size") == 0
        accounts[new.name] = Account { client, rank: :admin }
      }
    }
  }
}

test "only the newest admin, and the officials that they've made, have a role" (steps: Steps)
    with scenarios {
  set_time_limit(5m)
  with_server(() => {
    var accounts = Map<Text, Account>()
    accounts["root"] = Account { client: scenes.log_in("root"), rank: :admin }
    for step in steps {
      take_step(edit accounts, step)
      for _, account in accounts { expect rank_of(account.client) == account.rank }
    }

    for name, _ in accounts { expect log_in_with(name, "{name} password").status() == 200 }
  })
}

test "a start that can't add its admin changes no role" with scenarios {
  with_server(() => {
    (root, pal) = (scenes.log_in("root"), sign_up("pal"))
    expect root.put("/officials/pal", "").status() == 204
    (name, password) =
      each(("second", "short"), ("second", ""), ("ROOT", another), ("Pal", another))
    start(["ADMIN_NAME={name}", "ADMIN_PASSWORD={password}"])
    expect rank_of(root) == :admin and rank_of(pal) == :official
    expect log_in_with(name, password).status() != 200
  })
}

test "whatever fails, the new admin comes and the old roles go together" with scenarios {
  set_time_limit(5m)
  with_server(() => {
    (root, pal) = (scenes.log_in("root"), sign_up("pal"))
    expect root.put("/officials/pal", "").status() == 204
    simulate(() => restart_with_admin("second"))
    is_added = log_in_with("second", "second password").status() == 200
    expect (rank_of(root), rank_of(pal))
      == if is_added { (Rank.member, Rank.member) } else { (Rank.admin, Rank.official) }

    restart_with_admin("second")
    expect [root, pal, scenes.log_in("second")].map(client => rank_of(client))
      == [:member, :member, :admin]
  })
}
