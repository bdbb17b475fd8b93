import json
import server/scenarios { Reply, anonymous }
import ./scenes { mayoral_race, sign_up, with_server }

test "the admin alone says who may start audits" with scenarios {
  with_server(() => {
    (root, olga) = (scenes.log_in("root"), sign_up("olga"))
    expect olga.put("/officials/olga", "").status() == 403
    expect root.put("/officials/nobody", "").status() == 404
    expect root.put("/officials/olga", "").status() == 204
    expect olga.post("/audits", mayoral_race).status() == 201

    expect olga.delete("/officials/root").status() == 403
    expect root.delete("/officials/root").status() == 403
    expect root.delete("/officials/olga").status() == 204
    expect olga.post("/audits", mayoral_race).status() == 403
  })
}

fn join_as(name: Str) -> Reply {
  login = json.object().put("name", name).put("password", "a long password").finish()
  anonymous().post("/join", login)
}

// Nothing here could show that the address is theirs, so it could never be given a role.
test "nobody joins under an email address" with scenarios {
  with_server(() => {
    expect scenes.refusal(join_as("olga@example.org")) == "400 bad_name"
    expect join_as("olga").status() == 200
  })
}

// Parts of a name that mean something in an address or a path.
const odd_parts: List<Text> = ["a", "B", "@", ".", ".org", ";", "/", "\\", "%2e", "+", " ", "é"]

type OddPart = Int where 0 <= it < 12
type OddName = List<OddPart> where 1 <= it.size <= 5

test "whoever can join can be appointed, dismissed and made an official" (parts: OddName)
    with scenarios {
  with_server(() => {
    name = parts.map(part => odd_parts[part]).join("")
    joined = join_as(name)
    if joined.status() != 200 {
      expect scenes.refusal(joined) == "400 bad_name"
      return
    }

    root = scenes.log_in("root")
    people = "/audits/{root.post("/audits", mayoral_race).text_at("id")}/people"
    as_board = json.object().put("name", name).put("role", "board").finish()
    expect root.post(people, as_board).status() == 201
    expect root.delete("{people}/{name.percent_encode()}").status() == 204
    expect root.put("/officials/{name.percent_encode()}", "").status() == 204
    expect root.delete("/officials/{name.percent_encode()}").status() == 204
  })
}
