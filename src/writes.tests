import tasks
import server/scenarios { TestClient, anonymous, as_user, set_disk_fault, wait }
import ./scenes { Team, with_server }

with scenarios

fn patient(name: Str, route: Str = "/join") -> TestClient {
  reply = anonymous().with_timeout(1h).post(route, "name={name}&password={name}+password", :form)
  as_user(name).with_timeout(1h).with_login(reply)
}

fn start_audit(official: TestClient) -> Text {
  "/audits/{official.post("/audits", scenes.mayoral_race).text_at("id")}"
}

fn use_every_write(admin: TestClient, name: Str) {
  official = patient(name)
  expect admin.put("/officials/{name}", "").status() == 204
  expect official.delete(start_audit(official)).status() == 204

  team = Team {
    path: start_audit(official),
    official,
    observers: List.filled_by(2, at => patient("{name}_observer{at}")),
    boards: List.filled_by(2, at => patient("{name}_board{at}")),
    pieces: ["{name} 1", "{name} 2"],
  }

  for observer in team.observers {
    expect team.appoint(observer.name, "observer").status() == 201
  }

  for board in team.boards { expect team.appoint(board.name, "board").status() == 201 }
  expect official.put("{team.path}/boxes", scenes.two_boxes).status() == 204
  for box in ["east", "west"] { expect team.load(box, scenes.records()).status() == 204 }
  team.seal_and_lock()
  team.reveal_all()
  team.read_round(1, scenes.first_is_missing)
  expect team.close(1).text_at("decision") == "enlarge"
  expect team.dismiss(team.boards[1].name).status() == 204
  expect official.post("{team.path}/full-count", "").status() == 204

  expect admin.delete("/officials/{name}").status() == 204
  passwords = "password={name}+password&new_password=another+password"
  renewed = official.with_login(official.post("/password", passwords, :form))
  expect renewed.post("/logout", "").status() == 204
}

// A slow disk stands in for large changes, since work takes no time here.
test "every write waits its turn behind slow ones" {
  with_server(() => {
    admin = patient("root", "/login")
    set_disk_fault(:slow(each(20s, 29s)))
    _ = tasks.map_index(3, at => use_every_write(admin, "ann{at}"))
  })
}

// The store starts a sync again after 30 s, so on this disk the writes wait until it's mended.
test "writes that are held up for many minutes still get their usual answers" {
  with_server(() => {
    admin = patient("root", "/login")
    set_disk_fault(:slow(70s))
    _ = tasks.all(
      () => tasks.map_index(3, at => use_every_write(admin, "ann{at}")),
      () => {
        wait(20m)
        set_disk_fault(:ok)
      },
    )
  })
}
