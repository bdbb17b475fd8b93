import tasks
import server/scenarios { TestClient, set_disk_fault, wait }
import ./scenes { Team, log_in, sign_up, with_server }

with scenarios

const patience = 1h

fn start_audit(official: TestClient) -> Text {
  "/audits/{official.post("/audits", scenes.mayoral_race).text_at("id")}"
}

fn use_every_write(admin: TestClient, name: Str) {
  official = sign_up(name, patience)
  expect admin.put("/officials/{name}", "").status() == 204
  expect official.delete(start_audit(official)).status() == 204

  team = Team {
    path: start_audit(official),
    official,
    observers: List.filled_by(2, at => sign_up("{name}_observer{at}", patience)),
    boards: List.filled_by(2, at => sign_up("{name}_board{at}", patience)),
    pieces: ["{name} 1", "{name} 2"],
  }

  for observer in team.observers {
    expect team.appoint(observer.name, "observer").status() == 201
  }

  for board in team.boards { expect team.appoint(board.name, "board").status() == 201 }
  expect official.put("{team.path}/boxes", scenes.two_boxes).status() == 204
  for box in ["east", "west"] { expect team.load(box, scenes.records()).status() == 204 }
  team.seal_and_lock()
  team.reveal_all()
  team.read_round(1, scenes.first_is_missing)
  expect team.close(1).text_at("decision") == "enlarge"
  expect team.dismiss(team.boards[1].name).status() == 204
  expect official.post("{team.path}/full-count", "").status() == 204

  expect admin.delete("/officials/{name}").status() == 204
  passwords = "password={name}+password&new_password=another+password"
  renewed = official.with_login(official.post("/password", passwords, :form))
  expect renewed.post("/logout", "").status() == 204
}

// A slow disk stands in for large changes, since work takes no time here.
test "every write waits its turn behind slow ones" {
  with_server(() => {
    admin = log_in("root", patience)
    set_disk_fault(:slow(each(20s, 29s)))
    _ = tasks.map_index(3, at => use_every_write(admin, "ann{at}"))
  })
}

// The store starts a sync again after 30 s, so on this disk the writes wait until it's mended.
test "writes that are held up for many minutes still get their usual answers" {
  with_server(() => {
    admin = log_in("root", patience)
    set_disk_fault(:slow(70s))
    _ = tasks.all(
      () => tasks.map_index(3, at => use_every_write(admin, "ann{at}")),
      () => {
        wait(20m)
        set_disk_fault(:ok)
      },
    )
  })
}
