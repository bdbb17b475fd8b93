import tasks
import server/scenarios { TestClient, set_disk_fault, wait }
import ./elections { spring }
import ./scenes { Team, log_in, sign_up, start_audit, with_server }

with scenarios

const patience = 1h

fn use_every_write(admin: TestClient, name: Str) {
  official = sign_up(name, patience)
  expect admin.put("/officials/{name}", "").status() == 204
  mistake = start_audit(spring, official, [], [])
  expect official.delete(mistake.path).status() == 204

  observers = List.filled_by(2, at => sign_up("{name}_observer{at}", patience))
  boards = List.filled_by(2, at => sign_up("{name}_board{at}", patience))
  team = Team {
    ..start_audit(spring, official, observers, boards),
    pieces: ["{name} 1", "{name} 2"],
  }

  team.load_and_draw()
  team.lose_first_draw()
  expect team.close(1).text_at("decision") == "enlarge"
  expect team.dismiss(team.boards[1].name).status() == 204
  expect official.post("{team.path}/full-count", "").status() == 204

  expect admin.delete("/officials/{name}").status() == 204
  passwords = "password={name}+password&new_password=another+password"
  renewed = official.with_login(official.post("/password", passwords, :form))
  expect renewed.post("/logout", "").status() == 204
}

// A slow disk stands in for large changes, since work takes no time here.
test "every write waits its turn behind slow ones" {
  with_server(() => {
    admin = log_in("root", patience)
    set_disk_fault(:slow(each(20s, 29s)))
    _ = tasks.map_index(3, at => use_every_write(admin, "ann{at}"))
  })
}

// The store starts a sync again after 30 s, so on this disk the writes wait until it's mended.
test "writes that are held up for many minutes still get their usual answers" {
  with_server(() => {
    admin = log_in("root", patience)
    set_disk_fault(:slow(70s))
    _ = tasks.all(
      () => tasks.map_index(3, at => use_every_write(admin, "ann{at}")),
      () => {
        wait(20m)
        set_disk_fault(:ok)
      },
    )
  })
}
