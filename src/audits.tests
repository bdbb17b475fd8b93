import server/scenarios { anonymous }
import ./scenes { log_in, mayoral_race, sign_up, with_server }

with scenarios

test "only an official can start an audit" {
  with_server(() => {
    expect anonymous().post("/audits", mayoral_race).status() == 401
    expect sign_up("eve").post("/audits", mayoral_race).status() == 403
    created = log_in("root").post("/audits", mayoral_race)
    expect created.status() == 201 and created.int_at("contests.0.seats") == 1
  })
}

test "an audit that makes no sense is refused" {
  with_server(() => {
    root = log_in("root")
    for (good, bad) in [
      (`"Ben"`, `"ada"`),
      (`"Ben"`, `" Ben"`),
      (`"Ben"`, `"B\nen"`),
      (`"Ben"`, `""`),
      (`60`, `-1`),
      (`60`, `5000001`),
      (`"Mayor"`, `"Mayor","seats":2`),
      (`"Mayor"`, `"Mayor","seats":0`),
    ] {
      expect root.post("/audits", mayoral_race.replace(good, bad)).status() == 400
    }
  })
}
