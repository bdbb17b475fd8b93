import server/scenarios
import ./scenes { mayoral_race, sign_up, with_server }

test "the admin alone says who may start audits" with scenarios {
  with_server(() => {
    (root, olga) = (scenes.log_in("root"), sign_up("olga"))
    expect olga.put("/officials/olga", "").status() == 403
    expect root.put("/officials/nobody", "").status() == 404
    expect root.put("/officials/olga", "").status() == 204
    expect olga.post("/audits", mayoral_race).status() == 201

    expect olga.delete("/officials/root").status() == 403
    expect root.delete("/officials/root").status() == 403
    expect root.delete("/officials/olga").status() == 204
    expect olga.post("/audits", mayoral_race).status() == 403
  })
}
