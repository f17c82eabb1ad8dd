// These tests run the real server on a simulated network, disk and clock.
import server/scenarios { TestClient, anonymous, as_user }

fn with_server(scene: fn()) {
  scenarios.run(main, settings: ["TEACHER_NAME=rania", "TEACHER_PASSWORD=rania password"], scene)
}

fn sign_up(name: Str) -> TestClient {
  as_user(name).with_login(anonymous().post("/join", "name={name}&password={name}+password", :form))
}

fn log_in(name: Str) -> TestClient {
  as_user(name)
    .with_login(anonymous().post("/login", "name={name}&password={name}+password", :form))
}

test "only a teacher sets an assignment" with scenarios {
  with_server(() => {
    body = `{"title":"Week 1"}`
    expect log_in("rania").post("/assignments", body).text_at("title") == "Week 1"
    expect sign_up("omar").post("/assignments", body).status() == 403
    expect anonymous().post("/assignments", body).status() == 401
  })
}

test "only a teacher gives roles" with scenarios {
  with_server(() => {
    (teacher, lina, omar) = (log_in("rania"), sign_up("lina"), sign_up("omar"))
    expect omar.put("/members/omar/role", `{"role":"mentor"}`).status() == 403
    expect teacher.put("/members/nobody/role", `{"role":"mentor"}`).status() == 404

    expect teacher.put("/members/lina/role", `{"role":"mentor"}`).status() == 204
    expect lina.put("/members/omar/role", `{"role":"mentor"}`).status() == 403

    expect teacher.put("/members/lina/role", `{"role":"teacher"}`).status() == 204
    expect lina.put("/members/omar/role", `{"role":"mentor"}`).status() == 204
    expect lina.put("/members/rania/role", `{"role":"student"}`).status() == 403
  })
}
