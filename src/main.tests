// These tests run the real server on a simulated network, disk and clock.
import server/scenarios { TestClient, anonymous, as_user }

fn with_server(scene: fn()) {
  scenarios.run(main, settings: ["TEACHER_NAME=rania", "TEACHER_PASSWORD=rania password"], scene)
}

fn sign_up(name: Str) -> TestClient {
  as_user(name).with_login(anonymous().post("/join", "name={name}&password={name}+password", :form))
}

fn log_in(name: Str) -> TestClient {
  as_user(name)
    .with_login(anonymous().post("/login", "name={name}&password={name}+password", :form))
}

test "only a teacher sets an assignment" with scenarios {
  with_server(() => {
    body = `{"title":"Week 1"}`
    expect log_in("rania").post("/assignments", body).text_at("title") == "Week 1"
    expect sign_up("omar").post("/assignments", body).status() == 403
    expect anonymous().post("/assignments", body).status() == 401
  })
}
