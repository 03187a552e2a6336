// These tests run the real server on a simulated network, disk and clock. Each begins on
// 2027-03-01, just after 09:00.
import server/scenarios { TestClient, anonymous, as_user, kill, start }

with scenarios

const admin_settings: List<Text> = ["ADMIN_NAME=admin", "ADMIN_PASSWORD=admin password"]

fn with_server(scene: fn()) { scenarios.run(main, settings: admin_settings, scene) }

fn log_in(name: Str) -> TestClient {
  as_user(name)
    .with_login(anonymous().post("/login", "name={name}&password={name}+password", :form))
}

test "a tank is added once, and outlasts a crash" {
  with_server(() => {
    admin = log_in("admin")
    expect anonymous().post("/tanks", `{"name":"hot"}`).status() == 401
    expect admin.post("/tanks", `{"name":"Hot tank"}`).status() == 400
    expect admin.post("/tanks", `{"name":"hot"}`).status() == 201

    kill()
    start([])
    expect admin.post("/tanks", `{"name":"hot"}`).text_at("error") == "taken"
  })
}
