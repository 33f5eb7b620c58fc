// These tests run the real server on a simulated network, disk and clock.
import json
import server/scenarios { Reply, TestClient, anonymous, as_user, kill, start }

fn with_server(scene: fn()) {
  scenarios.run(main, settings: ["ADMIN_NAME=admin", "ADMIN_PASSWORD=admin password"], scene)
}

fn log_in(name: Str) -> TestClient {
  as_user(name)
    .with_login(anonymous().post("/login", "name={name}&password={name}+password", :form))
}

fn add_product(client: TestClient, id: Str) -> Reply {
  client.post("/products", json.object().put("id", id).put("name", "Ghế {id}").finish())
}

test "staff add a product once, and it survives a crash" with scenarios {
  with_server(() => {
    admin = log_in("admin")
    expect add_product(anonymous(), "bench").status() == 401
    expect add_product(admin, "Bench").status() == 400
    expect add_product(admin, "bench").text_at("name") == "Ghế bench"

    kill()
    start([])
    expect add_product(admin, "bench").status() == 409
  })
}
