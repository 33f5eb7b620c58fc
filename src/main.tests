// These tests run the real server on a simulated network, disk and clock.
import json
import server/scenarios { Reply, TestClient, anonymous, as_user, kill, start }

fn with_server(scene: fn()) {
  scenarios.run(main, settings: ["ADMIN_NAME=admin", "ADMIN_PASSWORD=admin password"], scene)
}

fn log_in(name: Str) -> TestClient {
  as_user(name)
    .with_login(anonymous().post("/login", "name={name}&password={name}+password", :form))
}

// Returns the new account's id.
fn add_staff(name: Str, role: Role) -> Text {
  new = json.object().put("name", name).put("password", "{name} password").put("role", role.name)
  log_in("admin").post("/staff", new.finish()).text_at("id")
}

fn hire(name: Str, role: Role) -> TestClient {
  _ = add_staff(name, role)
  log_in(name)
}

fn add_product(client: TestClient, id: Str) -> Reply {
  client.post("/products", json.object().put("id", id).put("name", "Ghế {id}").finish())
}

test "staff add a product once, and it survives a crash" with scenarios {
  with_server(() => {
    admin = log_in("admin")
    expect add_product(anonymous(), "bench").status() == 401
    expect add_product(admin, "Bench").status() == 400
    expect add_product(admin, "bench").text_at("name") == "Ghế bench"

    kill()
    start([])
    expect add_product(admin, "bench").status() == 409
  })
}

test "only an admin manages staff" with scenarios {
  with_server(() => {
    id = add_staff("mai", :writer)
    for client in [log_in("mai"), hire("lan", :engineer)] {
      new = `{"name":"bo","password":"a long password","role":"admin"}`
      expect client.post("/staff", new).status() == 403
      expect client.put("/staff/{id}/role", `{"role":"engineer"}`).status() == 403
      expect client.delete("/staff/{id}").status() == 403
      expect client.get("/staff").status() == 403
    }

    admin = log_in("admin")
    expect admin.put("/staff/{id}/role", `{"role":"engineer"}`).status() == 204
    expect anonymous().post("/login", "name=mai&password=mai+password", :form).text_at("role")
      == "engineer"
    expect admin.get("/staff").int_at("staff.size") == 3
  })
}

test "someone who has left is shut out at once" with scenarios {
  with_server(() => {
    id = add_staff("mai", :writer)
    mai = log_in("mai")
    expect log_in("admin").delete("/staff/{id}").status() == 204
    expect add_product(mai, "bench").status() == 401
    expect anonymous().post("/login", "name=mai&password=mai+password", :form).status() == 403
  })
}

test "staff can replace the password that they were given" with scenarios {
  with_server(() => {
    mai = hire("mai", :writer)
    change = `{"old_password":"mai password","new_password":"only mai knows"}`
    expect mai.post("/password", change).status() == 200
    expect anonymous().post("/login", "name=mai&password=mai+password", :form).status() == 401
    expect anonymous().post("/login", "name=mai&password=only+mai+knows", :form).status() == 200
  })
}
