// The calls that the tests of the routes share. They work inside `with_server`, from main.tests.
import json
import server/scenarios { Reply, TestClient, anonymous, as_user }
import ../design { Design }
import ../roles { Role }
import ../samples { bench }

// Unless another is given, the password is the one that the account was made with.
pub fn try_log_in(name: Str, password: Str? = none) -> Reply {
  typed = "{password else "{name} password"}".replace(" ", "+")
  anonymous().post("/login", "name={name}&password={typed}", :form)
}

pub fn log_in(name: Str) -> TestClient { as_user(name).with_login(try_log_in(name)) }

pub fn id_of(name: Str) -> Text { try_log_in(name).text_at("id") }

// Returns the new account's id.
pub fn add_staff(name: Str, role: Role) -> Text {
  new = json.object().put("name", name).put("password", "{name} password").put("role", role.name)
  log_in("admin").post("/staff", new.finish()).text_at("id")
}

pub fn hire(name: Str, role: Role) -> TestClient {
  _ = add_staff(name, role)
  log_in(name)
}

pub fn add_product(client: TestClient, id: Str) -> Reply {
  client.post("/products", json.object().put("id", id).put("name", "Ghế {id}").finish())
}

pub fn save(client: TestClient, design: Design) -> Reply {
  client.post("/products/bench/revisions", json.encode(design))
}

pub fn release(client: TestClient, batch: Str, revision: Int) -> Reply {
  client.put("/products/bench/batches/{batch}", json.object().put("revision", revision).finish())
}

pub fn leaflet_for(released: Reply) -> Reply {
  anonymous().get("/leaflets/{released.text_at("carton_code")}")
}

pub fn page_for(released: Reply) -> Reply {
  anonymous().get("/?code={released.text_at("carton_code")}")
}

// Returns an engineer, who has saved revisions 1 and 2 of the bench. The second has two spares.
pub fn set_up_bench() -> TestClient {
  lan = hire("lan", :engineer)
  _ = add_product(lan, "bench")
  var changed = bench()
  changed.bag["4x50"].spares = 2
  changed.bag["4x50"].count = 4
  for design in [bench(), changed] { expect save(lan, design).status() == 201 }
  lan
}
