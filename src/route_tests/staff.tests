// Accounts, roles, and what admins may do to each other.
import json
import tasks
import server/scenarios { Reply, TestClient, power_loss, start, wait }
import ../main { with_server }
import ../roles { Role }
import ./calls {
  add_product, add_staff, hire, id_of, leaflet_for, log_in, release, set_up_bench, try_log_in,
}

test "only an admin manages staff" with scenarios {
  with_server(() => {
    id = add_staff("mai", :writer)
    for client in [log_in("mai"), hire("lan", :engineer)] {
      new = `{"name":"bo","password":"a long password","role":"admin"}`
      expect client.post("/staff", new).status() == 403
      expect client.put("/staff/{id}/role", `{"role":"engineer"}`).status() == 403
      expect client.delete("/staff/{id}").status() == 403
      expect client.get("/staff").status() == 403
    }

    admin = log_in("admin")
    expect admin.put("/staff/{id}/role", `{"role":"engineer"}`).status() == 204
    expect try_log_in("mai").text_at("role") == "engineer"
    expect admin.get("/staff").int_at("staff.size") == 3
  })
}

test "someone who has left is shut out at once" with scenarios {
  with_server(() => {
    id = add_staff("mai", :writer)
    mai = log_in("mai")
    expect log_in("admin").delete("/staff/{id}").status() == 204
    expect add_product(mai, "bench").status() == 401
    expect try_log_in("mai").status() == 403
  })
}

test "a token is no use once its owner has logged out" with scenarios {
  with_server(() => {
    mai = hire("mai", :writer)
    expect mai.post("/logout", "").status() == 204
    expect add_product(mai, "bench").status() == 401
  })
}

test "staff can replace the password that they were given" with scenarios {
  with_server(() => {
    mai = hire("mai", :writer)
    change = `{"old_password":"mai password","new_password":"only mai knows"}`
    expect mai.post("/password", change).status() == 200
    expect try_log_in("mai").status() == 401
    expect try_log_in("mai", "only mai knows").status() == 200
  })
}

type Removal = disable | demote

fn remove(admin: TestClient, id: Str, removal: Removal) -> Reply {
  match removal {
    :disable => admin.delete("/staff/{id}")
    :demote => admin.put("/staff/{id}/role", `{"role":"writer"}`)
  }
}

test "an admin who has left is shut out, and what they released stays" with scenarios {
  with_server(() => {
    _ = set_up_bench()
    bo = hire("bo", :admin)
    released = release(bo, "lot-1", 1)
    original = leaflet_for(released)
    expect remove(log_in("admin"), id_of("bo"), :disable).status() == 204
    expect release(bo, "lot-2", 1).status() == 401

    power_loss()
    start([])
    expect release(bo, "lot-2", 1).status() == 401
    expect leaflet_for(released).status() == 200 and leaflet_for(released).body == original.body
  })
}

test "a disabled admin keeps their name and stays disabled, and those whom they added still work"
    with scenarios {
  with_server(() => {
    _ = set_up_bench()
    (admin, bo, bo_id) = (log_in("admin"), hire("bo", :admin), id_of("bo"))
    new = `{"name":"mai","password":"mai password","role":"engineer"}`
    expect bo.post("/staff", new).status() == 201
    expect remove(admin, bo_id, :disable).status() == 204
    expect release(log_in("mai"), "lot-1", 1).status() == 201

    again = admin.post("/staff", `{"name":"bo","password":"a long password","role":"writer"}`)
    expect again.status() == 409 and again.text_at("error") == "taken"
    expect admin.put("/staff/{bo_id}/role", `{"role":"engineer"}`).status() == 204
    expect admin.get("/staff").contains(`"name":"bo","role":"engineer","is_disabled":true`)
    expect try_log_in("bo").status() == 403
  })
}

test "the first admin can be removed, and a restart doesn't bring them back" with scenarios {
  removal = each(Removal.all)
  with_server(() => {
    _ = set_up_bench()
    (first, bo) = (log_in("admin"), hire("bo", :admin))
    expect remove(bo, id_of("admin"), removal).status() == 204
    refusal = if removal == :disable { 401 } else { 403 }
    expect release(first, "lot-1", 1).status() == refusal

    start([])
    expect release(first, "lot-1", 1).status() == refusal
    expect remove(first, id_of("bo"), removal).status() == refusal
    expect bo.get("/staff").int_at("staff.size") == 3
  })
}

test "an admin can't change or disable their own account" with scenarios {
  with_server(() => {
    (bo, id) = (hire("bo", :admin), id_of("bo"))
    for removal in Removal.all {
      refusal = remove(bo, id, removal)
      expect refusal.status() == 403 and refusal.text_at("error") == "outranked"
      expect remove(bo, "nobody", removal).status() == 404
    }

    expect bo.put("/staff/{id}/role", `{"role":"admin"}`).status() == 403
    expect bo.get("/staff").status() == 200
  })
}

test "when the only two admins remove each other at once, one of them stays" with scenarios {
  removals = [each(Removal.all), each(Removal.all)]
  with_server(() => {
    admins = [log_in("admin"), hire("bo", :admin)]
    ids = [id_of("admin"), id_of("bo")]
    statuses = simulate(only: [], () => {
      tasks.map_index(2, i => remove(admins[i], ids[1 - i], removals[i]).status())
    })

    expect statuses.sorted() is [204, 401 | 403]
    for i, admin in admins {
      expect (admin.get("/staff").status() == 200) == (statuses[i] == 204)
    }
  })
}

// A slow body gets the request past sign-in before the removal, and to its change after it. With no
// removal, the same request works.
test "a request that's under way when its admin is removed has no effect" with scenarios {
  set_time_limit(5m)

  // After a few seconds, it's the server library that refuses the request, with 503.
  (removal, delay, refusal) = each<(Removal?, Duration, Int?)>(
    (none, 1s, none),
    (:disable, 1s, 401),
    (:demote, 1s, 403),
    (none, 10s, none),
    (:disable, 10s, 503),
    (:demote, 10s, 503),
  )

  (method, path, body) = each(
    ("PUT", "/products/bench/batches/lot-1", `{"revision":1}`),
    ("POST", "/staff", `{"name":"bo-again","password":"a long password","role":"admin"}`),
    ("PUT", "/staff/ID/role", `{"role":"writer"}`),
    ("DELETE", "/staff/ID", `{"why":"A body isn't needed, but it may be sent."}`),
  )

  with_server(() => {
    _ = set_up_bench()
    (admin, bo, bo_id) = (log_in("admin"), hire("bo", :admin), id_of("bo"))
    call = bo.with_slow_body(delay).new_request(method, path.replace("ID", id_of("admin")), body)
    (before, reply) = tasks.all(
      () => {
        wait(delay / 2)
        if removal is some(how) { expect remove(admin, bo_id, how).status() == 204 }
        staff_and_batches(admin)
      },
      () => call.send(),
    )

    if refusal is some(status) {
      expect reply.status() == status and staff_and_batches(admin) == before
    } else {
      expect reply.status() is 201 | 204 and staff_and_batches(admin) != before
    }
  })
}

fn staff_and_batches(admin: TestClient) -> Text {
  admin.get("/staff").body + admin.get("/products/bench/batches").body
}

type Colleague = admin | bo | mai

// With no role, the account is disabled.
data StaffChange { actor: Colleague, target: Colleague, role: Role? }
type StaffChanges = List<StaffChange> where it.size <= 12

data ModelAccount { role: Role = :admin, is_disabled: Bool = false }

test "whatever admins do to each other, one is left, and only those who are left can act" (
  changes: StaffChanges,
) with scenarios {
  set_time_limit(5m)
  with_server(() => {
    clients = [log_in("admin"), hire("bo", :admin), hire("mai", :admin)]
    ids = Colleague.all.map(colleague => id_of(colleague.name))
    var model = List.filled(3, ModelAccount {})
    for change in changes {
      (actor, target) = (Int(change.actor), Int(change.target))
      reply = if change.role is some(role) {
        clients[actor].put(
          "/staff/{ids[target]}/role",
          json.object().put("role", role.name).finish(),
        )
      } else {
        clients[actor].delete("/staff/{ids[target]}")
      }

      if model[actor].is_disabled {
        expect reply.status() == 401
      } else if model[actor].role != :admin or actor == target {
        expect reply.status() == 403
      } else {
        expect reply.status() == 204
        if change.role is some(role) {
          model[target].role = role
        } else {
          model[target].is_disabled = true
        }
      }

      can_list = clients.map(client => client.get("/staff").status() == 200)
      expect can_list == model.map(account => account == ModelAccount {}) and can_list.has(true)
    }
  })
}
