// Runs the real server on a simulated network, disk and clock. The tests here try every route, and
// those of particular routes are in route_tests/.
import json
import server/access_test { Customer }
import server/request_search
import server/scenarios { anonymous }
import server/two_worlds
import ./design { Design, Fastener }
import ./samples { bench, bench_json, bench_with_all_hardware, with_key_on_top }
import ./route_tests/calls {
  add_product, add_staff, hire, leaflet_for, log_in, release, save, set_up_bench,
}

pub fn with_server(scene: fn()) {
  scenarios.run(main, settings: ["ADMIN_NAME=admin", "ADMIN_PASSWORD=admin password"], scene)
}

// The next three tests find every route by themselves. There's only one exporter, so the
// "customers" that they set up are two teams of its staff, who share everything.
fn set_up_team(name: Str) -> Customer {
  (admin, engineer, writer) =
    (log_in("admin"), hire("{name}-engineer", :engineer), hire("{name}-writer", :writer))
  leaver_id = add_staff("{name}-leaver", :writer)
  _ = admin.put("/staff/{leaver_id}/role", `{"role":"engineer"}`)
  leaver = log_in("{name}-leaver")
  _ = admin.delete("/staff/{leaver_id}")

  product = "{name}-bench"
  _ = add_product(writer, product)
  _ = writer.post("/checks", bench_json)
  _ = writer.post("/products/{product}/revisions", bench_json)
  _ = writer.post("/products/{product}/revisions", json.encode(Design {
    ..bench(),
    title: "Draft by {name}",
  }))

  // The search only notices the fields of a design's first fastener.
  fitted = with_key_on_top(bench_with_all_hardware())
  for first in ["left-bolt", "brace-bolt", "nut", "dowel"] {
    var design = Design { ..fitted, fasteners: Map() }
    design.fasteners[first] = Fastener { ..fitted.fasteners[first], approach: :up }
    for id, fastener in fitted.fasteners { _ = design.fasteners.get_or_insert(id, fastener) }
    for path in ["/checks", "/products/{product}/revisions"] {
      _ = writer.post(path, json.encode(design))
    }
  }

  _ = leaflet_for(engineer.put("/products/{product}/batches/lot-1", `{"revision":1}`))

  change =
    json.object().put("old_password", "{name}-spare password").put("new_password", "a new password")
  _ = hire("{name}-spare", :writer).post("/password", change.finish())

  Customer {
    people: [admin, engineer, writer],
    refused: [
      (engineer, "/staff/*"),
      (writer, "/staff/*"),
      (writer, "PUT /products/*"),
      (leaver, "/* except / /healthz /login /leaflets/*"),
    ],
  }
}

test "each route refuses those who may not use it" with scenarios {
  set_time_limit(5m)
  access_test.run(with_server, set_up_team, [
    :shared("/*"),
    :shared_input("GET /leaflets/:code", "code"),
  ])
}

test "no sequence of requests breaks a rule or gets a 500" (seed: request_search.Seed)
    with scenarios {
  set_time_limit(5m)
  request_search.run(with_server, seed, set_up_team)
}

test "a shopper can't tell that there's a new draft" with scenarios {
  set_time_limit(5m)
  two_worlds.run(with_server, worlds => {
    lan = set_up_bench()
    _ = leaflet_for(release(lan, "lot-1", 1))
    _ = worlds.secretly(owner: lan, outsiders: [anonymous()], () => save(lan, Design {
      ..bench(),
      title: "Next year's bench",
    }))
  })
}
