// These tests run the real server on a simulated network, disk and clock.
import json
import tasks
import server/access_test { Customer }
import server/request_search
import server/scenarios { anonymous, power_loss, start }
import server/two_worlds
import ./design { Design, Fastener, Hardware }
import ./names { Id }
import ./samples {
  bench, bench_json, bench_with_all_hardware, bench_with_early_seat, bench_with_same_names,
  bench_with_two_bolts, with_bolt_heads, with_key_on_top, with_nut, with_up_screw,
}
import ./route_tests/calls {
  add_product, add_staff, hire, leaflet_for, log_in, page_for, release, save, set_up_bench,
}

pub fn with_server(scene: fn()) {
  scenarios.run(main, settings: ["ADMIN_NAME=admin", "ADMIN_PASSWORD=admin password"], scene)
}

test "a carton keeps its leaflet through design changes and a power cut" with scenarios {
  with_server(() => {
    lan = set_up_bench()
    first = release(lan, "lot-1", 1)
    expect first.status() == 201 and first.text_at("released_by") == "lan"
    original = leaflet_for(first)
    expect original.int_at("leaflet.bag.4x50.count") == 3
    expect original.text_at("leaflet.steps.2.fastening.tool") == "4 mm hex key"

    expect save(lan, Design { ..bench(), title: "New bench" }).int_at("revision") == 3
    expect release(lan, "lot-1", 3).text_at("error") == "already_released"
    expect leaflet_for(release(lan, "lot-2", 2)).int_at("leaflet.bag.4x50.count") == 4
    expect leaflet_for(release(lan, "lot-3", 3)).text_at("leaflet.title") == "New bench"

    power_loss()
    start([])
    expect leaflet_for(first).body == original.body
    again = release(lan, "lot-1", 1)
    expect again.status() == 200 and again.body == first.body
    expect lan.get("/products/bench/batches").int_at("items.size") == 3
  })
}

test "a leaflet's JSON has all of each step, as the writer sent it" with scenarios {
  with_server(() => {
    lan = hire("lan", :engineer)
    _ = add_product(lan, "bench")
    sent = bench_json.replace(`"direction": "right"`, `"direction": "right", "approach": "up"`)
    _ = lan.post("/products/bench/revisions", sent)
    shown = leaflet_for(release(lan, "lot-1", 1))
    expect shown.json_at("leaflet.steps.1")
      == `{"id":"rail","name":"Rail","note":"",`
        + `"blocks":[{"x":[40,1160],"y":[180,220],"z":[340,400]}],"direction":"down"}`
    expect shown.json_at("leaflet.steps.2")
      == `{"id":"left-bolt","name":"M6 × 70 bolt","note":"",`
        + `"blocks":[{"x":[0,70],"y":[197,203],"z":[367,373]}],"direction":"right",`
        + `"fastening":{"hardware":"m6x70","joins":["left-end","rail"],"tool":"4 mm hex key",`
        + `"tool_space":{"x":[-100,0],"y":[130,270],"z":[300,440]},"approach":"up"}}`
  })
}

test "a bench with washers, nuts and a dowel is released in the suggested order, and outlasts a restart"
    with scenarios {
  with_server(() => {
    lan = set_up_bench()
    draft = save(lan, Design { ..bench_with_all_hardware(), steps: [] })
    expect release(lan, "lot-1", 3).status() == 409
    steps = json.decode<List<Id>>(draft.json_at("report.suggested_steps"))
    expect steps.size == 13 and bench_with_all_hardware().bag["washer"].count == 3
    expect save(lan, Design { ..bench_with_all_hardware(), steps }).int_at("revision") == 4

    released = release(lan, "lot-1", 4)
    (page, shown) = (page_for(released), leaflet_for(released))
    expect page.body.count("<li>") == 13 and shown.int_at("leaflet.steps.size") == 13

    power_loss()
    start([])
    expect page_for(released).body == page.body and leaflet_for(released).body == shown.body
  })
}

test "a leaflet's JSON has each head, washer, nut and dowel that was checked" with scenarios {
  with_server(() => {
    lan = set_up_bench()
    _ = save(lan, with_bolt_heads(bench_with_all_hardware(), diameter: 10, height: 4))
    shown = leaflet_for(release(lan, "lot-1", 3))
    expect shown.int_at("leaflet.bag.m6x70.head_height") == 4
    expect shown.int_at("leaflet.bag.m6x70.head_diameter") == 10
    expect shown.json_at("leaflet.steps.3.fastening")
      == `{"hardware":"m6x70","joins":["left-end","rail"],"tool":"4 mm hex key",`
        + `"tool_space":{"x":[-106,-2],"y":[130,270],"z":[300,440]},"approach":"right",`
        + `"head":{"x":[-6,-2],"y":[195,205],"z":[365,375]},`
        + `"washers":[{"hardware":"washer","block":{"x":[-2,0],"y":[194,206],"z":[364,376]},`
        + `"path":{"x":[-2,0],"y":[194,206],"z":[364,376]}}],"barrel_nut":"left-barrel"}`
    expect shown.json_at("leaflet.steps.4.fastening.receives") == `["right-end"]`
    expect shown.text_at("leaflet.steps.9.fastening.onto") == "brace-bolt"
  })
}

test "a nut's washers lie in order from the nut inward, in the JSON and on the page"
    with scenarios {
  var design = with_nut(bench())
  design.bag["spring"] = Hardware { name: "Spring washer", length: 1, diameter: 10, count: 1 }
  design.bag["flat"] = Hardware { name: "Flat washer", length: 2, diameter: 12, count: 1 }
  design.fasteners["nut"].washers = ["spring", "flat"]
  design.fasteners["nut"].head.y = 248
  with_server(() => {
    lan = set_up_bench()
    expect save(lan, design).json_at("report.problems") == "[]"
    released = release(lan, "lot-1", 3)
    (shown, nut) = (leaflet_for(released), "leaflet.steps.7.fastening")
    expect shown.json_at("{nut}.washers.0.block.y") == "[242,243]"
    expect shown.json_at("{nut}.washers.1.block.y") == "[240,242]"
    expect shown.json_at("{nut}.tool_space.y") == "[243,268]"
    expect page_for(released).body
      .contains("Washers, in order from the nut inward: Spring washer, then Flat washer.")
  })
}

test "a design of parts alone is released, and its page has an empty bag and no tools"
    with scenarios {
  steps: List<Id> = ["rail", "left-end", "right-end", "seat"]
  with_server(() => {
    lan = set_up_bench()
    saved = save(lan, Design { title: "Bench", parts: bench().parts, steps })
    expect saved.json_at("report.problems") == "[]"
    page = page_for(release(lan, "lot-1", 3)).body
    expect page.contains(
      "<table><tr><th>Item</th><th>Diameter × length</th><th>Packed</th><th>Left over</th></tr></table>"
    )
    expect page.contains("<h2>Tools</h2>\n<p>None</p>")
  })
}

test "two bolts under an on_top key are released, and the JSON has its shorter space"
    with scenarios {
  with_server(() => {
    lan = set_up_bench()
    _ = save(lan, bench_with_two_bolts())
    released = release(lan, "lot-1", 3)

    power_loss()
    start([])
    expect leaflet_for(released).json_at("leaflet.steps.2.fastening")
      == `{"hardware":"m6x70","joins":["left-end","rail"],"tool":"4 mm hex key",`
        + `"tool_space":{"x":[-104,-4],"y":[130,270],"z":[285,425]},"approach":"right",`
        + `"head":{"x":[-4,0],"y":[193,207],"z":[348,362]}}`
  })
}

test "with no head sizes, on_top tools give the same leaflet" with scenarios {
  with_server(() => {
    lan = set_up_bench()
    _ = lan.post(
      "/products/bench/revisions",
      bench_json.replace(`"width"`, `"on_top": true, "width"`),
    )
    shown = leaflet_for(release(lan, "lot-1", 3))
    expect shown.json_at("leaflet.steps.2.fastening.tool_space")
      == `{"x":[-100,0],"y":[130,270],"z":[300,440]}`
    expect shown.json_at("leaflet") == leaflet_for(release(lan, "lot-2", 1)).json_at("leaflet")
  })
}

test "products whose batches have the same name keep their own leaflets" with scenarios {
  with_server(() => {
    lan = set_up_bench()
    _ = add_product(lan, "bench-2")
    _ = lan.post("/products/bench-2/revisions", json.encode(Design { ..bench(), title: "Other" }))
    other = lan.put("/products/bench-2/batches/lot-1", `{"revision":1}`)
    expect leaflet_for(release(lan, "lot-1", 1)).text_at("leaflet.title") == bench().title
    expect leaflet_for(other).text_at("leaflet.title") == "Other"
    expect lan.get("/products/bench/batches").int_at("items.size") == 1
  })
}

test "a release needs an engineer, and a revision with no problems" with scenarios {
  with_server(() => {
    lan = set_up_bench()
    expect release(anonymous(), "lot-1", 1).status() == 401
    expect release(hire("mai", :writer), "lot-1", 1).status() == 403
    expect release(lan, "lot-1", 3).status() == 404
    _ = save(lan, bench_with_early_seat())
    refusal = release(lan, "lot-1", 3)
    expect refusal.status() == 409 and refusal.text_at("error") == "has_problems"
    expect lan.get("/products/bench/batches").int_at("items.size") == 0
    expect anonymous().get("/leaflets/0000-0000-0000").status() == 404
  })
}

test "a design whose hardware or tools share a name is saved, but isn't released" with scenarios {
  with_server(() => {
    lan = set_up_bench()
    saved = save(lan, bench_with_same_names())
    expect saved.status() == 201 and saved.json_at("report.can_release") == "false"
    expect saved.json_at("report.problems.0")
      == `{"kind":"same_name","subject":"m6x70","other":"4x50",`
        + `"message":"The hardware m6x70 has the same name as 4x50."}`

    refusal = release(lan, "lot-1", 3)
    expect refusal.status() == 409 and refusal.text_at("error") == "has_problems"
    expect lan.get("/products/bench/batches").int_at("items.size") == 0
  })
}

test "a design with a screw through its seat is saved, but isn't released" with scenarios {
  with_server(() => {
    lan = set_up_bench()
    expect save(lan, with_up_screw(bench(), 120)).json_at("report")
      == `{"can_release":false,"problems":[{"kind":"sticks_out","subject":"up-screw",`
        + `"message":"The tip of up-screw ends outside every part."}]}`

    refusal = release(lan, "lot-1", 3)
    expect refusal.status() == 409 and refusal.text_at("error") == "has_problems"
    _ = save(lan, with_up_screw(bench(), 110))
    expect release(lan, "lot-1", 4).status() == 201
  })
}

test "when two revisions are released for a batch at once, only one is" with scenarios {
  with_server(() => {
    lan = set_up_bench()
    replies = simulate(only: [], () => tasks.map_index(2, i => release(lan, "lot-1", i + 1)))
    expect replies.map(reply => reply.status()).sorted() == [201, 409]
    for i, reply in replies {
      if reply.status() == 201 {
        expect leaflet_for(reply).int_at("leaflet.bag.4x50.spares") == i + 1
      }
    }
  })
}

test "when one revision is released for a batch twice at once, both get the same code"
    with scenarios {
  with_server(() => {
    lan = set_up_bench()
    replies = simulate(only: [], () => tasks.map_index(2, _ => release(lan, "lot-1", 1)))
    expect replies.map(reply => reply.status()).sorted() == [200, 201]
    expect replies[0].body == replies[1].body
  })
}

test "an engineer who's made a writer during a release either finishes it or gets 403"
    with scenarios {
  with_server(() => {
    lan = set_up_bench()
    id = add_staff("bo", :engineer)
    (admin, bo) = (log_in("admin"), log_in("bo"))
    statuses = simulate(only: [], () => tasks.map_index(2, i => {
      reply = if i == 0 {
        release(bo, "lot-1", 1)
      } else {
        admin.put("/staff/{id}/role", `{"role":"writer"}`)
      }

      reply.status()
    }))

    released_count = lan.get("/products/bench/batches").int_at("items.size")
    expect statuses == [if released_count == 1 { 201 } else { 403 }, 204]
  })
}

test "whatever fails, a code that was given out works, and a retry gets the same one"
    with scenarios {
  with_server(() => {
    lan = set_up_bench()
    replies = simulate(() => tasks.map_index(2, i => release(lan, "lot-{i}", i + 1)))
    for i, reply in replies {
      if reply.end is :status(201) { expect leaflet_for(reply).int_at("revision") == i + 1 }
      retry = release(lan, "lot-{i}", i + 1)
      expect leaflet_for(retry).int_at("leaflet.bag.4x50.spares") == i + 1
      if reply.end is :status(201) { expect retry.body == reply.body }
    }

    expect lan.get("/products/bench/batches").int_at("items.size") == 2
  })
}

test "a shopper types the code on their carton, and reads the leaflet" with scenarios {
  with_server(() => {
    code = release(set_up_bench(), "lot-1", 1).text_at("carton_code")
    expect anonymous().get("/").contains(`name="code"`)
    shown = anonymous().get("/?code={code.lower_ascii().replace("-", "+")}")
    expect shown.status() == 200 and shown.contains("Hội An garden bench") and shown.contains(code)

    missing = anonymous().get("/?code=0000-0000-0000")
    expect missing.status() == 404 and missing.contains("No leaflet has that code")
  })
}

test "a code that's pasted with other spaces or dashes still finds its leaflet" with scenarios {
  with_server(() => {
    code = release(set_up_bench(), "lot-1", 1).text_at("carton_code")
    for pasted in ["{code}\t", code.replace("-", "\u{a0}"), code.replace("-", "\u{2011}")] {
      expect anonymous().get("/?code={pasted.percent_encode()}").contains("Hội An garden bench")
    }
  })
}

test "a code that's pasted with minus signs finds its page and its JSON, but not with stars"
    with scenarios {
  with_server(() => {
    code = release(set_up_bench(), "lot-1", 1).text_at("carton_code")
    for route in ["/?code=", "/leaflets/"] {
      for dash in ["\u{2212}", "\u{2053}", "\u{207b}", "\u{208b}"] {
        shown = anonymous().get(route + code.replace("-", dash).percent_encode())
        expect shown.status() == 200 and shown.body == anonymous().get(route + code).body
      }

      expect anonymous().get(route + code.replace("-", "*")).status() == 404
    }
  })
}

type Furniture = bench | stool
type Lot = first | second
type RevisionNumber = Int where 1 <= it <= 3

type Action =
  | save_good(Furniture)
  | save_faulty(Furniture)
  | release(Furniture, Lot, RevisionNumber)
  | cut_power

type Actions = List<Action> where it.size <= 16

data ModelRevision { product: Furniture, title: Text, is_good: Bool }
data ModelCarton { product: Furniture, lot: Lot, revision: Int, title: Text, code: Text }

// Each revision has a title of its own, by which its leaflet is known.
test "every carton shows its own revision, whatever staff do" (actions: Actions) with scenarios {
  set_time_limit(5m)
  with_server(() => {
    lan = hire("lan", :engineer)
    for product in Furniture.all { _ = add_product(lan, product.name) }

    var saved = List<ModelRevision>(), cartons = List<ModelCarton>()
    opening: List<Action> = [:save_good(:bench), :save_good(:stool), :save_good(:bench)]
    for at, action in opening + actions {
      match action {
        :save_good(product) | :save_faulty(product) => {
          is_good = action is :save_good(_)
          design = Design {
            ..if is_good { bench() } else { bench_with_early_seat() },
            title: "Design {at}.",
          }

          reply = lan.post("/products/{product.name}/revisions", json.encode(design))
          saved.push(ModelRevision { product, title: design.title, is_good })
          expect reply.int_at("revision") == saved.count(it => it.product == product)
        }
        :release(product, lot, revision) => {
          reply = lan.put(
            "/products/{product.name}/batches/{lot.name}",
            json.object().put("revision", revision).finish(),
          )
          history = saved.filter(it => it.product == product)
          if revision > history.size {
            expect reply.status() == 404
          } else if not history[revision - 1].is_good {
            expect reply.status() == 409 and reply.text_at("error") == "has_problems"
          } else if cartons.first_where(it => it.product == product and it.lot == lot)
              is some(carton) {
            if carton.revision == revision {
              expect reply.status() == 200 and reply.text_at("carton_code") == carton.code
            } else {
              expect reply.status() == 409 and reply.text_at("error") == "already_released"
            }
          } else {
            expect reply.status() == 201
            cartons.push(ModelCarton {
              product,
              lot,
              revision,
              title: history[revision - 1].title,
              code: reply.text_at("carton_code"),
            })
          }
        }
        :cut_power => {
          power_loss()
          start([])
        }
      }

      for carton in cartons { expect_own_leaflet(carton) }
    }
  })
}

fn expect_own_leaflet(carton: ModelCarton) {
  shown = anonymous().get("/leaflets/{carton.code}")
  expect shown.text_at("leaflet.title") == carton.title
    and shown.int_at("revision") == carton.revision
  expect shown.text_at("product") == carton.product.name
    and shown.text_at("batch") == carton.lot.name
  expect anonymous().get("/?code={carton.code}").contains("<h1>{carton.title}</h1>")
}

// The next three tests find every route by themselves. There's only one exporter, so the
// "customers" that they set up are two teams of its staff, who share everything.
fn set_up_team(name: Str) -> Customer {
  (admin, engineer, writer) =
    (log_in("admin"), hire("{name}-engineer", :engineer), hire("{name}-writer", :writer))
  leaver_id = add_staff("{name}-leaver", :writer)
  _ = admin.put("/staff/{leaver_id}/role", `{"role":"engineer"}`)
  leaver = log_in("{name}-leaver")
  _ = admin.delete("/staff/{leaver_id}")

  product = "{name}-bench"
  _ = add_product(writer, product)
  _ = writer.post("/checks", bench_json)
  _ = writer.post("/products/{product}/revisions", bench_json)
  _ = writer.post("/products/{product}/revisions", json.encode(Design {
    ..bench(),
    title: "Draft by {name}",
  }))

  // The search only notices the fields of a design's first fastener.
  fitted = with_key_on_top(bench_with_all_hardware())
  for first in ["left-bolt", "brace-bolt", "nut", "dowel"] {
    var design = Design { ..fitted, fasteners: Map() }
    design.fasteners[first] = Fastener { ..fitted.fasteners[first], approach: :up }
    for id, fastener in fitted.fasteners { _ = design.fasteners.get_or_insert(id, fastener) }
    for path in ["/checks", "/products/{product}/revisions"] {
      _ = writer.post(path, json.encode(design))
    }
  }

  _ = leaflet_for(engineer.put("/products/{product}/batches/lot-1", `{"revision":1}`))

  change =
    json.object().put("old_password", "{name}-spare password").put("new_password", "a new password")
  _ = hire("{name}-spare", :writer).post("/password", change.finish())

  Customer {
    people: [admin, engineer, writer],
    refused: [
      (engineer, "/staff/*"),
      (writer, "/staff/*"),
      (writer, "PUT /products/*"),
      (leaver, "/* except / /healthz /login /leaflets/*"),
    ],
  }
}

test "each route refuses those who may not use it" with scenarios {
  set_time_limit(5m)
  access_test.run(with_server, set_up_team, [
    :shared("/*"),
    :shared_input("GET /leaflets/:code", "code"),
  ])
}

test "no sequence of requests breaks a rule or gets a 500" (seed: request_search.Seed)
    with scenarios {
  set_time_limit(5m)
  request_search.run(with_server, seed, set_up_team)
}

test "a shopper can't tell that there's a new draft" with scenarios {
  set_time_limit(5m)
  two_worlds.run(with_server, worlds => {
    lan = set_up_bench()
    _ = leaflet_for(release(lan, "lot-1", 1))
    _ = worlds.secretly(owner: lan, outsiders: [anonymous()], () => save(lan, Design {
      ..bench(),
      title: "Next year's bench",
    }))
  })
}
