// Which revisions are released, and that each carton keeps its leaflet whatever happens then.
import json
import tasks
import server/scenarios { anonymous, power_loss, start }
import ../design { Design }
import ../main { with_server }
import ../names { Id }
import ../samples {
  bench, bench_with_all_hardware, bench_with_early_seat, bench_with_same_names, with_up_screw,
}
import ./calls {
  add_product, add_staff, hire, leaflet_for, log_in, page_for, release, save, set_up_bench,
}

test "a release needs an engineer, and a revision with no problems" with scenarios {
  with_server(() => {
    lan = set_up_bench()
    expect release(anonymous(), "lot-1", 1).status() == 401
    expect release(hire("mai", :writer), "lot-1", 1).status() == 403
    expect release(lan, "lot-1", 3).status() == 404
    _ = save(lan, bench_with_early_seat())
    refusal = release(lan, "lot-1", 3)
    expect refusal.status() == 409 and refusal.text_at("error") == "has_problems"
    expect lan.get("/products/bench/batches").int_at("items.size") == 0
    expect anonymous().get("/leaflets/0000-0000-0000").status() == 404
  })
}

test "a design whose hardware or tools share a name is saved, but isn't released" with scenarios {
  with_server(() => {
    lan = set_up_bench()
    saved = save(lan, bench_with_same_names())
    expect saved.status() == 201 and saved.json_at("report.can_release") == "false"
    expect saved.json_at("report.problems.0")
      == `{"kind":"same_name","subject":"m6x70","other":"4x50",`
        + `"message":"The hardware m6x70 has the same name as 4x50."}`

    refusal = release(lan, "lot-1", 3)
    expect refusal.status() == 409 and refusal.text_at("error") == "has_problems"
    expect lan.get("/products/bench/batches").int_at("items.size") == 0
  })
}

test "a design with a screw through its seat is saved, but isn't released" with scenarios {
  with_server(() => {
    lan = set_up_bench()
    expect save(lan, with_up_screw(bench(), 120)).json_at("report")
      == `{"can_release":false,"problems":[{"kind":"sticks_out","subject":"up-screw",`
        + `"message":"The tip of up-screw ends outside every part."}]}`

    refusal = release(lan, "lot-1", 3)
    expect refusal.status() == 409 and refusal.text_at("error") == "has_problems"
    _ = save(lan, with_up_screw(bench(), 110))
    expect release(lan, "lot-1", 4).status() == 201
  })
}

test "a carton keeps its leaflet through design changes and a power cut" with scenarios {
  with_server(() => {
    lan = set_up_bench()
    first = release(lan, "lot-1", 1)
    expect first.status() == 201 and first.text_at("released_by") == "lan"
    original = leaflet_for(first)
    expect original.int_at("leaflet.bag.4x50.count") == 3
    expect original.text_at("leaflet.steps.2.fastening.tool") == "4 mm hex key"

    expect save(lan, Design { ..bench(), title: "New bench" }).int_at("revision") == 3
    expect release(lan, "lot-1", 3).text_at("error") == "already_released"
    expect leaflet_for(release(lan, "lot-2", 2)).int_at("leaflet.bag.4x50.count") == 4
    expect leaflet_for(release(lan, "lot-3", 3)).text_at("leaflet.title") == "New bench"

    power_loss()
    start([])
    expect leaflet_for(first).body == original.body
    again = release(lan, "lot-1", 1)
    expect again.status() == 200 and again.body == first.body
    expect lan.get("/products/bench/batches").int_at("items.size") == 3
  })
}

test "a bench with washers, nuts and a dowel is released in the suggested order, and outlasts a restart"
    with scenarios {
  with_server(() => {
    lan = set_up_bench()
    draft = save(lan, Design { ..bench_with_all_hardware(), steps: [] })
    expect release(lan, "lot-1", 3).status() == 409
    steps = json.decode<List<Id>>(draft.json_at("report.suggested_steps"))
    expect steps.size == 13 and bench_with_all_hardware().bag["washer"].count == 3
    expect save(lan, Design { ..bench_with_all_hardware(), steps }).int_at("revision") == 4

    released = release(lan, "lot-1", 4)
    (page, shown) = (page_for(released), leaflet_for(released))
    expect page.body.count("<li>") == 13 and shown.int_at("leaflet.steps.size") == 13

    power_loss()
    start([])
    expect page_for(released).body == page.body and leaflet_for(released).body == shown.body
  })
}

test "products whose batches have the same name keep their own leaflets" with scenarios {
  with_server(() => {
    lan = set_up_bench()
    _ = add_product(lan, "bench-2")
    _ = lan.post("/products/bench-2/revisions", json.encode(Design { ..bench(), title: "Other" }))
    other = lan.put("/products/bench-2/batches/lot-1", `{"revision":1}`)
    expect leaflet_for(release(lan, "lot-1", 1)).text_at("leaflet.title") == bench().title
    expect leaflet_for(other).text_at("leaflet.title") == "Other"
    expect lan.get("/products/bench/batches").int_at("items.size") == 1
  })
}

test "when two revisions are released for a batch at once, only one is" with scenarios {
  with_server(() => {
    lan = set_up_bench()
    replies = simulate(only: [], () => tasks.map_index(2, i => release(lan, "lot-1", i + 1)))
    expect replies.map(reply => reply.status()).sorted() == [201, 409]
    for i, reply in replies {
      if reply.status() == 201 {
        expect leaflet_for(reply).int_at("leaflet.bag.4x50.spares") == i + 1
      }
    }
  })
}

test "when one revision is released for a batch twice at once, both get the same code"
    with scenarios {
  with_server(() => {
    lan = set_up_bench()
    replies = simulate(only: [], () => tasks.map_index(2, _ => release(lan, "lot-1", 1)))
    expect replies.map(reply => reply.status()).sorted() == [200, 201]
    expect replies[0].body == replies[1].body
  })
}

test "an engineer who's made a writer during a release either finishes it or gets 403"
    with scenarios {
  with_server(() => {
    lan = set_up_bench()
    id = add_staff("bo", :engineer)
    (admin, bo) = (log_in("admin"), log_in("bo"))
    statuses = simulate(only: [], () => tasks.map_index(2, i => {
      reply = if i == 0 {
        release(bo, "lot-1", 1)
      } else {
        admin.put("/staff/{id}/role", `{"role":"writer"}`)
      }

      reply.status()
    }))

    released_count = lan.get("/products/bench/batches").int_at("items.size")
    expect statuses == [if released_count == 1 { 201 } else { 403 }, 204]
  })
}

test "whatever fails, a code that was given out works, and a retry gets the same one"
    with scenarios {
  with_server(() => {
    lan = set_up_bench()
    replies = simulate(() => tasks.map_index(2, i => release(lan, "lot-{i}", i + 1)))
    for i, reply in replies {
      if reply.end is :status(201) { expect leaflet_for(reply).int_at("revision") == i + 1 }
      retry = release(lan, "lot-{i}", i + 1)
      expect leaflet_for(retry).int_at("leaflet.bag.4x50.spares") == i + 1
      if reply.end is :status(201) { expect retry.body == reply.body }
    }

    expect lan.get("/products/bench/batches").int_at("items.size") == 2
  })
}

type Furniture = bench | stool
type Lot = first | second
type RevisionNumber = Int where 1 <= it <= 3

type Action =
  | save_good(Furniture)
  | save_faulty(Furniture)
  | release(Furniture, Lot, RevisionNumber)
  | cut_power

type Actions = List<Action> where it.size <= 16

data ModelRevision { product: Furniture, title: Text, is_good: Bool }
data ModelCarton { product: Furniture, lot: Lot, revision: Int, title: Text, code: Text }

// Each revision has a title of its own, by which its leaflet is known.
test "every carton shows its own revision, whatever staff do" (actions: Actions) with scenarios {
  set_time_limit(5m)
  with_server(() => {
    lan = hire("lan", :engineer)
    for product in Furniture.all { _ = add_product(lan, product.name) }

    var saved = List<ModelRevision>(), cartons = List<ModelCarton>()
    opening: List<Action> = [:save_good(:bench), :save_good(:stool), :save_good(:bench)]
    for at, action in opening + actions {
      match action {
        :save_good(product) | :save_faulty(product) => {
          is_good = action is :save_good(_)
          design = Design {
            ..if is_good { bench() } else { bench_with_early_seat() },
            title: "Design {at}.",
          }

          reply = lan.post("/products/{product.name}/revisions", json.encode(design))
          saved.push(ModelRevision { product, title: design.title, is_good })
          expect reply.int_at("revision") == saved.count(it => it.product == product)
        }
        :release(product, lot, revision) => {
          reply = lan.put(
            "/products/{product.name}/batches/{lot.name}",
            json.object().put("revision", revision).finish(),
          )
          history = saved.filter(it => it.product == product)
          if revision > history.size {
            expect reply.status() == 404
          } else if not history[revision - 1].is_good {
            expect reply.status() == 409 and reply.text_at("error") == "has_problems"
          } else if cartons.first_where(it => it.product == product and it.lot == lot)
              is some(carton) {
            if carton.revision == revision {
              expect reply.status() == 200 and reply.text_at("carton_code") == carton.code
            } else {
              expect reply.status() == 409 and reply.text_at("error") == "already_released"
            }
          } else {
            expect reply.status() == 201
            cartons.push(ModelCarton {
              product,
              lot,
              revision,
              title: history[revision - 1].title,
              code: reply.text_at("carton_code"),
            })
          }
        }
        :cut_power => {
          power_loss()
          start([])
        }
      }

      for carton in cartons { expect_own_leaflet(carton) }
    }
  })
}

fn expect_own_leaflet(carton: ModelCarton) {
  shown = anonymous().get("/leaflets/{carton.code}")
  expect shown.text_at("leaflet.title") == carton.title
    and shown.int_at("revision") == carton.revision
  expect shown.text_at("product") == carton.product.name
    and shown.text_at("batch") == carton.lot.name
  expect anonymous().get("/?code={carton.code}").contains("<h1>{carton.title}</h1>")
}
