// Adding products, and checking and saving designs.
import json
import tasks
import server/scenarios { anonymous, kill, start }
import ../design { Design }
import ../main { with_server }
import ../names { Id }
import ../samples { bench, bench_json, bench_with_all_hardware, bench_with_early_seat }
import ./calls { add_product, hire, log_in, release, save, set_up_bench }

test "staff add a product once, and it survives a crash" with scenarios {
  with_server(() => {
    admin = log_in("admin")
    expect add_product(anonymous(), "bench").status() == 401
    expect add_product(admin, "Bench").status() == 400
    expect add_product(admin, "bench").text_at("name") == "Ghế bench"

    kill()
    start([])
    expect add_product(admin, "bench").status() == 409
  })
}

test "a writer saves a draft, is told what's in the way, and takes the suggested order"
    with scenarios {
  with_server(() => {
    mai = hire("mai", :writer)
    expect save(mai, bench()).status() == 404
    _ = add_product(mai, "bench")

    draft = save(mai, bench_with_early_seat())
    expect draft.status() == 201 and draft.int_at("revision") == 1
    expect draft.json_at("report.can_release") == "false"
    expect draft.text_at("report.problems.0.kind") == "tool_blocked"

    steps = json.decode<List<Text>>(draft.json_at("report.suggested_steps"))
    mended = save(mai, Design { ..bench_with_early_seat(), steps: steps.map(id => Id(id)) })
    expect mended.int_at("revision") == 2 and mended.json_at("report.can_release") == "true"

    first = mai.get("/products/bench/revisions/1")
    expect first.text_at("saved_by") == "mai"
    expect json.decode<Design>(first.json_at("design")) == bench_with_early_seat()
    expect mai.get("/products/bench/revisions/1/report").body == draft.json_at("report")
    expect mai.get("/products/bench/revisions/3").status() == 404

    newest = mai.get("/products/bench/revisions?limit=1")
    expect newest.int_at("items.0.revision") == 2
    expect mai.get("/products/bench/revisions?from={newest.text_at("next")}")
        .int_at("items.0.revision")
      == 1
    expect mai.get("/products").text_at("items.0.id") == "bench"
  })
}

test "writers who save at the same time each get a revision of their own" with scenarios {
  with_server(() => {
    mai = hire("mai", :writer)
    _ = add_product(mai, "bench")
    numbers = simulate(only: [], () => {
      tasks.map_index(
        3,
        i => save(mai, Design { ..bench(), title: "Bench {i}" }).int_at("revision"),
      )
    })

    for i, number in numbers {
      expect mai.get("/products/bench/revisions/{number}").text_at("design.title") == "Bench {i}"
    }
  })
}

test "a design that makes no sense is refused, and a trial saves nothing" with scenarios {
  with_server(() => {
    mai = hire("mai", :writer)
    _ = add_product(mai, "bench")
    refusal = mai.post(
      "/products/bench/revisions",
      bench_json.replace(`"tool": "hex-key"`, `"tool": "saw"`),
    )
    expect refusal.status() == 400 and refusal.text_at("field") == "fasteners.left-bolt.tool"

    // A misspelled field mustn't be skipped, or its fasteners would never be checked.
    expect mai.post("/checks", bench_json.replace(`"fasteners"`, `"fastners"`)).status() == 400
    expect mai.post("/checks", bench_json).json_at("can_release") == "true"
    expect mai.get("/products/bench/revisions").int_at("items.size") == 0
  })
}

type Limited = title | note | blocks | tool_length

// The bench's JSON, with this much in one field.
fn bench_with_size(limited: Limited, size: Int) -> Text {
  rail = `{"x": [40, 1160], "y": [180, 220], "z": [340, 400]}`
  match limited {
    :title => bench_json.replace("Hội An garden bench", "\u{1ebf}".repeat(size))
    :note => bench_json.replace("The oiled side faces up.", "\u{1ebf}".repeat(size))
    :blocks => bench_json.replace(rail, "{rail}, ".repeat(size - 1) + rail)
    :tool_length => bench_json.replace(`"length": 200`, `"length": ` + "{size}")
  }
}

test "a design at a limit is released, and one more is refused by its field" with scenarios {
  (limited, limit, field) = each<(Limited, Int, Str)>(
    (:title, 120, "title"),
    (:note, 500, "parts.seat.note"),
    (:blocks, 16, "parts.rail.blocks"),
    (:tool_length, 10_000, "tools.screwdriver.length"),
  )

  with_server(() => {
    lan = set_up_bench()
    saved = lan.post("/products/bench/revisions", bench_with_size(limited, limit))
    expect saved.json_at("report.problems") == "[]" and release(lan, "lot-1", 3).status() == 201
    refusal = lan.post("/products/bench/revisions", bench_with_size(limited, limit + 1))
    expect refusal.status() == 400 and refusal.text_at("field") == field
  })
}

test "a fastener's lists are refused by their field, if they're too long, repeat or are missing"
    with scenarios {
  with_server(() => {
    mai = hire("mai", :writer)
    _ = add_product(mai, "bench")
    for (from, to, field) in [
      (`["washer"]`, `["washer","washer","washer","washer","washer"]`, "left-bolt.washers"),
      (`"receives":["right-end"]`, `"receives":["right-end","right-end"]`, "dowel.receives"),
      (
        `"receives":["right-end"]`,
        `"receives":["a","b","c","d","e","f","g","h","i"]`,
        "dowel.receives",
      ),
      (`"joins":["left-end","rail"],`, "", "left-bolt.joins"),
      (`"joins":["left-end","rail"]`, `"joins":[]`, "left-bolt.joins"),
      (`"onto"`, `"joins":[],"onto"`, "nut.joins"),
      (`"direction":"forward"`, `"direction":"backward"`, "nut.direction"),
    ] {
      sent = json.encode(bench_with_all_hardware()).replace(from, to)
      refusal = mai.post("/products/bench/revisions", sent)
      expect refusal.status() == 400 and refusal.text_at("field") == "fasteners.{field}"
    }

    expect mai.get("/products/bench/revisions").int_at("items.size") == 0
  })
}

fn bench_with_on_top(value: Str) -> Text {
  bench_json.replace(`"width": 140`, `"width": 140, "on_top": ` + value)
}

test "on_top is kept as it's sent, and anything but true or false is refused" with scenarios {
  with_server(() => {
    mai = hire("mai", :writer)
    _ = add_product(mai, "bench")
    path = "/products/bench/revisions"
    for value in [`"yes"`, `"true"`, `""`, "null", "1", "0", "[]"] {
      for route in ["/checks", path] {
        refusal = mai.post(route, bench_with_on_top(value))
        expect refusal.status() == 400 and refusal.text_at("field") == "tools.hex-key.on_top"
      }
    }

    for at, value in ["true", "false"] {
      expect mai.post(path, bench_with_on_top(value)).int_at("revision") == at + 1
      expect mai.get("{path}/{at + 1}").json_at("design.tools.hex-key.on_top") == value
    }
  })
}
