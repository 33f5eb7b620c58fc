// Finding a leaflet by its carton's code, and what's in it.
import server/scenarios { anonymous, power_loss, start }
import ../design { Design, Hardware }
import ../main { with_server }
import ../names { Id }
import ../samples {
  bench, bench_json, bench_with_all_hardware, bench_with_two_bolts, with_bolt_heads, with_nut,
}
import ./calls { add_product, hire, leaflet_for, page_for, release, save, set_up_bench }

test "a shopper types the code on their carton, and reads the leaflet" with scenarios {
  with_server(() => {
    code = release(set_up_bench(), "lot-1", 1).text_at("carton_code")
    expect anonymous().get("/").contains(`name="code"`)
    shown = anonymous().get("/?code={code.lower_ascii().replace("-", "+")}")
    expect shown.status() == 200 and shown.contains("Hội An garden bench") and shown.contains(code)

    missing = anonymous().get("/?code=0000-0000-0000")
    expect missing.status() == 404 and missing.contains("No leaflet has that code")
  })
}

test "a code that's pasted with other spaces or dashes finds its page and its JSON, but not with stars"
    with scenarios {
  separators = ["\u{a0}", "\u{2011}", "\u{2212}", "\u{2053}", "\u{207b}", "\u{208b}"]
  with_server(() => {
    code = release(set_up_bench(), "lot-1", 1).text_at("carton_code")
    for route in ["/?code=", "/leaflets/"] {
      as_printed = anonymous().get(route + code)
      expect as_printed.contains("Hội An garden bench")
      for separator in separators {
        shown = anonymous().get(route + code.replace("-", separator).percent_encode())
        expect shown.status() == 200 and shown.body == as_printed.body
      }

      expect anonymous().get(route + code.replace("-", "*")).status() == 404
    }

    // A tab can only come from the form, since the server library refuses one in a path.
    expect anonymous().get("/?code={code}%09").contains("Hội An garden bench")
  })
}

test "a leaflet's JSON has all of each step, as the writer sent it" with scenarios {
  with_server(() => {
    lan = hire("lan", :engineer)
    _ = add_product(lan, "bench")
    sent = bench_json.replace(`"direction": "right"`, `"direction": "right", "approach": "up"`)
    _ = lan.post("/products/bench/revisions", sent)
    shown = leaflet_for(release(lan, "lot-1", 1))
    expect shown.json_at("leaflet.steps.1")
      == `{"id":"rail","name":"Rail","note":"",`
        + `"blocks":[{"x":[40,1160],"y":[180,220],"z":[340,400]}],"direction":"down"}`
    expect shown.json_at("leaflet.steps.2")
      == `{"id":"left-bolt","name":"M6 × 70 bolt","note":"",`
        + `"blocks":[{"x":[0,70],"y":[197,203],"z":[367,373]}],"direction":"right",`
        + `"fastening":{"hardware":"m6x70","joins":["left-end","rail"],"tool":"4 mm hex key",`
        + `"tool_space":{"x":[-100,0],"y":[130,270],"z":[300,440]},"approach":"up"}}`
  })
}

test "a leaflet's JSON has each head, washer, nut and dowel that was checked" with scenarios {
  with_server(() => {
    lan = set_up_bench()
    _ = save(lan, with_bolt_heads(bench_with_all_hardware(), diameter: 10, height: 4))
    shown = leaflet_for(release(lan, "lot-1", 3))
    expect shown.int_at("leaflet.bag.m6x70.head_height") == 4
    expect shown.int_at("leaflet.bag.m6x70.head_diameter") == 10
    expect shown.json_at("leaflet.steps.3.fastening")
      == `{"hardware":"m6x70","joins":["left-end","rail"],"tool":"4 mm hex key",`
        + `"tool_space":{"x":[-106,-2],"y":[130,270],"z":[300,440]},"approach":"right",`
        + `"head":{"x":[-6,-2],"y":[195,205],"z":[365,375]},`
        + `"washers":[{"hardware":"washer","block":{"x":[-2,0],"y":[194,206],"z":[364,376]},`
        + `"path":{"x":[-2,0],"y":[194,206],"z":[364,376]}}],"barrel_nut":"left-barrel"}`
    expect shown.json_at("leaflet.steps.4.fastening.receives") == `["right-end"]`
    expect shown.text_at("leaflet.steps.9.fastening.onto") == "brace-bolt"
  })
}

test "a nut's washers lie in order from the nut inward, in the JSON and on the page"
    with scenarios {
  var design = with_nut(bench())
  design.bag["spring"] = Hardware { name: "Spring washer", length: 1, diameter: 10, count: 1 }
  design.bag["flat"] = Hardware { name: "Flat washer", length: 2, diameter: 12, count: 1 }
  design.fasteners["nut"].washers = ["spring", "flat"]
  design.fasteners["nut"].head.y = 248
  with_server(() => {
    lan = set_up_bench()
    expect save(lan, design).json_at("report.problems") == "[]"
    released = release(lan, "lot-1", 3)
    (shown, nut) = (leaflet_for(released), "leaflet.steps.7.fastening")
    expect shown.json_at("{nut}.washers.0.block.y") == "[242,243]"
    expect shown.json_at("{nut}.washers.1.block.y") == "[240,242]"
    expect shown.json_at("{nut}.tool_space.y") == "[243,268]"
    expect page_for(released).body
      .contains("Washers, in order from the nut inward: Spring washer, then Flat washer.")
  })
}

test "two bolts under an on_top key are released, and the JSON has its shorter space"
    with scenarios {
  with_server(() => {
    lan = set_up_bench()
    _ = save(lan, bench_with_two_bolts())
    released = release(lan, "lot-1", 3)

    power_loss()
    start([])
    expect leaflet_for(released).json_at("leaflet.steps.2.fastening")
      == `{"hardware":"m6x70","joins":["left-end","rail"],"tool":"4 mm hex key",`
        + `"tool_space":{"x":[-104,-4],"y":[130,270],"z":[285,425]},"approach":"right",`
        + `"head":{"x":[-4,0],"y":[193,207],"z":[348,362]}}`
  })
}

test "with no head sizes, on_top tools give the same leaflet" with scenarios {
  with_server(() => {
    lan = set_up_bench()
    _ = lan.post(
      "/products/bench/revisions",
      bench_json.replace(`"width"`, `"on_top": true, "width"`),
    )
    shown = leaflet_for(release(lan, "lot-1", 3))
    expect shown.json_at("leaflet.steps.2.fastening.tool_space")
      == `{"x":[-100,0],"y":[130,270],"z":[300,440]}`
    expect shown.json_at("leaflet") == leaflet_for(release(lan, "lot-2", 1)).json_at("leaflet")
  })
}

test "a design of parts alone is released, and its page has an empty bag and no tools"
    with scenarios {
  steps: List<Id> = ["rail", "left-end", "right-end", "seat"]
  with_server(() => {
    lan = set_up_bench()
    saved = save(lan, Design { title: "Bench", parts: bench().parts, steps })
    expect saved.json_at("report.problems") == "[]"
    page = page_for(release(lan, "lot-1", 3)).body
    expect page.contains(
      "<table><tr><th>Item</th><th>Diameter × length</th><th>Packed</th><th>Left over</th></tr></table>"
    )
    expect page.contains("<h2>Tools</h2>\n<p>None</p>")
  })
}
