// Heads that stand out, and tools that work on top of them.
import ../design { Design, Hardware, Tool }
import ../names { Id }
import ../report { Report }
import ../samples {
  add_part, bench, bench_with_early_seat, bench_with_two_bolts, with_bolt_heads, with_key_on_top,
  with_moulding, with_washers,
}
import ./readers { messages, outline }

test "a part can't slide through a head" {
  expect messages(with_bolt_heads(bench(), diameter: 30, height: 30)) == []
  expect messages(with_bolt_heads(bench(), diameter: 30, height: 31))
    == ["seat can't slide down past left-bolt.", "seat can't slide down past right-bolt."]
}

test "a head is in the way of a later tool" {
  var design = with_bolt_heads(bench(), diameter: each(20, 21), height: 4)
  design.tools["hex-key"].width = 2
  design.bag["m6x70"].count = 3
  design.fasteners["low-bolt"] = design.fasteners["left-bolt"]
  design.fasteners["low-bolt"].head.z = 350
  design.steps.insert(3, "low-bolt")
  expect messages(design)
    == if design.bag["m6x70"].head_diameter == 20 {
      []
    } else {
      ["The tool can't reach low-bolt, as left-bolt is in the way."]
    }
}

test "a hex key turns above the next bolt's head only if it's on_top" {
  var design = bench_with_two_bolts()
  expect outline(design) == []
  design.tools["hex-key"].on_top = each<Bool?>(false, none)
  expect outline(design) == ["4 tool_blocked upper-bolt left-bolt", "deadlock"]
}

test "a head that a washer raises is in the way of a key on a lower one" {
  var design = bench_with_two_bolts()
  design.bag["washer"] = Hardware { name: "Washer", length: 2, diameter: 16, count: 1 }
  design.fasteners["left-bolt"].washers = ["washer"]
  design.fasteners["left-bolt"].head.x = -2
  expect outline(design) == ["4 tool_blocked upper-bolt left-bolt", "reorder"]
  expect Report.on(design).suggested_steps == swapped_steps(design)

  design.bag["washer"].count = 2
  design.fasteners["upper-bolt"].washers = ["washer"]
  design.fasteners["upper-bolt"].head.x = -2
  expect outline(design) == []
}

test "a spanner goes before the key that can turn above its bolt" {
  var design = bench_with_two_bolts()
  design.tools["spanner"] = Tool { name: "Spanner", length: 30, width: 140 }
  design.fasteners["upper-bolt"].tool = "spanner"
  expect outline(design) == ["4 tool_blocked upper-bolt left-bolt", "reorder"]
  expect Report.on(design).suggested_steps == swapped_steps(design)
}

test "a key turns above a moulding that's no higher than the head" {
  var design = with_moulding(with_key_on_top(bench()), y: (0, 400), z: (400, 420))
  expect outline(design) == []
  design.parts["left-end"].blocks[1].x = (-5, 0)
  expect outline(design) == ["3 tool_blocked left-bolt left-end", "deadlock"]
}

test "an on_top key needs as much room behind it as any other" {
  var design = with_key_on_top(bench())
  design.fasteners["left-bolt"].approach = :down
  add_part(edit design, 3, "post", (-200, -104), (0, 400), (0, 420))
  expect outline(design) == []

  design.parts["post"].blocks[0].x = (-200, -103)
  expect outline(design) == ["4 tool_blocked left-bolt post", "reorder"]
  expect Report.on(design).suggested_steps == swapped_steps(design)
}

test "on_top tools are still blocked by the seat, with no head sizes" {
  var design = bench_with_early_seat()
  for id in ["hex-key", "screwdriver"] { design.tools[id].on_top = true }
  expect outline(design) == ["6 tool_blocked right-bolt seat", "reorder"]
}

test "a head can't go into a moulding that its key clears, even on a part that it joins" {
  design = with_key_on_top(bench())
  expect outline(with_moulding(design, y: (0, 400), z: (377, 420))) == []

  too_close = with_moulding(design, y: (0, 400), z: (376, 420))
  expect outline(too_close) == ["3 fastener_blocked left-bolt left-end", "deadlock"]
  expect Report.on(too_close).problems[0].message
    == "The tool clears left-end, but left-bolt can't get past it."
}

test "two heads can't share a place under an on_top key" {
  var design = bench_with_two_bolts()
  design.fasteners["upper-bolt"].head.z = 369
  expect outline(design) == []
  design.fasteners["upper-bolt"].head.z = 368
  expect outline(design) == ["4 fastener_blocked upper-bolt left-bolt", "deadlock"]
}

test "a wide washer can't pass a lip that its head and key clear" {
  var design = with_key_on_top(with_washers(bench()))
  design.bag["washer"].diameter = 30
  add_part(edit design, 3, "lip", (-6, -2), (0, 400), (385, 400))
  expect outline(design) == []
  design.parts["lip"].blocks[0].z = (384, 400)
  expect outline(design) == ["4 fastener_blocked left-bolt lip", "reorder"]
}

test "a bolt that's brought in from the side needs a way in for its tip, and not for its head" {
  var design = with_key_on_top(bench())
  design.fasteners["left-bolt"].approach = :down
  expect outline(with_moulding(design, y: (203, 400), z: (400, 420))) == []
  expect outline(with_moulding(design, y: (202, 400), z: (400, 420)))
    == ["3 fastener_blocked left-bolt left-end", "deadlock"]
}

test "bolts that are brought in from above go in from the lowest up" {
  var design = bench_with_two_bolts()
  for id in ["left-bolt", "upper-bolt"] { design.fasteners[id].approach = :down }
  expect outline(design) == []
  design.steps.swap(2, 3)
  expect outline(design) == ["4 fastener_blocked left-bolt upper-bolt", "reorder"]
}

test "a screw that's shorter than its head is high needs a way in for that too" {
  var design = with_moulding(with_key_on_top(bench()), y: (203, 400), z: (400, 420))
  design.bag["stub"] = Hardware { ..design.bag["m6x70"], name: "Stub", length: 4, count: 1 }
  design.bag["m6x70"].count = 1
  design.fasteners["left-bolt"].hardware = "stub"
  design.fasteners["left-bolt"].joins = ["left-end"]
  design.fasteners["left-bolt"].approach = :down
  expect outline(design) == []
  design.bag["stub"].length = 3
  expect outline(design) == ["3 fastener_blocked left-bolt left-end", "deadlock"]
}

// The writer's steps, with the third and the fourth swapped.
fn swapped_steps(design: Design) -> List<Id> {
  var steps = copy design.steps
  steps.swap(2, 3)
  steps
}
