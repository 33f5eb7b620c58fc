// Washers under a head. Those under a nut are in nuts.tests.
import ../design { Hardware }
import ../report { Report }
import ../samples { add_part, bench, with_bolt_heads, with_washers }
import ./readers { outline }

test "a washer can't end up in a part, even one that its fastener joins" {
  var design = with_washers(bench())
  design.fasteners["left-bolt"].head.x = each(0, -1)
  expect outline(design) == ["3 fastener_blocked left-bolt left-end", "deadlock"]
  expect Report.on(design).problems[0].message
    == "A washer of left-bolt would be pushed into left-end."
}

test "a wide washer can't pass a lip that the one behind it clears" {
  var design = with_washers(bench())
  design.bag["wide"] = Hardware { name: "Wide washer", length: 2, diameter: 30, count: 1 }
  design.fasteners["left-bolt"].washers = ["washer", "wide"]
  design.fasteners["left-bolt"].head.x = -4
  add_part(edit design, 3, "lip", (-4, -2), (0, 400), (384, 400))
  expect outline(design) == ["4 fastener_blocked left-bolt lip", "reorder"]

  design.parts["lip"].blocks[0].z = (385, 400)
  expect outline(design) == []
}

test "a washer stays in the way of later steps" {
  var design = with_washers(bench())
  add_part(edit design, 4, "strip", (-2, 0), (206, 400), (0, 400))
  expect outline(design) == []

  design.parts["strip"].blocks[0].y = (205, 400)
  expect outline(design) == ["4 part_blocked strip left-bolt", "deadlock"]
}

test "a washer and a head together can leave no room for the seat" {
  expect outline(with_bolt_heads(with_washers(bench()), diameter: 30, height: 28)) == []
  expect outline(with_bolt_heads(with_washers(bench()), diameter: 30, height: 29))
    == ["6 part_blocked seat left-bolt", "6 part_blocked seat right-bolt", "deadlock"]
}
