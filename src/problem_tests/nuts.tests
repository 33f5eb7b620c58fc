// Nuts on their bolts, and the room that a spanner needs.
import ../design { Design, Fastener, Hardware, Point }
import ../geometry { Block }
import ../report { Report }
import ../samples { add_part, bench, with_nut, with_nut_and_washer, with_pocket }
import ./readers { outline }

test "a nut has to be on its bolt's axis, and no further out than flush with the tip" {
  (x, y, lines) = each<(Int, Int, List<Text>)>(
    (550, 247, []),
    (550, 250, []),
    (550, 251, ["0 misses nut brace-bolt"]),
    (551, 247, ["0 misses nut brace-bolt"]),
    (550, 246, ["8 fastener_blocked nut brace", "deadlock"]),
  )

  var design = with_nut_and_washer(bench())
  design.fasteners["nut"].head = Point { x, y, z: 370 }
  expect outline(design) == lines
}

test "a nut's washer can't go past the other end of the shaft" {
  var design = with_nut_and_washer(bench())
  design.bag["m6x70"].length = 100
  design.bag["washer"].length = each(10, 11)
  design.fasteners["brace-bolt"].head.y = 150
  design.fasteners["nut"].head.y = 165
  expect outline(design).has("0 misses nut brace-bolt") == (design.bag["washer"].length == 11)
}

test "a nut waits for its bolt" {
  var design = with_nut_and_washer(bench())
  design.steps.swap(6, 7)
  expect outline(design)
    == ["8 fastener_blocked brace-bolt nut", "7 too_early nut brace-bolt", "reorder"]
  expect Report.on(design).suggested_steps == with_nut_and_washer(bench()).steps
}

test "a nut that's brought in from the side needs room to get over the tip" {
  var design = with_nut_and_washer(bench())
  design.fasteners["nut"].approach = :down
  add_part(edit design, 8, "shelf", (500, 600), (267, 300), (340, 400))
  expect outline(design) == []

  design.parts["shelf"].blocks[0].y = (266, 300)
  expect outline(design) == ["9 tool_blocked nut shelf", "reorder"]
  design.steps.swap(7, 8)
  expect outline(design) == []

  suggested = copy design.steps
  design.steps.swap(7, 8)
  expect Report.on(design).suggested_steps == suggested
}

test "a bolt's own washer is in its nut's way" {
  var design = with_nut_and_washer(bench())
  design.bag["sleeve"] = Hardware { name: "Sleeve", length: 61, diameter: 8, count: 1 }
  design.fasteners["brace-bolt"].washers = ["sleeve"]
  expect outline(design).has("8 fastener_blocked nut brace-bolt")
  design.bag["sleeve"].length = 60
  expect not outline(design).has("8 fastener_blocked nut brace-bolt")
}

test "a second nut goes on after the first" {
  var design = with_nut_and_washer(bench())
  design.bag["thin-nut"] = Hardware { name: "Lock nut", length: 3, diameter: 11, count: 1 }
  design.fasteners["lock"] = Fastener {
    ..design.fasteners["nut"],
    hardware: "thin-nut",
    washers: none,
  }

  design.fasteners["lock"].head.y = 250
  design.steps.insert(8, "lock")
  expect outline(design) == []

  design.steps.swap(7, 8)
  expect outline(design) == ["9 tool_blocked nut lock", "reorder"]
}

test "a cap nut goes over its bolt's tip under an on_top tool, with a way in for its washer" {
  var design = with_nut_and_washer(bench())
  design.bag["m6-nut"].head_height = 4
  design.bag["m6-nut"].head_diameter = 8
  design.bag["washer"].diameter = 20
  design.tools["spanner"].on_top = true
  design.fasteners["nut"].approach = :down
  add_part(edit design, 8, "ledge", (560, 600), (247, 251), (390, 400))
  expect outline(design) == []
  design.parts["ledge"].blocks[0].x = (559, 600)
  expect outline(design) == ["9 fastener_blocked nut ledge", "reorder"]
}

fn nut_space(design: Design) -> Block? { design.pieces()["nut"].fastening?.tool_space }

test "a spanner's space goes on to its nut's inner face" {
  expect nut_space(with_nut(bench())) == Block { x: (520, 580), y: (240, 265), z: (340, 400) }
}

test "a nut in a tight pocket needs a tool that works on top of it" {
  var design = with_pocket(with_nut(bench()), y: 245, width: 12)
  design.tools["spanner"].on_top = each<Bool?>(none, false)
  expect outline(design) == ["8 tool_blocked nut brace", "deadlock"]

  design.tools["spanner"].on_top = true
  expect outline(design) == [] and nut_space(design)?.y == (245, 265)
}

test "a spanner may be as wide as its nut's pocket" {
  var design = with_pocket(with_nut(bench()), y: 245, width: 20)
  design.tools["spanner"].width = 20
  expect outline(design) == []
  design.tools["spanner"].width = 21
  expect outline(design) == ["8 tool_blocked nut brace", "deadlock"]
}

test "a spanner needs no room beside its nut's washer" {
  design = with_pocket(with_nut_and_washer(bench()), y: 242, width: 12)
  expect outline(design) == [] and nut_space(design)?.y == (242, 267)
  expect outline(with_pocket(with_nut_and_washer(bench()), y: 243, width: 12))
    == ["8 tool_blocked nut brace", "deadlock"]
}

test "a part that would stand beside a nut is suggested after it" {
  var design = with_nut(bench())
  add_part(edit design, 8, "strip", (560, 600), (240, 245), (340, 400))
  expect outline(design) == ["9 tool_blocked nut strip", "reorder"]
  expect Report.on(design).suggested_steps.map(steps => copy steps[7..9]) == ["nut", "strip"]
}
