import ./design { Fastener, Hardware, Point }
import ./geometry { Block }
import ./samples {
  add_part, bench, bench_with_early_seat, bench_with_same_names, with_barrel_nut, with_bolt_heads,
  with_dowel, with_nut, with_nut_and_washer, with_pocket, with_washers,
}
import ./problem_tests/readers { outline }

expect Report.on(bench()) == Report { can_release: true, problems: [] }

test "a step that's too soon is moved back, and the rest keep their order" {
  report = Report.on(bench_with_early_seat())
  expect not report.can_release and report.suggested_steps == bench().steps
}

test "with no steps, each fastener is suggested as soon as its parts are in place" {
  expect Report.on(Design { ..bench(), steps: [] }).suggested_steps == bench().steps
}

test "if no order works, the report has just the pieces that are in each other's way" {
  var design = bench()
  design.parts["seat"].direction = :up
  report = Report.on(design)
  expect report.suggested_steps is none
  expect report.deadlock.map(ring => ring.map(problem => problem.message))
    == ["seat can't slide up past left-end.", "left-end can't slide down past seat."]
}

test "no order is suggested for a wrong bag" {
  var design = bench()
  design.bag["4x50"].count = 9
  expect Report.on(design)
    is Report { can_release: false, suggested_steps: none, deadlock: none, .. }
}

test "a shared name has no step, and by itself brings no suggestion" {
  expect Report.on(bench_with_same_names()) == Report {
    can_release: false,
    problems: [
      Problem {
        kind: :same_name,
        subject: "m6x70",
        other: "4x50",
        message: "The hardware m6x70 has the same name as 4x50.",
      },
      Problem {
        kind: :same_name,
        subject: "screwdriver",
        other: "hex-key",
        message: "The tool screwdriver has the same name as hex-key.",
      },
    ],
  }
}

test "a shared name doesn't keep an order from being suggested" {
  report = Report.on(Design { ..bench_with_same_names(), steps: bench_with_early_seat().steps })
  expect report.problems.map(problem => problem.kind) == [:tool_blocked, :same_name, :same_name]
  expect report.suggested_steps == bench().steps
}

test "each washer uses one item from the bag" {
  var design = with_washers(bench())
  expect outline(design) == []
  design.bag["washer"].count = 3
  expect outline(design) == ["0 bag_mismatch washer -"]

  design.fasteners["left-bolt"].washers = ["washer", "washer"]
  design.fasteners["left-bolt"].head.x = -4
  expect outline(design) == []
}

test "a washer can't end up in a part, even one that its fastener joins" {
  var design = with_washers(bench())
  design.fasteners["left-bolt"].head.x = each(0, -1)
  expect outline(design) == ["3 fastener_blocked left-bolt left-end", "deadlock"]
  expect Report.on(design).problems[0].message
    == "A washer of left-bolt would be pushed into left-end."
}

test "a wide washer can't pass a lip that the one behind it clears" {
  var design = with_washers(bench())
  design.bag["wide"] = Hardware { name: "Wide washer", length: 2, diameter: 30, count: 1 }
  design.fasteners["left-bolt"].washers = ["washer", "wide"]
  design.fasteners["left-bolt"].head.x = -4
  add_part(edit design, 3, "lip", (-4, -2), (0, 400), (384, 400))
  expect outline(design) == ["4 fastener_blocked left-bolt lip", "reorder"]

  design.parts["lip"].blocks[0].z = (385, 400)
  expect outline(design) == []
}

test "a washer stays in the way of later steps" {
  var design = with_washers(bench())
  add_part(edit design, 4, "strip", (-2, 0), (206, 400), (0, 400))
  expect outline(design) == []

  design.parts["strip"].blocks[0].y = (205, 400)
  expect outline(design) == ["4 part_blocked strip left-bolt", "deadlock"]
}

test "a washer and a head together can leave no room for the seat" {
  expect outline(with_bolt_heads(with_washers(bench()), diameter: 30, height: 28)) == []
  expect outline(with_bolt_heads(with_washers(bench()), diameter: 30, height: 29))
    == ["6 part_blocked seat left-bolt", "6 part_blocked seat right-bolt", "deadlock"]
}

test "a bolt's axis has to cross its barrel nut's, short of the end of either" {
  (x, z, length, is_crossed) = each(
    (60, 370, 25, true),
    (69, 370, 25, true),
    (70, 370, 25, false),
    (60, 371, 25, false),
    (60, 370, 21, true),
    (60, 370, 20, false),
  )

  var design = with_barrel_nut(bench())
  design.fasteners["left-barrel"].head = Point { x, y: 180, z }
  design.bag["barrel"].length = length
  expect outline(design) == if is_crossed { [] } else { ["0 misses left-bolt left-barrel"] }
}

test "a barrel nut that's in line with its bolt is missed" {
  var design = with_barrel_nut(bench())
  design.fasteners["left-barrel"].head = Point { x: 40, y: 200, z: 370 }
  design.fasteners["left-barrel"].direction = :right
  design.steps = ["rail", "left-barrel", "left-end"] + design.steps[3..]
  expect outline(design) == ["0 misses left-bolt left-barrel"]
}

test "a bolt waits for its barrel nut" {
  var design = with_barrel_nut(bench())
  design.steps.swap(2, 3)
  expect outline(design)
    == ["4 fastener_blocked left-barrel left-bolt", "3 too_early left-bolt left-barrel", "reorder"]
  expect Report.on(design).suggested_steps == with_barrel_nut(bench()).steps
}

test "a bolt may go into its barrel nut's shaft, but not its head" {
  var design = with_barrel_nut(bench())
  design.bag["barrel"].head_height = 2
  design.bag["barrel"].head_diameter = 12
  design.fasteners["left-bolt"].head.y = 183
  expect outline(design) == []

  design.fasteners["left-bolt"].head.y = 182
  expect outline(design) == ["4 fastener_blocked left-bolt left-barrel", "deadlock"]
}

test "a nut has to be on its bolt's axis, and no further out than flush with the tip" {
  (x, y, lines) = each<(Int, Int, List<Text>)>(
    (550, 247, []),
    (550, 250, []),
    (550, 251, ["0 misses nut brace-bolt"]),
    (551, 247, ["0 misses nut brace-bolt"]),
    (550, 246, ["8 fastener_blocked nut brace", "deadlock"]),
  )

  var design = with_nut_and_washer(bench())
  design.fasteners["nut"].head = Point { x, y, z: 370 }
  expect outline(design) == lines
}

test "a nut's washer can't go past the other end of the shaft" {
  var design = with_nut_and_washer(bench())
  design.bag["m6x70"].length = 100
  design.bag["washer"].length = each(10, 11)
  design.fasteners["brace-bolt"].head.y = 150
  design.fasteners["nut"].head.y = 165
  expect outline(design).has("0 misses nut brace-bolt") == (design.bag["washer"].length == 11)
}

test "a nut waits for its bolt" {
  var design = with_nut_and_washer(bench())
  design.steps.swap(6, 7)
  expect outline(design)
    == ["8 fastener_blocked brace-bolt nut", "7 too_early nut brace-bolt", "reorder"]
  expect Report.on(design).suggested_steps == with_nut_and_washer(bench()).steps
}

test "a nut that's brought in from the side needs room to get over the tip" {
  var design = with_nut_and_washer(bench())
  design.fasteners["nut"].approach = :down
  add_part(edit design, 8, "shelf", (500, 600), (267, 300), (340, 400))
  expect outline(design) == []

  design.parts["shelf"].blocks[0].y = (266, 300)
  expect outline(design) == ["9 tool_blocked nut shelf", "reorder"]
  design.steps.swap(7, 8)
  expect outline(design) == []

  suggested = copy design.steps
  design.steps.swap(7, 8)
  expect Report.on(design).suggested_steps == suggested
}

test "a bolt's own washer is in its nut's way" {
  var design = with_nut_and_washer(bench())
  design.bag["sleeve"] = Hardware { name: "Sleeve", length: 61, diameter: 8, count: 1 }
  design.fasteners["brace-bolt"].washers = ["sleeve"]
  expect outline(design).has("8 fastener_blocked nut brace-bolt")
  design.bag["sleeve"].length = 60
  expect not outline(design).has("8 fastener_blocked nut brace-bolt")
}

test "a second nut goes on after the first" {
  var design = with_nut_and_washer(bench())
  design.bag["thin-nut"] = Hardware { name: "Lock nut", length: 3, diameter: 11, count: 1 }
  design.fasteners["lock"] = Fastener {
    ..design.fasteners["nut"],
    hardware: "thin-nut",
    washers: none,
  }

  design.fasteners["lock"].head.y = 250
  design.steps.insert(8, "lock")
  expect outline(design) == []

  design.steps.swap(7, 8)
  expect outline(design) == ["9 tool_blocked nut lock", "reorder"]
}

test "a part slides onto its dowel only in the way that the dowel was driven" {
  var design = with_dowel(bench())
  expect outline(design) == []
  design.parts["right-end"].direction = :down
  expect outline(design) == ["5 part_blocked right-end dowel", "deadlock"]
}

test "a dowel is in the way of a part that it doesn't receive, and so is its head" {
  var unlisted = with_dowel(bench()), headed = with_dowel(bench())
  unlisted.fasteners["dowel"].receives = none
  headed.bag["8x30"].head_height = 1
  headed.bag["8x30"].head_diameter = 4
  for design in [unlisted, headed] {
    expect outline(design) == ["5 part_blocked right-end dowel", "deadlock"]
  }
}

test "a dowel's washer is in the way of the part that it receives" {
  var design = with_dowel(with_washers(bench()))
  design.fasteners["dowel"].washers = ["washer"]
  design.bag["washer"].count = 3
  expect outline(design) == ["5 part_blocked right-end dowel", "deadlock"]
}

test "a dowel has to stick out into the part that it receives" {
  var design = with_dowel(bench())
  design.fasteners["dowel"].head.x = 1161
  expect outline(design) == []
  design.fasteners["dowel"].head.x = 1160
  expect outline(design) == ["0 misses dowel right-end"]
}

test "a dowel goes in before the part that it receives" {
  var design = with_dowel(bench())
  design.steps.swap(3, 4)
  expect outline(design) == ["5 tool_blocked dowel right-end", "reorder"]
  expect Report.on(design).suggested_steps == with_dowel(bench()).steps
}

test "a dowel can't be driven through a part that it's meant to receive" {
  var design = with_dowel(bench())
  design.bag["8x30"].length = 50
  design.fasteners["dowel"].head.x = 1200
  design.steps.swap(3, 4)
  expect outline(design) == ["5 fastener_blocked dowel right-end", "reorder"]
}

test "a cap nut goes over its bolt's tip under an on_top tool, with a way in for its washer" {
  var design = with_nut_and_washer(bench())
  design.bag["m6-nut"].head_height = 4
  design.bag["m6-nut"].head_diameter = 8
  design.bag["washer"].diameter = 20
  design.tools["spanner"].on_top = true
  design.fasteners["nut"].approach = :down
  add_part(edit design, 8, "ledge", (560, 600), (247, 251), (390, 400))
  expect outline(design) == []
  design.parts["ledge"].blocks[0].x = (559, 600)
  expect outline(design) == ["9 fastener_blocked nut ledge", "reorder"]
}

fn nut_space(design: Design) -> Block? { design.pieces()["nut"].fastening?.tool_space }

test "a spanner's space goes on to its nut's inner face" {
  expect nut_space(with_nut(bench())) == Block { x: (520, 580), y: (240, 265), z: (340, 400) }
}

test "a nut in a tight pocket needs a tool that works on top of it" {
  var design = with_pocket(with_nut(bench()), y: 245, width: 12)
  design.tools["spanner"].on_top = each<Bool?>(none, false)
  expect outline(design) == ["8 tool_blocked nut brace", "deadlock"]

  design.tools["spanner"].on_top = true
  expect outline(design) == [] and nut_space(design)?.y == (245, 265)
}

test "a spanner may be as wide as its nut's pocket" {
  var design = with_pocket(with_nut(bench()), y: 245, width: 20)
  design.tools["spanner"].width = 20
  expect outline(design) == []
  design.tools["spanner"].width = 21
  expect outline(design) == ["8 tool_blocked nut brace", "deadlock"]
}

test "a spanner needs no room beside its nut's washer" {
  design = with_pocket(with_nut_and_washer(bench()), y: 242, width: 12)
  expect outline(design) == [] and nut_space(design)?.y == (242, 267)
  expect outline(with_pocket(with_nut_and_washer(bench()), y: 243, width: 12))
    == ["8 tool_blocked nut brace", "deadlock"]
}

test "a part that would stand beside a nut is suggested after it" {
  var design = with_nut(bench())
  add_part(edit design, 8, "strip", (560, 600), (240, 245), (340, 400))
  expect outline(design) == ["9 tool_blocked nut strip", "reorder"]
  expect Report.on(design).suggested_steps.map(steps => copy steps[7..9]) == ["nut", "strip"]
}

test "a zero-width space tells two names apart, but a no-break space doesn't" {
  var design = bench()
  design.bag["m6x70"].name = "Screw"
  design.bag["4x50"].name = "Screw\u{200b}"
  expect outline(design) == []
  design.bag["4x50"].name = "Screw\u{a0}"
  expect outline(design) == ["0 same_name m6x70 4x50"]
}
