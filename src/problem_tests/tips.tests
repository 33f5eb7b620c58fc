// Where a fastener ends: far enough in to hold, and not out in the open.
import ../design { Design, Fastener, Hardware, Point, Tool }
import ../geometry { Block, Direction }
import ../report { Report }
import ../samples {
  add_part, bench, bench_with_early_seat, with_barrel_nut, with_nut, with_up_screw,
}
import ./readers { messages, outline }

test "a screw that only touches a part doesn't hold it" {
  var design = bench()
  design.bag["4x50"].length = 30
  expect messages(design)
    == ["left-screw doesn't go into left-end.", "right-screw doesn't go into right-end."]
}

test "a bolt that passes by the edge of a part doesn't hold it" {
  // The rail's lower front edge is at y = 180, z = 340. It's inside the square around each bolt.
  (diameter, y, z, reaches_rail) = each(
    (10, 176, 336, false),
    (10, 177, 336, false),  // It only touches.
    (10, 177, 337, true),
    (5, 178, 338, false),
    (6, 178, 338, true),
  )

  var design = bench()
  design.bag["m6x70"].diameter = diameter
  design.fasteners["left-bolt"].head.y = y
  design.fasteners["left-bolt"].head.z = z
  miss: List<Text> = if reaches_rail { [] } else { ["left-bolt doesn't go into rail."] }
  expect messages(design) == miss + ["The tip of left-bolt ends outside every part."]
}

test "a screw's point may be flush with the seat, but may not stand out of it" {
  expect outline(with_up_screw(bench(), each(120, 111))) == ["0 sticks_out up-screw -"]
  expect outline(with_up_screw(bench(), 110)) == []
}

test "a point may end on any face, edge or corner of a part that it doesn't join" {
  (x, y, z, is_bare) = each(
    (600, 200, 460, false),
    (601, 200, 460, true),
    (590, 200, 460, false),
    (589, 200, 460, true),
    (600, 201, 460, true),
    (600, 190, 460, false),
    (600, 189, 460, true),
    (600, 200, 461, true),
  )

  var design = with_up_screw(bench(), 120)
  add_part(edit design, 10, "cap", (x, x + 10), (y, y + 10), (z, z + 10))
  expect outline(design) == if is_bare { ["0 sticks_out up-screw -"] } else { [] }
}

test "a point is found whichever way its screw is driven" {
  (way, length) = (each(Direction.all), each(20, 21))
  cube = Block { x: (-10, 10), y: (-10, 10), z: (-10, 10) }
  var design = Design { title: "Cube", parts: Map.of_pairs([("cube", bench().parts["seat"])]) }
  design.parts["cube"].blocks = [cube]
  design.tools = bench().tools
  design.bag["long"] = Hardware { name: "Long screw", length, diameter: 4, count: 1 }
  design.fasteners["screw"] = Fastener {
    hardware: "long",
    tool: "screwdriver",
    joins: ["cube"],
    head: Point { x: -10 * way.x, y: -10 * way.y, z: -10 * way.z },
    direction: way,
  }

  design.steps = ["cube", "screw"]
  expect outline(design) == if length == 21 { ["0 sticks_out screw -"] } else { [] }
}

test "a point in a part's hollow is reported, besides any other problem" {
  var design = with_up_screw(bench_with_early_seat(), 70)  // It ends between the seat's skirts.
  expect outline(design) == [
    "6 tool_blocked right-bolt seat",
    "0 misses up-screw seat",
    "0 sticks_out up-screw -",
    "reorder",
  ]
}

test "a screw that no step adds still sticks out, and is suggested as soon as it can go in" {
  var design = with_up_screw(bench(), 120)
  design.steps.retain(id => id != "up-screw")
  expect outline(design)
    == ["0 sticks_out up-screw -", "0 left_out up-screw -", "0 bag_mismatch long -", "reorder"]
  expect Report.on(design).suggested_steps
    == bench().steps[..6] + ["up-screw", "left-screw", "right-screw"]
}

test "a bolt may stick out only if it has a nut" {
  var design = with_nut(bench())
  expect outline(design) == []

  _ = design.fasteners.swap_remove("nut")
  design.steps.retain(id => id != "nut")
  design.bag["m6-nut"].count = 0
  expect outline(design) == ["0 sticks_out brace-bolt -"]
}

test "a nut that no step adds still lets its bolt stick out, and is suggested just after it" {
  var design = with_nut(bench())
  design.steps.retain(id => id != "nut")
  expect outline(design) == ["0 left_out nut -", "0 bag_mismatch m6-nut -", "reorder"]
  expect Report.on(design).suggested_steps
    == bench().steps[..5] + ["brace", "brace-bolt", "nut"] + bench().steps[5..]
}

test "a bolt with a barrel nut may stick out, but the barrel nut itself may not" {
  var design = with_barrel_nut(bench())
  design.parts["rail"].blocks = [
    Block { x: (40, 68), y: (180, 220), z: (340, 400) },
    Block { x: (68, 1160), y: (180, 220), z: (340, 360) },
    Block { x: (1100, 1160), y: (180, 220), z: (360, 400) },
  ]

  expect outline(design) == []
  design.bag["barrel"].length = 41
  expect outline(design) == ["0 sticks_out left-barrel -"]
}

test "a dowel may be flush with the far side of the part that it joins, but may not stick out" {
  var design = bench()
  design.tools["mallet"] = Tool { name: "Mallet", length: 100, width: 50 }
  design.bag["8x50"] = Hardware { name: "Dowel", length: 50, diameter: 8, count: 1 }
  design.fasteners["dowel"] = Fastener {
    hardware: "8x50",
    tool: "mallet",
    joins: ["rail"],
    receives: ["trim"],
    head: Point { x: 600, y: 170, z: 370 },
    direction: :backward,
  }

  design.steps.insert(5, "dowel")
  add_part(edit design, 7, "trim", (500, 700), (160, 180), (340, 400))
  design.parts["trim"].direction = :backward
  expect outline(design) == []

  design.bag["8x50"].length = 51
  expect outline(design) == ["0 sticks_out dowel -"]
}
