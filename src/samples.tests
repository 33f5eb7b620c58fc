// The example bench, and the changes that tests make to it. Each `with_…` adds one thing to a
// design.
import json
import ./design { Design, Fastener, Hardware, Length, Part, Point, Tool }
import ./geometry { Block, Coordinate, Span }
import ./names { Id }

pub const bench_json: Str = embed "../examples/bench.json"

// A rail is bolted between two ends. The seat's skirts then hang over both bolts.
pub fn bench() -> Design {
  json.decode<Design>(bench_json) catch e { panic("{e}") }
}

// The seat goes on before the right bolt, which then can't be reached.
pub fn bench_with_early_seat() -> Design {
  var design = bench()
  design.steps.swap(4, 5)
  design
}

// Both kinds of hardware are "Screw", and both tools are "Driver".
pub fn bench_with_same_names() -> Design {
  var design = bench()
  for id in ["m6x70", "4x50"] { design.bag[id].name = "Screw" }
  for id in ["hex-key", "screwdriver"] { design.tools[id].name = "Driver" }
  design
}

pub fn with_bolt_heads(take design: Design, diameter: Length, height: Length) -> Design {
  design.bag["m6x70"].head_diameter = diameter
  design.bag["m6x70"].head_height = height
  design
}

// The bolts have heads of 13 × 4 mm, and the hex key works on top of them.
pub fn with_key_on_top(take design: Design) -> Design {
  design.tools["hex-key"].on_top = true
  with_bolt_heads(design, diameter: 13, height: 4)
}

pub const washer = Hardware { name: "M6 washer", length: 2, diameter: 12, count: 0 }

// Each bolt gets a washer, and stands out by that much.
pub fn with_washers(take design: Design) -> Design {
  design.bag.get_or_insert("washer", washer).count += 2
  for (id, x) in [("left-bolt", -2), ("right-bolt", 1202)] {
    design.fasteners[id].washers = ["washer"]
    design.fasteners[id].head.x = x
  }

  design
}

// Adds a part of one block, which slides down as this step. Steps count from 1.
pub fn add_part(edit design: Design, step: Int, id: Id, x: Span, y: Span, z: Span) {
  design.parts[id] = Part { name: "Part", blocks: [Block { x, y, z }], direction: :down }
  design.steps.insert(step - 1, id)
}

// Adds a fastener as the step before `next`, and packs one more of its hardware.
fn add_before(edit design: Design, next: Id, id: Id, take fastener: Fastener) {
  design.bag[fastener.hardware].count += 1
  design.fasteners[id] = fastener
  design.steps.insert(design.steps.find(next) else panic("there's no such step"), id)
}

// The left bolt moves down, and a second goes in next, 30 mm above it. Their key is `on_top`.
pub fn bench_with_two_bolts() -> Design {
  var design = with_key_on_top(bench())
  design.fasteners["left-bolt"].head.z = 355
  var upper = design.fasteners["left-bolt"]
  upper.head.z = 385
  add_before(edit design, "right-end", "upper-bolt", upper)
  design
}

// The left end has a moulding that's as high as the bolt's head.
pub fn with_moulding(take design: Design, y: Span, z: Span) -> Design {
  design.parts["left-end"].blocks.push(Block { x: (-4, 0), y, z })
  design
}

// The left bolt goes into a barrel nut, which is set in the rail from the front.
pub fn with_barrel_nut(take design: Design) -> Design {
  design.bag["barrel"] = Hardware { name: "Barrel nut", length: 25, diameter: 10, count: 0 }
  design.fasteners["left-bolt"].barrel_nut = "left-barrel"
  add_before(edit design, "left-bolt", "left-barrel", Fastener {
    hardware: "barrel",
    tool: "screwdriver",
    joins: ["rail"],
    head: Point { x: 60, y: 180, z: 370 },
    direction: :backward,
  })

  design
}

// A brace behind the rail is held by a bolt through both, with a nut straight on the brace.
pub fn with_nut(take design: Design) -> Design {
  block = Block { x: (500, 600), y: (220, 240), z: (340, 400) }
  design.parts["brace"] = Part { name: "Brace", blocks: [block], direction: :down }
  design.steps.insert(design.steps.find("seat") else panic("there's no seat"), "brace")
  add_before(edit design, "seat", "brace-bolt", Fastener {
    hardware: "m6x70",
    tool: "hex-key",
    joins: ["rail", "brace"],
    head: Point { x: 550, y: 180, z: 370 },
    direction: :backward,
  })

  design.tools["spanner"] = Tool { name: "10 mm spanner", length: 10, width: 60 }
  design.bag["m6-nut"] = Hardware { name: "M6 nut", length: 5, diameter: 11, count: 0 }
  add_before(edit design, "seat", "nut", Fastener {
    hardware: "m6-nut",
    tool: "spanner",
    onto: "brace-bolt",
    head: Point { x: 550, y: 245, z: 370 },
    direction: :forward,
  })

  design
}

// A washer goes under that nut, which stands out by that much more.
pub fn with_nut_and_washer(take design: Design) -> Design {
  var fitted = with_nut(design)
  fitted.bag.get_or_insert("washer", washer).count += 1
  fitted.fasteners["nut"].washers = ["washer"]
  fitted.fasteners["nut"].head.y += washer.length
  fitted
}

// Four more blocks thicken the brace as far as `y`, except for a square pocket around the nut.
pub fn with_pocket(take design: Design, y: Coordinate, width: Int) -> Design {
  (left, right) = (550 - width / 2, 550 + width / 2)
  (bottom, top) = (370 - width / 2, 370 + width / 2)
  design.parts["brace"].blocks.extend([
    Block { x: (500, left), y: (240, y), z: (340, 400) },
    Block { x: (right, 600), y: (240, y), z: (340, 400) },
    Block { x: (left, right), y: (240, y), z: (340, bottom) },
    Block { x: (left, right), y: (240, y), z: (top, 400) },
  ])

  design
}

// The last step drives a screw up through the rail. The top of the seat is 110 mm above its head.
pub fn with_up_screw(take design: Design, length: Length) -> Design {
  design.bag["long"] = Hardware { name: "Long screw", length, diameter: 4, count: 1 }
  design.fasteners["up-screw"] = Fastener {
    hardware: "long",
    tool: "screwdriver",
    joins: ["rail", "seat"],
    head: Point { x: 600, y: 200, z: 340 },
    direction: :up,
  }

  design.steps.push("up-screw")
  design
}

// The right end slides onto a dowel that's hidden in the end of the rail.
pub fn with_dowel(take design: Design) -> Design {
  design.tools["mallet"] = Tool { name: "Mallet", length: 100, width: 50 }
  design.bag["8x30"] = Hardware { name: "Dowel", length: 30, diameter: 8, count: 0 }
  add_before(edit design, "right-end", "dowel", Fastener {
    hardware: "8x30",
    tool: "mallet",
    joins: ["rail"],
    receives: ["right-end"],
    head: Point { x: 1175, y: 200, z: 350 },
    direction: :left,
  })

  design
}

pub fn bench_with_all_hardware() -> Design {
  with_dowel(with_nut_and_washer(with_barrel_nut(with_washers(bench()))))
}
