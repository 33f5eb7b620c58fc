import ./samples {
  bench, bench_json, washer, with_barrel_nut, with_bolt_heads, with_dowel, with_key_on_top,
  with_nut_and_washer, with_washers,
}

test "a part keeps its blocks and its direction" {
  seat = bench().pieces()["seat"]
  expect seat.blocks == bench().parts["seat"].blocks and seat.blocks.size == 3
  expect seat.direction == :down and seat.fastening is none
}

test "a fastener lies ahead of its head, and needs room behind it for itself and its tool" {
  cases: List<(Direction, Block, Block)> = [
    (:right, block((0, 70), (197, 203), (367, 373)), block((-100, 0), (130, 270), (300, 440))),
    (:left, block((-70, 0), (197, 203), (367, 373)), block((0, 100), (130, 270), (300, 440))),
    (:backward, block((-3, 3), (200, 270), (367, 373)), block((-70, 70), (100, 200), (300, 440))),
    (:forward, block((-3, 3), (130, 200), (367, 373)), block((-70, 70), (200, 300), (300, 440))),
    (:up, block((-3, 3), (197, 203), (370, 440)), block((-70, 70), (130, 270), (270, 370))),
    (:down, block((-3, 3), (197, 203), (300, 370)), block((-70, 70), (130, 270), (370, 470))),
  ]

  for (direction, body, tool_space) in cases {
    var design = bench()
    design.fasteners["left-bolt"].direction = direction
    bolt = design.pieces()["left-bolt"]
    expect bolt.blocks == [body]
    expect bolt.fastening?.tool_space == tool_space and bolt.fastening?.approach == direction
  }
}

fn block(x: Span, y: Span, z: Span) -> Block { Block { x, y, z } }

test "an odd diameter is rounded up, and a thin tool still leaves room for its fastener" {
  var design = bench()
  design.bag["m6x70"].diameter = 5
  design.tools["hex-key"].width = 2
  bolt = design.pieces()["left-bolt"]
  expect bolt.blocks[0].y == (197, 203) and bolt.fastening?.tool_space.y == (197, 203)
}

test "the longest fastener and tool fit at the farthest position" {
  var design = bench()
  at = each(-900_000, 900_000)
  design.fasteners["left-bolt"].head = Point { x: at, y: at, z: at }
  design.fasteners["left-bolt"].direction = each(Direction.all)
  design.bag["m6x70"] = Hardware { name: "Rod", length: 10_000, diameter: 10_000, count: 2 }
  design.tools["hex-key"] = Tool { name: "Crane", length: 10_000, width: 10_000 }
  expect design.pieces().size == 8
}

test "a name that stands for nothing, or for two things, is refused with its field" {
  (from, to, field) = each(
    (`"hardware": "4x50"`, `"hardware": "nail"`, "fasteners.left-screw.hardware"),
    (`"tool": "hex-key"`, `"tool": "saw"`, "fasteners.left-bolt.tool"),
    (`["seat", "right-end"]`, `["seat", "left-bolt"]`, "fasteners.right-screw.joins"),
    (`"left-bolt": {`, `"rail": {`, "fasteners.rail"),
  )

  design = json.decode<Design>(bench_json.replace(from, to))
  expect design.pieces() fails e and e.status == 400 and error.field_of(e) == field
}

test "a second part with the same id doesn't quietly replace the first" {
  expect json.try_decode<Design>(bench_json.replace(`"rail": {`, `"seat": {`)) is none
}

test "a step that names nothing, or repeats another, is refused" {
  var design = bench()
  design.steps.push(each("armrest", "rail"))
  expect design.sequence(design.pieces()) fails e and error.field_of(e) == "steps[8]"
}

fn refused_field(design: Design) -> Text? {
  _ = design.pieces() catch e {
    expect e.status == 400
    return error.field_of(e)
  }

  none
}

test "a head stands behind the head point, and makes the tool's space longer and wide enough" {
  var design = with_bolt_heads(bench(), diameter: 11, height: 4)
  design.tools["hex-key"].width = 2
  bolt = design.pieces()["right-bolt"]
  expect bolt.blocks == [block((1130, 1200), (197, 203), (367, 373))]
  expect bolt.fastening?.head == block((1200, 1204), (194, 206), (364, 376))
  expect bolt.fastening?.tool_space == block((1200, 1304), (194, 206), (364, 376))
}

test "an on_top tool's space is shorter at the head's end alone, whichever way it points" {
  (direction, tool_space) = each<(Direction, Block)>(
    (:right, block((-104, -4), (130, 270), (300, 440))),
    (:left, block((4, 104), (130, 270), (300, 440))),
    (:backward, block((-70, 70), (96, 196), (300, 440))),
    (:forward, block((-70, 70), (204, 304), (300, 440))),
    (:up, block((-70, 70), (130, 270), (266, 366))),
    (:down, block((-70, 70), (130, 270), (374, 474))),
  )

  var design = with_key_on_top(bench())
  design.fasteners["left-bolt"].direction = direction
  expect design.pieces()["left-bolt"].fastening?.tool_space == tool_space
}

test "on_top changes nothing if it's false, or for a bolt or a screw with no head sizes" {
  var headless = bench(), gripped = with_key_on_top(bench())
  for id in ["hex-key", "screwdriver"] { headless.tools[id].on_top = true }
  gripped.tools["hex-key"].on_top = false
  expect headless.pieces() == bench().pieces()
  expect gripped.pieces() == with_bolt_heads(bench(), diameter: 13, height: 4).pieces()
}

test "a head needs both of its sizes, even if no step uses it" {
  var design = bench()
  nail = Hardware { name: "Nail", length: 20, diameter: 1, count: 0 }
  design.bag["nail"] = Hardware { ..nail, head_height: 1 }
  expect refused_field(design) == "bag.nail.head_diameter"
  design.bag["nail"] = Hardware { ..nail, head_diameter: 3 }
  expect refused_field(design) == "bag.nail.head_height"
}

test "washers lie in order from the head point, and the tool's space is as wide as the widest" {
  var design = with_washers(bench())
  design.tools["hex-key"].width = 2
  design.bag["wide"] = Hardware { name: "Wide washer", length: 3, diameter: 19, count: 1 }
  design.fasteners["right-bolt"].washers = ["washer", "wide", "washer"]
  fastening = design.pieces()["right-bolt"].fastening else panic("it's a fastener")
  expect fastening.washers.map(it => it.block) == [
    block((1200, 1202), (194, 206), (364, 376)),
    block((1197, 1200), (190, 210), (360, 380)),
    block((1195, 1197), (194, 206), (364, 376)),
  ]

  expect fastening.washers[1].path == block((1197, 1202), (190, 210), (360, 380))
  expect fastening.tool_space == block((1202, 1302), (190, 210), (360, 380))
}

test "a washer has to be in the bag, have no head and be wider than its shaft" {
  (kind, is_valid) = each<(Hardware?, Bool)>(
    (none, false),
    (Hardware { ..washer, head_height: 1, head_diameter: 14 }, false),
    (Hardware { ..washer, diameter: 6 }, false),
    (Hardware { ..washer, diameter: 7 }, true),
  )

  var design = with_washers(bench())
  design.fasteners["right-bolt"].washers = ["washer", "other"]
  if kind is some(hardware) { design.bag["other"] = hardware }
  expect refused_field(design) == if is_valid { none } else { "fasteners.right-bolt.washers" }
}

test "a barrel nut is another fastener, and only one bolt's" {
  var design = with_barrel_nut(bench())
  design.fasteners["right-bolt"].barrel_nut = each("nothing", "rail", "right-bolt", "left-barrel")
  expect refused_field(design) == "fasteners.right-bolt.barrel_nut"
}

test "a nut's washers lie ahead of it, and its tool's space gets them all over the tip" {
  nut = with_nut_and_washer(bench()).pieces()["nut"]
  fastening = nut.fastening else panic("it's a fastener")
  expect nut.blocks == [block((544, 556), (242, 247), (364, 376))]
  expect fastening.washers.map(it => (it.block.y, it.path.y)) == [((240, 242), (240, 247))]
  expect fastening.tool_space == block((520, 580), (242, 267), (340, 400))
}

test "a capped nut's spanner goes on to its inner face, or stops at the cap if it's on_top" {
  (on_top, y) = each<(Bool, Span)>((false, (242, 271)), (true, (251, 271)))
  var design = with_nut_and_washer(bench())
  design.bag["m6-nut"].head_height = 4
  design.bag["m6-nut"].head_diameter = 8
  design.tools["spanner"].on_top = on_top
  expect design.pieces()["nut"].fastening?.tool_space.y == y
}

test "the largest nut fits at one end of the space, with its bolt at the other" {
  var design = with_nut_and_washer(bench())
  at = each(-900_000, 900_000)
  largest = Hardware { ..washer, length: 10_000, diameter: 10_000 }
  design.bag["m6x70"].length = 10_000
  design.bag["washer"] = largest
  design.bag["m6-nut"] = Hardware { ..largest, head_height: 10_000, head_diameter: 10_000 }
  design.tools["spanner"].length = 10_000
  design.fasteners["nut"].washers = ["washer", "washer", "washer", "washer"]
  design.fasteners["nut"].head.y = at
  design.fasteners["brace-bolt"].head.y = -at
  expect design.pieces().size == 11
}

test "a nut goes onto another fastener that isn't a nut, against it, and does nothing else" {
  var design = with_nut_and_washer(bench())
  nut = design.fasteners["nut"]
  (changed, field) = each<(Fastener, Str)>(
    (Fastener { ..nut, onto: "nothing" }, "onto"),
    (Fastener { ..nut, onto: "brace" }, "onto"),
    (Fastener { ..nut, onto: "second" }, "onto"),
    (Fastener { ..nut, onto: "nut" }, "onto"),
    (Fastener { ..nut, onto: none }, "joins"),
    (Fastener { ..nut, joins: ["brace"] }, "joins"),
    (Fastener { ..nut, receives: ["seat"] }, "receives"),
    (Fastener { ..nut, barrel_nut: "left-bolt" }, "barrel_nut"),
    (Fastener { ..nut, direction: :backward }, "direction"),
    (Fastener { ..nut, direction: :up }, "direction"),
    (Fastener { ..design.fasteners["left-bolt"], barrel_nut: "nut" }, "barrel_nut"),
  )

  design.fasteners["second"] = changed
  expect refused_field(design) == "fasteners.second.{field}"
}

test "a nut and its washer are wider than the bolt, though the washer may be narrower than the nut" {
  (kind, field) = each<(Id, Str)>(("m6-nut", "hardware"), ("washer", "washers"))
  var design = with_nut_and_washer(bench())
  design.bag[kind].diameter = 7
  expect refused_field(design) is none
  design.bag[kind].diameter = 6
  expect refused_field(design) == "fasteners.nut.{field}"
}

test "a fastener receives only parts, and none that it joins" {
  var design = with_dowel(bench())
  design.fasteners["dowel"].receives = ["right-end", each<Id>("nothing", "right-bolt", "rail")]
  expect refused_field(design) == "fasteners.dowel.receives"
}
