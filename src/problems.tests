import ./design { Hardware, Part, Tool }
import ./names { Name }
import ./samples { bench, bench_with_early_seat }
import ./problem_tests/readers { messages }

expect messages(bench()) == []

test "a bolt that's been covered can't be reached" {
  expect find_all(bench_with_early_seat()) == [
    Problem {
      kind: :tool_blocked,
      step: 6,
      subject: "right-bolt",
      other: "seat",
      message: "The tool can't reach right-bolt, as seat is in the way.",
    },
  ]
}

test "a part is blocked by something that's far from where it ends up" {
  var design = bench()
  design.parts["right-end"].direction = :right
  expect messages(design) == [
    "right-end can't slide right past left-end.",
    "right-end can't slide right past rail.",
    "right-end can't slide right past left-bolt.",
  ]
}

test "a tool that has room to turn still needs a way in" {
  var design = bench()
  wall = Block { x: (-400, -300), y: (0, 400), z: (0, 420) }
  design.parts["planter"] = Part { name: "Planter", blocks: [wall], direction: :down }
  design.steps.insert(0, "planter")
  expect messages(design) == ["The tool can't reach left-bolt, as planter is in the way."]

  design.fasteners["left-bolt"].approach = :down
  expect messages(design) == []
}

test "a buried head can't be reached, even through a part that the fastener joins" {
  var design = bench()
  design.fasteners["left-screw"].head.z = 449
  expect messages(design) == ["The tool can't reach left-screw, as seat is in the way."]
}

test "a screw can't be driven into another fastener, or a part that it doesn't join" {
  var design = bench()
  design.bag["4x50"].length = 90
  design.fasteners["left-screw"].head.x = 39
  expect messages(design) == [
    "left-screw would be driven into rail.",
    "left-screw would be driven into left-bolt.",
    "right-screw would be driven into right-bolt.",
  ]
}

test "a fastener waits for the parts that it joins" {
  var design = bench()
  design.steps.swap(1, 2)
  expect messages(design)
    == ["rail can't slide down past left-bolt.", "left-bolt can't go in until rail is in place."]
  expect find_all(design)[1]
    is Problem { kind: :too_early, step: some(2), subject: "left-bolt", other: some("rail"), .. }
}

test "a step's obstructions stop at ten" {
  var design = Design { title: "Heap", parts: Map.of_pairs([("seat", bench().parts["seat"])]) }
  for number in 1..=12 {
    design.parts["seat-{number}"] = design.parts["seat"]
    design.steps.push("seat-{number}")
  }

  expect find_all(design).count(problem => problem.step == 12) == 10
}

test "a fastener that no step adds isn't counted as used" {
  var design = bench()
  _ = design.steps.pop()
  expect messages(design)
    == ["No step adds right-screw.", "The steps use 1 of 4x50 and 1 are spare, but the bag has 3."]
}

test "the bag has neither too few nor too many" {
  var design = bench()
  design.bag["4x50"].count = each(2, 4)
  expect find_all(design) is [Problem { kind: :bag_mismatch, subject: "4x50", .. }]
}

test "hardware that no step uses has to be declared spare" {
  var design = bench()
  design.bag["nail"] = Hardware { name: "Nail", length: 20, diameter: 1, count: 2 }
  expect find_all(design) is [Problem { kind: :bag_mismatch, subject: "nail", .. }]

  design.bag["nail"].spares = 2
  expect messages(design) == []
}

test "names match if they differ only in case, in spaces or in how an accent is encoded" {
  cases: List<(Name, Name, Bool)> = [
    ("V\u{ed}t d\u{e0}i", " VI\u{301}T  DA\u{300}I ", true),
    ("V\u{ed}t d\u{e0}i", "V\u{ed}t dai", false),
    ("V\u{ed}t d\u{e0}i", "V\u{ed}t d\u{e1}i", false),
    ("Screw", "sCREW", true),
    ("Đinh", "đinh", true),
    ("Đinh", "Dinh", false),
    ("Große", "GROSSE", true),
    ("B\u{1ed9}", "Bo\u{302}\u{323}", true),  // Two accents may come in either order.
    ("Long screw", "\u{a0}Long\t\u{2003}screw\n", true),
    ("Long screw", "Longscrew", false),
    ("M6²", "M62", false),
  ]

  for (name, other, is_match) in cases {
    var with_hardware = bench(), with_tools = bench()
    with_hardware.bag["m6x70"].name = name
    with_hardware.bag["4x50"].name = other
    with_tools.tools["hex-key"].name = name
    with_tools.tools["screwdriver"].name = other
    for design in [with_hardware, with_tools] {
      expect find_all(design).map(problem => problem.kind)
        == if is_match { [:same_name] } else { [] }
    }
  }
}

test "each that shares a name is reported against the first id, though no step uses it" {
  var design = bench()
  kinds: List<(Id, Name)> = [
    ("pin-9", "Pin"),
    ("z", "Nail"),
    ("pin-10", "pin"),
    ("y", "Nail"),
    ("pin_1", "PIN"),
  ]
  for (id, name) in kinds {
    design.bag[id] = Hardware { name, length: 20, diameter: 1, count: 0 }
  }

  design.tools["allen"] = Tool { name: "4 mm hex key", length: 30, width: 140 }
  expect messages(design) == [
    "The hardware pin-9 has the same name as pin-10.",
    "The hardware pin_1 has the same name as pin-10.",
    "The hardware z has the same name as y.",
    "The tool hex-key has the same name as allen.",
  ]
}

test "parts may share a name, and a tool may share one with hardware" {
  var design = bench()
  for id in ["left-end", "right-end"] { design.parts[id].name = "End" }
  design.tools["hex-key"].name = "End"
  design.bag["m6x70"].name = "End"
  expect messages(design) == []
}
