// Parts, tools and plain fasteners that are in each other's way, or go in too early.
import ../design { Design, Part }
import ../geometry { Block }
import ../problems { Problem, find_all }
import ../samples { bench, bench_with_early_seat }
import ./readers { messages }

expect messages(bench()) == []

test "a bolt that's been covered can't be reached" {
  expect find_all(bench_with_early_seat()) == [
    Problem {
      kind: :tool_blocked,
      step: 6,
      subject: "right-bolt",
      other: "seat",
      message: "The tool can't reach right-bolt, as seat is in the way.",
    },
  ]
}

test "a part is blocked by something that's far from where it ends up" {
  var design = bench()
  design.parts["right-end"].direction = :right
  expect messages(design) == [
    "right-end can't slide right past left-end.",
    "right-end can't slide right past rail.",
    "right-end can't slide right past left-bolt.",
  ]
}

test "a tool that has room to turn still needs a way in" {
  var design = bench()
  wall = Block { x: (-400, -300), y: (0, 400), z: (0, 420) }
  design.parts["planter"] = Part { name: "Planter", blocks: [wall], direction: :down }
  design.steps.insert(0, "planter")
  expect messages(design) == ["The tool can't reach left-bolt, as planter is in the way."]

  design.fasteners["left-bolt"].approach = :down
  expect messages(design) == []
}

test "a buried head can't be reached, even through a part that the fastener joins" {
  var design = bench()
  design.fasteners["left-screw"].head.z = 449
  expect messages(design) == ["The tool can't reach left-screw, as seat is in the way."]
}

test "a screw can't be driven into another fastener, or a part that it doesn't join" {
  var design = bench()
  design.bag["4x50"].length = 90
  design.fasteners["left-screw"].head.x = 39
  expect messages(design) == [
    "left-screw would be driven into rail.",
    "left-screw would be driven into left-bolt.",
    "right-screw would be driven into right-bolt.",
  ]
}

test "a fastener waits for the parts that it joins" {
  var design = bench()
  design.steps.swap(1, 2)
  expect messages(design)
    == ["rail can't slide down past left-bolt.", "left-bolt can't go in until rail is in place."]
  expect find_all(design)[1]
    is Problem { kind: :too_early, step: some(2), subject: "left-bolt", other: some("rail"), .. }
}

test "a step's obstructions stop at ten" {
  var design = Design { title: "Heap", parts: Map.of_pairs([("seat", bench().parts["seat"])]) }
  for number in 1..=12 {
    design.parts["seat-{number}"] = design.parts["seat"]
    design.steps.push("seat-{number}")
  }

  expect find_all(design).count(problem => problem.step == 12) == 10
}
