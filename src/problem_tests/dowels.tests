// Dowels, and the parts that slide onto them.
import ../report { Report }
import ../samples { bench, with_dowel, with_washers }
import ./readers { outline }

test "a part slides onto its dowel only in the way that the dowel was driven" {
  var design = with_dowel(bench())
  expect outline(design) == []
  design.parts["right-end"].direction = :down
  expect outline(design) == ["5 part_blocked right-end dowel", "deadlock"]
}

test "a dowel is in the way of a part that it doesn't receive, and so is its head" {
  var unlisted = with_dowel(bench()), headed = with_dowel(bench())
  unlisted.fasteners["dowel"].receives = none
  headed.bag["8x30"].head_height = 1
  headed.bag["8x30"].head_diameter = 4
  for design in [unlisted, headed] {
    expect outline(design) == ["5 part_blocked right-end dowel", "deadlock"]
  }
}

test "a dowel's washer is in the way of the part that it receives" {
  var design = with_dowel(with_washers(bench()))
  design.fasteners["dowel"].washers = ["washer"]
  design.bag["washer"].count = 3
  expect outline(design) == ["5 part_blocked right-end dowel", "deadlock"]
}

test "a dowel has to stick out into the part that it receives" {
  var design = with_dowel(bench())
  design.fasteners["dowel"].head.x = 1161
  expect outline(design) == []
  design.fasteners["dowel"].head.x = 1160
  expect outline(design) == ["0 misses dowel right-end"]
}

test "a dowel goes in before the part that it receives" {
  var design = with_dowel(bench())
  design.steps.swap(3, 4)
  expect outline(design) == ["5 tool_blocked dowel right-end", "reorder"]
  expect Report.on(design).suggested_steps == with_dowel(bench()).steps
}

test "a dowel can't be driven through a part that it's meant to receive" {
  var design = with_dowel(bench())
  design.bag["8x30"].length = 50
  design.fasteners["dowel"].head.x = 1200
  design.steps.swap(3, 4)
  expect outline(design) == ["5 fastener_blocked dowel right-end", "reorder"]
}
