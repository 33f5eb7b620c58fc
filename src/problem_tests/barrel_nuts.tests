// Bolts that go into barrel nuts.
import ../design { Point }
import ../report { Report }
import ../samples { bench, with_barrel_nut }
import ./readers { outline }

test "a bolt's axis has to cross its barrel nut's, short of the end of either" {
  (x, z, length, is_crossed) = each(
    (60, 370, 25, true),
    (69, 370, 25, true),
    (70, 370, 25, false),
    (60, 371, 25, false),
    (60, 370, 21, true),
    (60, 370, 20, false),
  )

  var design = with_barrel_nut(bench())
  design.fasteners["left-barrel"].head = Point { x, y: 180, z }
  design.bag["barrel"].length = length
  expect outline(design) == if is_crossed { [] } else { ["0 misses left-bolt left-barrel"] }
}

test "a barrel nut that's in line with its bolt is missed" {
  var design = with_barrel_nut(bench())
  design.fasteners["left-barrel"].head = Point { x: 40, y: 200, z: 370 }
  design.fasteners["left-barrel"].direction = :right
  design.steps = ["rail", "left-barrel", "left-end"] + design.steps[3..]
  expect outline(design) == ["0 misses left-bolt left-barrel"]
}

test "a bolt waits for its barrel nut" {
  var design = with_barrel_nut(bench())
  design.steps.swap(2, 3)
  expect outline(design)
    == ["4 fastener_blocked left-barrel left-bolt", "3 too_early left-bolt left-barrel", "reorder"]
  expect Report.on(design).suggested_steps == with_barrel_nut(bench()).steps
}

test "a bolt may go into its barrel nut's shaft, but not its head" {
  var design = with_barrel_nut(bench())
  design.bag["barrel"].head_height = 2
  design.bag["barrel"].head_diameter = 12
  design.fasteners["left-bolt"].head.y = 183
  expect outline(design) == []

  design.fasteners["left-bolt"].head.y = 182
  expect outline(design) == ["4 fastener_blocked left-bolt left-barrel", "deadlock"]
}
