import ./design { Point }
import ./geometry { Direction }
import ./samples { bench }

test "a part's box holds all of its blocks, in whatever order they come" {
  var design = bench()
  design.parts["seat"].blocks.swap(0, each(0..3))
  all = design.pieces()
  expect size_of(all["seat"]) == Offset { x: 1320, y: 400, z: 120 }
  expect place_of(all["seat"], all["left-end"]) == Offset { x: -60, y: 0, z: 330 }
  expect place_of(all["rail"], all["seat"]) == Offset { x: 100, y: 180, z: 10 }
}

test "a fastener's place is its head's, whichever way it's driven and however thick it is" {
  var design = bench()
  design.bag["m6x70"].diameter = each(1, 5, 6)
  design.fasteners["left-bolt"].head = Point { x: -7, y: 200, z: -371 }
  design.fasteners["left-bolt"].direction = each(Direction.all)
  design.fasteners["left-bolt"].approach = :up
  all = design.pieces()
  expect place_of(all["left-bolt"], all["rail"]) == Offset { x: -47, y: 20, z: -711 }
}
