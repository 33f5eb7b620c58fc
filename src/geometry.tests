fn cube(x: Int, y: Int, z: Int) -> Block {
  Block { x: (x, x + 10), y: (y, y + 10), z: (z, z + 10) }
}

// The claims take the table of directions as given, so this ties each name to its side.
test "a block is stopped only by what's on the side that it comes from" {
  obstacles: List<(Direction, Block)> = [
    (:right, cube(-500, 0, 0)),
    (:left, cube(500, 0, 0)),
    (:backward, cube(0, -500, 0)),
    (:forward, cube(0, 500, 0)),
    (:up, cube(0, 0, -500)),
    (:down, cube(0, 0, 500)),
  ]

  direction = each(Direction.all)
  for (stopped, obstacle) in obstacles {
    expect cube(0, 0, 0).is_blocked_by(direction, obstacle) == (direction == stopped)
  }
}

test "a block slides along a face and stops against one, but a millimetre more blocks it" {
  expect not cube(0, 0, 0).is_blocked_by(:down, cube(10, 0, 30))
  expect cube(0, 0, 0).is_blocked_by(:down, cube(9, 0, 30))
  expect not cube(0, 0, 0).is_blocked_by(:down, cube(0, 0, -10))
  expect cube(0, 0, 0).is_blocked_by(:down, cube(0, 0, -9))
}

test "blocks that touch don't overlap" {
  expect not cube(0, 0, 0).overlaps(cube(10, 0, 0))
  expect cube(0, 0, 0).overlaps(cube(9, 9, 9))
}

test "a round shaft leaves out the edges of its block that run the same way" {
  axis = each(Direction.all)
  edges = [(cube(0, 9, 9), axis.x), (cube(9, 0, 9), axis.y), (cube(9, 9, 0), axis.z)]
  for (obstacle, heading) in edges {
    expect cube(0, 0, 0).shaft_overlaps(axis, 10, obstacle) == (heading == 0)
  }
}

test "a block has to have some thickness" {
  expect json.try_decode<Block>(`{"x":[0,10],"y":[0,10],"z":[0,10]}`) == cube(0, 0, 0)
  expect json.try_decode<Block>(`{"x":[0,10],"y":[0,10],"z":[5,5]}`) is none
  expect json.try_decode<Block>(`{"x":[10,0],"y":[0,10],"z":[0,10]}`) is none
}
