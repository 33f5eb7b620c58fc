// The rule that no fastener's point ends in the open, and the search for `sticks_out` problems.
part of problems

// Whether no point ends in the open, unless its bolt has a nut or a barrel nut. A nut has no point.
pub spec fn has_no_bare_points(design: Design) -> Bool {
  opaque

  every id, fastener in design.fasteners {
    fastener.onto is not none
      or fastener.barrel_nut is not none
      or (any _, nut in design.fasteners { nut.onto == id })
      or ends_in_a_part(fastener, design)
  }
}

spec fn ends_in_a_part(fastener: Fastener, design: Design) -> Bool {
  design.bag.get(fastener.hardware) is some(hardware) and any _, part in design.parts {
    any block in part.blocks { ends_in(fastener, hardware.length, block) }
  }
}

// Whether the middle of the tip is inside the block, or on its surface.
spec fn ends_in(fastener: Fastener, length: Int, block: Block) -> Bool {
  Point { x, y, z } = fastener.head
  match fastener.direction {
    :right => has_point(block, x + length, y, z)
    :left => has_point(block, x - length, y, z)
    :backward => has_point(block, x, y + length, z)
    :forward => has_point(block, x, y - length, z)
    :up => has_point(block, x, y, z + length)
    :down => has_point(block, x, y, z - length)
  }
}

spec fn has_point(block: Block, x: Int, y: Int, z: Int) -> Bool {
  block.x.0 <= x <= block.x.1 and block.y.0 <= y <= block.y.1 and block.z.0 <= z <= block.z.1
}

fn bare_points(design: Design) -> List<Problem> {
  proved require design.has_valid_fasteners()
  claim result.is_empty() == has_no_bare_points(design)
  claim every problem in result { not is_about_order(problem.kind) }

  var found = List<Problem>()
  for id, fastener in design.fasteners {
    if fastener.onto is not none or fastener.barrel_nut is not none { continue }
    if is_tip_in_a_part(fastener, design) or design.fasteners.any((_, nut) => nut.onto == id) {
      continue
    }

    message = "The tip of {id} ends outside every part."
    found.push(Problem { kind: :sticks_out, subject: id, message })
  }

  found
}

fn is_tip_in_a_part(fastener: Fastener, design: Design) -> Bool {
  proved require design.bag.has(fastener.hardware)
  claim result == ends_in_a_part(fastener, design)

  (head, way, length) = (fastener.head, fastener.direction, design.bag[fastener.hardware].length)
  (x, y, z) = (head.x + way.x * length, head.y + way.y * length, head.z + way.z * length)
  design.parts.any((_, part) => part.blocks.any(block => block.contains(x, y, z)))
}
