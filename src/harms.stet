// Proves what can't go wrong for a shopper. Each harm is in other terms than the check that
// prevents it, which mostly means the writer's own points and sizes in place of blocks. Nothing
// calls this code.
//
// The first four are about what moves during a step, and the rest are about the finished leaflet. A
// helper follows the proofs that use it.
import ./design { Design, Fastener, Hardware, Tool, bearing_face_depth, depth_of, is_around_axis }
import ./geometry {
  Block, Direction, Span, axes_cross, is_on_shaft, is_within, moves_through, shaft_meets,
  shares_space,
}
import ./leaflet { Leaflet, is_leaflet_of, is_sound }
import ./names { Id, names_match }
import ./pieces {
  Clearance, Piece, collides, depends_on, goes_into, is_on_bolt, reaches, shafts_cross,
}
import ./problems { has_distinct_names, has_no_bare_points }

// The harm that a tool's space is there to prevent, in terms of the writer's own sizes. The tool is
// behind the fastener's head, and the fastener has `to_go` left to be driven. `now` is where one of
// the three is. None meets an earlier piece as they're brought to the hole, or as it's driven,
// except that the shaft enters the parts that it joins and its barrel nut's shaft.
pub proof fn driving_meets_nothing(
  design: Design,
  piece: Piece,
  placed: Piece,
  obstacle: Block,
  to_go: Int,
  now: Block,
) {
  require design.describes(piece) and not collides(piece, placed) and piece.fastening is not none

  claim if design.fasteners.get(piece.id) is some(fastener)
      and design.bag.get(fastener.hardware) is some(hardware)
      and design.tools.get(fastener.tool) is some(tool)
      and 0 <= to_go <= hardware.length + design.room_for_tip(fastener)
      and is_obstacle(obstacle, placed, fastener) {
    top = -to_go - (hardware.head_height else 0)
    is_tool = is_around_axis(now, fastener, top - tool.length, top, tool.width)
    is_head =
      hardware.head_diameter is some(width) and is_around_axis(now, fastener, top, -to_go, width)
    is_body = is_around_axis(now, fastener, -to_go, hardware.length - to_go, hardware.diameter)
    may_enter = ((fastener.joins else []).has(placed.id) or fastener.barrel_nut == placed.id)
      and not is_head_or_washer(obstacle, placed)
    is_brought_in = is_tool
      or (is_head and has_way_in(fastener, hardware, tool, to_go))
      or (is_body and to_go >= hardware.length)
    (if is_brought_in {
      not moves_through(now, fastener.approach else fastener.direction, obstacle)
    }) and if is_head or (is_body and not may_enter) { not shares_space(now, obstacle) }
  }

  fastening = piece.fastening else return
  fastener = design.fasteners.get(piece.id) else return
  if not is_obstacle(obstacle, placed, fastener) { return }

  prove design.room_for_tip(fastener) >= 0
  inner_block_is_clear(now, fastening.tool_space, fastening.approach, obstacle)
  room = fastening.clearance else return
  split_block_is_clear(now, fastener, fastening.tool_space, room, obstacle)
}

// A washer meets no earlier piece, even one that its fastener joins, as it's brought to the hole or
// while the fastener has `to_go` left to be driven.
pub proof fn washers_meet_nothing(
  design: Design,
  piece: Piece,
  placed: Piece,
  obstacle: Block,
  at: Int,
  to_go: Int,
  now: Block,
) {
  require design.describes(piece) and not collides(piece, placed) and piece.fastening is not none

  claim if design.fasteners.get(piece.id) is some(fastener)
      and design.bag.get(fastener.hardware) is some(hardware)
      and design.tools.get(fastener.tool) is some(tool)
      and fastener.washers is some(washers)
      and 0 <= at < washers.size
      and design.bag.get(washers[at]) is some(washer)
      and 0 <= to_go <= hardware.length + design.room_for_tip(fastener)
      and is_obstacle(obstacle, placed, fastener) {
    depth = bearing_face_depth(fastener, hardware) + design.thickness(washers[..at]) - to_go
    if is_around_axis(now, fastener, depth, depth + washer.length, washer.diameter) {
      not shares_space(now, obstacle)
        and if depth + washer.length <= 0 and has_way_in(fastener, hardware, tool, to_go) {
          not moves_through(now, fastener.approach else fastener.direction, obstacle)
        }
    }
  }

  fastening = piece.fastening else return
  fastener = design.fasteners.get(piece.id) else return
  hardware = design.bag.get(fastener.hardware) else return
  washers = fastener.washers else return
  kind = washers.get(at) else return
  washer = design.bag.get(kind) else return
  if not is_obstacle(obstacle, placed, fastener) { return }
  depth = bearing_face_depth(fastener, hardware) + design.thickness(washers[..at])
  prove design.thickness(washers[..at]) >= 0
  prove fastening.washers.size == washers.size
  prove is_around_axis(
    fastening.washers[at].path,
    fastener,
    0,
    depth + washer.length,
    washer.diameter,
  )
  prove not shares_space(fastening.washers[at].path, obstacle)
  prove washer.diameter <= design.widest(washers)
  inner_block_is_clear(now, fastening.tool_space, fastening.approach, obstacle)
  room = fastening.clearance else return
  prove design.thickness(washers[..at]) + washer.length <= design.thickness(washers)
  split_block_is_clear(now, fastener, fastening.tool_space, room, obstacle)
}

// A tool that isn't `on_top` has room beside all that it grips, which is any head and the whole of
// a nut. That holds as it's brought in, and while the fastener has `to_go` left to be driven.
pub proof fn spanners_have_room(
  design: Design,
  piece: Piece,
  placed: Piece,
  obstacle: Block,
  to_go: Int,
  jaws: Block,
) {
  require design.describes(piece) and not collides(piece, placed) and piece.fastening is not none

  claim if design.fasteners.get(piece.id) is some(fastener)
      and design.bag.get(fastener.hardware) is some(hardware)
      and design.tools.get(fastener.tool) is some(tool)
      and tool.on_top != true
      and 0 <= to_go <= hardware.length + design.room_for_tip(fastener)
      and is_obstacle(obstacle, placed, fastener) {
    top = -to_go - (hardware.head_height else 0)
    bottom = if fastener.onto is none { -to_go } else { hardware.length - to_go }
    if is_around_axis(jaws, fastener, top - tool.length, bottom, tool.width) {
      not shares_space(jaws, obstacle)
        and not moves_through(jaws, fastener.approach else fastener.direction, obstacle)
    }
  }

  fastening = piece.fastening else return
  fastener = design.fasteners.get(piece.id) else return
  if not is_obstacle(obstacle, placed, fastener) { return }
  inner_block_is_clear(jaws, fastening.tool_space, fastening.approach, obstacle)
}

// Whether the obstacle is any of the placed piece that a fastener's step has to keep clear of.
// That's all of it, with its head and washers, except for the shaft of a nut's own bolt.
spec fn is_obstacle(obstacle: Block, placed: Piece, fastener: Fastener) -> Bool {
  is_head_or_washer(obstacle, placed)
    or (placed.blocks.has(obstacle) and fastener.onto != placed.id)
}

spec fn is_head_or_washer(block: Block, placed: Piece) -> Bool {
  placed.fastening is some(own)
    and (own.head == block or any washer in own.washers { washer.block == block })
}

// Whether the head and the washers have a clear way in along the `approach`, with this much left to
// be driven. Under an `on_top` tool that comes from the side, they need one only where they start.
spec fn has_way_in(fastener: Fastener, hardware: Hardware, tool: Tool, to_go: Int) -> Bool {
  to_go >= hardware.length
    or tool.on_top != true
    or hardware.head_height is none
    or (fastener.approach else fastener.direction) == fastener.direction
}

// Whatever lies within a block that has a clear way in has one too.
proof fn inner_block_is_clear(inner: Block, outer: Block, direction: Direction, obstacle: Block) {
  require not moves_through(outer, direction, obstacle)
  claim not shares_space(outer, obstacle)
  claim if is_within(inner.x, outer.x)
      and is_within(inner.y, outer.y)
      and is_within(inner.z, outer.z) {
    not moves_through(inner, direction, obstacle)
  }
}

// The same for a block that may be partly in an `on_top` tool's space, and partly under it.
proof fn split_block_is_clear(
  inner: Block,
  fastener: Fastener,
  space: Block,
  room: Clearance,
  obstacle: Block,
) {
  spec approach = fastener.approach else fastener.direction

  require not moves_through(space, approach, obstacle)
    and not moves_through(room.tip, approach, obstacle)
    and not shares_space(room.path, obstacle)

  claim if is_in_both(inner, space, room.tip, fastener.direction)
      or (approach == fastener.direction and is_in_both(inner, space, room.path, approach)) {
    not moves_through(inner, approach, obstacle)
  }

  prove not space.is_blocked_by(approach, obstacle)
    and not room.tip.is_blocked_by(approach, obstacle)
}

// Whether the block lies within two others, where `front` starts at the end of `back`.
spec fn is_in_both(block: Block, back: Block, front: Block, axis: Direction) -> Bool {
  is_in_spans(block.x, back.x, front.x, axis.x)
    and is_in_spans(block.y, back.y, front.y, axis.y)
    and is_in_spans(block.z, back.z, front.z, axis.z)
}

spec fn is_in_spans(span: Span, back: Span, front: Span, heading: Int) -> Bool {
  if heading > 0 {
    return back.0 <= span.0 and back.1 == front.0 and span.1 <= front.1
  }

  if heading < 0 {
    return front.0 <= span.0 and front.1 == back.0 and span.1 <= back.1
  }

  is_within(span, back) and is_within(span, front)
}

// Two like bolts side by side, with level heads, don't block each other's `on_top` tool, however
// close they are and whatever washers they have. A tool that came from their tips' end would have
// to go through the furniture.
pub proof fn level_heads_leave_the_tool_room(design: Design, piece: Piece, placed: Piece) {
  require design.describes(piece) and design.describes(placed) and piece.fastening is not none

  claim if design.fasteners.get(piece.id) is some(bolt)
      and design.fasteners.get(placed.id) is some(next)
      and placed.fastening is not none
      and design.tools.get(bolt.tool)?.on_top == true
      and next.hardware == bolt.hardware
      and next.direction == bolt.direction
      and depth_of(next.head, bolt) == 0
      and not (bolt.approach else bolt.direction).is_opposite(bolt.direction) {
    piece.obstruction(placed) != :tool
  }

  own = piece.fastening else return
  other = placed.fastening else return
  bolt = design.fasteners.get(piece.id) else return
  next = design.fasteners.get(placed.id) else return
  if next.direction != bolt.direction or depth_of(next.head, bolt) != 0 { return }
  hardware = design.bag.get(next.hardware) else return
  tool = design.tools.get(bolt.tool) else return
  if next.hardware != bolt.hardware
      or tool.on_top != true
      or own.approach.is_opposite(bolt.direction) {
    return
  }

  prove not own.tool_space.is_blocked_by(own.approach, placed.blocks[0])
  prove if other.head is some(head) { not own.tool_space.is_blocked_by(own.approach, head) }
  ids = next.washers else []
  prove other.washers.size == ids.size
  prove every at in 0..ids.size {
    not own.tool_space.is_blocked_by(own.approach, other.washers[at].block)
  }
}

// The two axes meet at a right angle, at a point that's strictly between the ends of each shaft.
pub proof fn bolts_cross_their_barrel_nuts(leaflet: Leaflet, design: Design, id: Id) {
  require is_sound(leaflet) and is_leaflet_of(leaflet, design)

  claim if design.fasteners.get(id) is some(bolt) and bolt.barrel_nut is some(barrel_id) {
    design.fasteners.get(barrel_id) is some(barrel)
      and design.bag.get(bolt.hardware) is some(bolt_size)
      and design.bag.get(barrel.hardware) is some(barrel_size)
      and cross_within(bolt, bolt_size.length, barrel, barrel_size.length)
  }

  bolt = design.fasteners.get(id) else return
  barrel_id = bolt.barrel_nut else return
  prove design.is_valid_fastener(id, bolt)
  barrel = design.fasteners.get(barrel_id) else return
  bolt_size = design.bag.get(bolt.hardware) else return
  barrel_size = design.bag.get(barrel.hardware) else return
  a = leaflet.steps.first_where(piece => piece.id == id) else return
  b = leaflet.steps.first_where(piece => piece.id == barrel_id) else return
  prove design.describes(a) and design.describes(b)
  prove reaches(a, bolt_size.diameter, b)
  prove shafts_cross(a, b)
  crossing_shafts(a.blocks[0], bolt, bolt_size, b.blocks[0], barrel, barrel_size)
}

spec fn cross_within(a: Fastener, a_length: Int, b: Fastener, b_length: Int) -> Bool {
  (along_a, along_b) = (depth_of(b.head, a), depth_of(a.head, b))
  a.direction != b.direction
    and not a.direction.is_opposite(b.direction)
    and 0 < along_a < a_length
    and 0 < along_b < b_length
    and is_same_point(a, along_a, b, along_b)
}

// Whether going this far along each fastener's axis, from its `head` point, leads to one point.
spec fn is_same_point(a: Fastener, along_a: Int, b: Fastener, along_b: Int) -> Bool {
  a.head.x + a.direction.x * along_a == b.head.x + b.direction.x * along_b
    and a.head.y + a.direction.y * along_a == b.head.y + b.direction.y * along_b
    and a.head.z + a.direction.z * along_a == b.head.z + b.direction.z * along_b
}

// This goes both ways, so no bolt that does cross its barrel nut is said to miss it.
proof fn crossing_shafts(
  a_shaft: Block,
  a: Fastener,
  a_size: Hardware,
  b_shaft: Block,
  b: Fastener,
  b_size: Hardware,
) {
  require is_around_axis(a_shaft, a, 0, a_size.length, a_size.diameter)
  require is_around_axis(b_shaft, b, 0, b_size.length, b_size.diameter)
  claim axes_cross(a_shaft, a.direction, b_shaft, b.direction)
    == cross_within(a, a_size.length, b, b_size.length)

  prove axes_cross(a_shaft, a.direction, b_shaft, b.direction)
    == a_shaft.crosses_axis(a.direction, b_shaft, b.direction)
}

// The nut faces its bolt on the same axis, and lies between the bolt's `head` point and its tip,
// along with its washers.
pub proof fn nuts_are_on_their_bolts(leaflet: Leaflet, design: Design, id: Id) {
  require is_sound(leaflet) and is_leaflet_of(leaflet, design)

  claim if design.fasteners.get(id) is some(nut) and nut.onto is some(bolt_id) {
    design.fasteners.get(bolt_id) is some(bolt)
      and design.bag.get(nut.hardware) is some(nut_size)
      and design.bag.get(bolt.hardware) is some(bolt_size)
      and nut.direction.is_opposite(bolt.direction)
      and is_same_point(nut, 0, bolt, depth_of(nut.head, bolt))
      and nut_size.length + design.thickness(nut.washers else [])
        <= depth_of(nut.head, bolt)
        <= bolt_size.length
  }

  nut = design.fasteners.get(id) else return
  bolt_id = nut.onto else return
  prove design.is_valid_fastener(id, nut)
  bolt = design.fasteners.get(bolt_id) else return
  nut_size = design.bag.get(nut.hardware) else return
  bolt_size = design.bag.get(bolt.hardware) else return
  a = leaflet.steps.first_where(piece => piece.id == id) else return
  b = leaflet.steps.first_where(piece => piece.id == bolt_id) else return
  prove design.describes(a) and design.describes(b)
  fastening = a.fastening else return
  prove reaches(a, nut_size.diameter, b)
  block_on_shaft(
    a.blocks[0],
    nut,
    0,
    nut_size.length,
    nut_size.diameter,
    b.blocks[0],
    bolt,
    bolt_size,
  )

  washers = nut.washers else []
  kind = washers.last() else return
  last = design.bag.get(kind) else return
  before = design.thickness(washers[..washers.size - 1])
  prove design.thickness(washers) == before + last.length
  block_on_shaft(
    fastening.washers[washers.size - 1].block,
    nut,
    nut_size.length + before,
    nut_size.length + before + last.length,
    last.diameter,
    b.blocks[0],
    bolt,
    bolt_size,
  )
}

// This goes both ways too, for a nut or any of its washers.
proof fn block_on_shaft(
  block: Block,
  nut: Fastener,
  from: Int,
  to: Int,
  width: Int,
  shaft: Block,
  bolt: Fastener,
  size: Hardware,
) {
  require is_around_axis(block, nut, from, to, width)
    and is_around_axis(shaft, bolt, 0, size.length, size.diameter)
  require nut.direction.is_opposite(bolt.direction)

  spec depth = depth_of(nut.head, bolt)
  claim is_on_shaft(block, shaft, bolt.direction)
    == (is_same_point(nut, 0, bolt, depth) and depth - to >= 0 and depth - from <= size.length)
}

// The dowel's round shaft goes into one of the writer's blocks of each part that it receives, and
// its step comes before that part's.
pub proof fn dowels_enter_their_parts(leaflet: Leaflet, design: Design, at: Int, part_id: Id) {
  require is_sound(leaflet) and is_leaflet_of(leaflet, design) and 0 <= at < leaflet.steps.size

  spec piece = leaflet.steps[at]
  claim if design.fasteners.get(piece.id) is some(dowel) and (dowel.receives else []).has(part_id) {
    design.bag.get(dowel.hardware) is some(size)
      and design.parts.get(part_id) is some(part)
      and piece.blocks.first() is some(shaft)
      and is_around_axis(shaft, dowel, 0, size.length, size.diameter)
      and (any block in part.blocks { shaft_meets(shaft, dowel.direction, size.diameter, block) })
      and not design.steps[..at].has(part_id)
  }

  dowel = design.fasteners.get(piece.id) else return
  if not (dowel.receives else []).has(part_id) { return }
  prove design.is_valid_fastener(piece.id, dowel)
  size = design.bag.get(dowel.hardware) else return
  other_at = leaflet.steps.find_where(other => other.id == part_id) else return
  other = leaflet.steps[other_at]
  prove design.describes(piece) and design.describes(other)
  prove reaches(piece, size.diameter, other)
  prove goes_into(piece, size.diameter, other)
  prove collides(piece, other)
  prove other_at > at
}

// A fastener that isn't a nut has all of its washers on its shaft, so none can fall off the tip.
pub proof fn washers_are_on_their_shafts(leaflet: Leaflet, design: Design, at: Int) {
  require is_sound(leaflet) and is_leaflet_of(leaflet, design) and 0 <= at < leaflet.steps.size

  spec piece = leaflet.steps[at]
  claim if design.fasteners.get(piece.id) is some(fastener) and fastener.onto is none {
    design.bag.get(fastener.hardware) is some(size)
      and design.thickness(fastener.washers else []) < size.length
  }

  fastener = design.fasteners.get(piece.id) else return
  prove design.is_valid_fastener(piece.id, fastener) and design.describes(piece)
  fastening = piece.fastening else return
  size = design.bag.get(fastener.hardware) else return
  joins = fastener.joins else return
  prove depends_on(piece, joins[0])
  part = leaflet.steps[..at].first_where(other => other.id == joins[0]) else return
  prove reaches(piece, size.diameter, part)
  prove goes_into(piece, size.diameter, part) and not collides(piece, part)

  washers = fastener.washers else []
  kind = washers.last() else return
  last = design.bag.get(kind) else return
  prove design.thickness(washers) == design.thickness(washers[..washers.size - 1]) + last.length
  path = fastening.washers[washers.size - 1].path
  prove is_around_axis(path, fastener, 0, design.thickness(washers), last.diameter)
    and last.diameter > size.diameter
  prove every block in part.blocks { not shares_space(path, block) }
  prove any block in part.blocks { shares_space(piece.blocks[0], block) }
}

// Nobody meets a bare point on the finished piece. The end of each shaft in the leaflet is against
// a part that one of its steps adds, or else a step really puts a nut or a barrel nut on that
// shaft.
pub proof fn points_are_covered(leaflet: Leaflet, design: Design, at: Int) {
  require is_sound(leaflet) and is_leaflet_of(leaflet, design) and has_no_bare_points(design)
  require 0 <= at < leaflet.steps.size

  spec piece = leaflet.steps[at]
  claim if piece.fastening is some(own) and own.onto is none {
    any other in leaflet.steps { covers_point(other, piece) }
  }

  own = piece.fastening else return
  if own.onto is not none { return }
  prove design.describes(piece)
  bolt = design.fasteners.get(piece.id) else return
  size = design.bag.get(bolt.hardware) else return
  prove design.is_valid_fastener(piece.id, bolt)
  if bolt.barrel_nut is some(id) {
    barrel = leaflet.steps.first_where(other => other.id == id) else return
    prove reaches(piece, size.diameter, barrel)
    prove covers_point(barrel, piece)
    return
  }

  prove every id, nut in design.fasteners {
    if nut.onto == piece.id {
      any other in leaflet.steps { covers_point(other, piece) }
    }
  } by {
    if leaflet.steps.first_where(other => other.id == id) is some(other) {
      prove design.describes(other)
      prove covers_point(other, piece)
    }
  }
}

spec fn covers_point(other: Piece, fastener: Piece) -> Bool {
  if other.fastening is some(nut) {
    (fastener.fastening?.barrel_nut == other.id and shafts_cross(fastener, other))
      or (nut.onto == fastener.id and is_on_bolt(other, nut.washers, fastener))
  } else {
    fastener.blocks.first() is some(shaft) and any block in other.blocks {
      has_tip(block.x, shaft.x, fastener.direction.x)
        and has_tip(block.y, shaft.y, fastener.direction.y)
        and has_tip(block.z, shaft.z, fastener.direction.z)
    }
  }
}

// Along one axis, whether the span has the middle of the shaft's leading end.
spec fn has_tip(span: Span, shaft: Span, heading: Int) -> Bool {
  halves = if heading > 0 {
    2 * shaft.1
  } else if heading < 0 {
    2 * shaft.0
  } else {
    shaft.0 + shaft.1
  }

  2 * span.0 <= halves <= 2 * span.1
}

// The harm that distinct names are there to prevent. Whichever hardware or tool a shopper finds by
// the name in a step, it's the one that was checked for that step.
pub proof fn names_leave_no_guess(design: Design, piece: Piece) {
  require has_distinct_names(design) and design.describes(piece)

  claim if piece.fastening is some(fastening) {
    design.fasteners.get(piece.id) is some(fastener)
      and (every id, hardware in design.bag {
        names_match(hardware.name, piece.name) == (id == fastener.hardware)
      })
      and every id, tool in design.tools {
        names_match(tool.name, fastening.tool) == (id == fastener.tool)
      }
  }

  claim if piece.fastening is some(fastening) {
    every washer in fastening.washers {
      design.bag.get(washer.hardware) is some(own) and every id, hardware in design.bag {
        names_match(hardware.name, own.name) == (id == washer.hardware)
      }
    }
  }
}
