// What shoppers are given, and the check that it has to pass first.
part harms

import json { Json }
import ./design {
  Bag, Design, Fastener, Hardware, Tool, depth_of, equal_designs_are_valid,
  equal_designs_share_pieces, is_around_axis, bearing_face_depth,
}
import ./geometry {
  Block, Direction, Span, axes_cross, is_on_shaft, is_within, moves_through, shaft_meets,
  shares_space,
}
import ./names { Id, Name, names_match }
import ./pieces {
  Clearance, Piece, collides, depends_on, goes_into, is_on_bolt, reaches, shafts_cross,
}
import ./problems {
  can_be_followed, faultless_in_parts, has_distinct_names, has_no_bare_points, is_faultless,
}

// It has its own copy of everything, so it doesn't depend on how a later build reads a design.
pub data Leaflet is Json { title: Name, bag: Bag, steps: List<Piece> }

pub spec fn is_sound(leaflet: Leaflet) -> Bool {
  Leaflet { steps, bag, .. } = leaflet
  can_be_followed(steps, bag) and every piece in steps {
    if piece.fastening is some(fastening) {
      bag.has(fastening.hardware) and every washer in fastening.washers { bag.has(washer.hardware) }
    }
  }
}

// Whether the leaflet has this design's title and bag, and all of its pieces in the writer's order.
pub spec fn is_leaflet_of(leaflet: Leaflet, design: Design) -> Bool {
  leaflet.title == design.title
    and leaflet.bag == design.bag
    and design.is_built_as_written(leaflet.steps)
}

// Only `approve` makes one.
pub type Approved { pub readonly design: Design, pub readonly leaflet: Leaflet }
  claim is_sound(@leaflet) and is_leaflet_of(@leaflet, @design) and has_distinct_names(@design)
  claim has_no_bare_points(@design)

// Returns none if the design has any problem. Its report says which.
pub fn approve(design: Design) -> Approved? {
  // A design is approved exactly when it can be built as it's written, its names are distinct
  // and no point is bare.
  claim (succeeds and result is not none) == is_faultless(design)
  claim succeeds == (design.has_valid_fasteners() and design.has_valid_steps())
  claim never panics
  claim terminates

  claim if succeeds and result is some(approved) { identical(approved.design, design) }

  claim if succeeds and result is some(approved) {
    Leaflet { steps, bag, .. } = approved.leaflet
    identical(bag, design.bag)
      and steps.size == design.steps.size
      and every at in 0..steps.size { steps[at].id == design.steps[at] }
  }

  // Nothing is left in the carton, and nothing is asked for twice.
  claim if succeeds and result is not none {
    (every id, _ in design.parts { design.steps.has(id) })
      and (every id, _ in design.fasteners { design.steps.has(id) })
      and every at in 0..design.steps.size { not design.steps[..at].has(design.steps[at]) }
  }

  // What was checked is the writer's own part or fastener, and not some other shape.
  claim if succeeds and result is some(approved) {
    every piece in approved.leaflet.steps { design.describes(piece) }
  }

  if not problems.find_all(design).is_empty() { return none }
  all = design.pieces()
  steps = design.sequence(all)
  proof faultless_in_parts(design, all, steps)
  Approved { design, leaflet: Leaflet { title: design.title, bag: design.bag, steps } }
}

// Whether the obstacle is any of the placed piece that a fastener's step has to keep clear of.
// That's all of it, with its head and washers, except for the shaft of a nut's own bolt.
spec fn is_obstacle(obstacle: Block, placed: Piece, fastener: Fastener) -> Bool {
  is_head_or_washer(obstacle, placed)
    or (placed.blocks.has(obstacle) and fastener.onto != placed.id)
}

spec fn is_head_or_washer(block: Block, placed: Piece) -> Bool {
  placed.fastening is some(own)
    and (own.head == block or any washer in own.washers { washer.block == block })
}

// Whether the head and the washers have a clear way in along the `approach`, with this much left to
// be driven. Under an `on_top` tool that comes from the side, they need one only where they start.
spec fn has_way_in(fastener: Fastener, hardware: Hardware, tool: Tool, to_go: Int) -> Bool {
  to_go >= hardware.length
    or tool.on_top != true
    or hardware.head_height is none
    or (fastener.approach else fastener.direction) == fastener.direction
}

// The harm that a tool's space is there to prevent, in terms of the writer's own sizes. The tool is
// behind the fastener's head, and the fastener has `to_go` left to be driven. `now` is where one of
// the three is. None meets an earlier piece as they're brought to the hole, or as it's driven,
// except that the shaft enters the parts that it joins and its barrel nut's shaft.
pub proof fn driving_meets_nothing(
  design: Design,
  piece: Piece,
  placed: Piece,
  obstacle: Block,
  to_go: Int,
  now: Block,
) {
  require design.describes(piece) and not collides(piece, placed) and piece.fastening is not none

  claim if design.fasteners.get(piece.id) is some(fastener)
      and design.bag.get(fastener.hardware) is some(hardware)
      and design.tools.get(fastener.tool) is some(tool)
      and 0 <= to_go <= hardware.length + design.room_for_tip(fastener)
      and is_obstacle(obstacle, placed, fastener) {
    top = -to_go - (hardware.head_height else 0)
    is_tool = is_around_axis(now, fastener, top - tool.length, top, tool.width)
    is_head =
      hardware.head_diameter is some(width) and is_around_axis(now, fastener, top, -to_go, width)
    is_body = is_around_axis(now, fastener, -to_go, hardware.length - to_go, hardware.diameter)
    may_enter = ((fastener.joins else []).has(placed.id) or fastener.barrel_nut == placed.id)
      and not is_head_or_washer(obstacle, placed)
    is_brought_in = is_tool
      or (is_head and has_way_in(fastener, hardware, tool, to_go))
      or (is_body and to_go >= hardware.length)
    (if is_brought_in {
      not moves_through(now, fastener.approach else fastener.direction, obstacle)
    }) and if is_head or (is_body and not may_enter) { not shares_space(now, obstacle) }
  }

  fastening = piece.fastening else return
  fastener = design.fasteners.get(piece.id) else return
  if not is_obstacle(obstacle, placed, fastener) { return }

  prove design.room_for_tip(fastener) >= 0
  inner_block_is_clear(now, fastening.tool_space, fastening.approach, obstacle)
  room = fastening.clearance else return
  split_block_is_clear(now, fastener, fastening.tool_space, room, obstacle)
}

// The same for a block that may be partly in an `on_top` tool's space, and partly under it.
proof fn split_block_is_clear(
  inner: Block,
  fastener: Fastener,
  space: Block,
  room: Clearance,
  obstacle: Block,
) {
  spec approach = fastener.approach else fastener.direction

  require not moves_through(space, approach, obstacle)
    and not moves_through(room.tip, approach, obstacle)
    and not shares_space(room.path, obstacle)

  claim if is_in_both(inner, space, room.tip, fastener.direction)
      or (approach == fastener.direction and is_in_both(inner, space, room.path, approach)) {
    not moves_through(inner, approach, obstacle)
  }

  prove not space.is_blocked_by(approach, obstacle)
    and not room.tip.is_blocked_by(approach, obstacle)
}

// Whether the block lies within two others, where `front` starts at the end of `back`.
spec fn is_in_both(block: Block, back: Block, front: Block, axis: Direction) -> Bool {
  is_in_spans(block.x, back.x, front.x, axis.x)
    and is_in_spans(block.y, back.y, front.y, axis.y)
    and is_in_spans(block.z, back.z, front.z, axis.z)
}

spec fn is_in_spans(span: Span, back: Span, front: Span, heading: Int) -> Bool {
  if heading > 0 {
    return back.0 <= span.0 and back.1 == front.0 and span.1 <= front.1
  }

  if heading < 0 {
    return front.0 <= span.0 and front.1 == back.0 and span.1 <= back.1
  }

  is_within(span, back) and is_within(span, front)
}

proof fn inner_block_is_clear(inner: Block, outer: Block, direction: Direction, obstacle: Block) {
  require not moves_through(outer, direction, obstacle)
  claim not shares_space(outer, obstacle)
  claim if is_within(inner.x, outer.x)
      and is_within(inner.y, outer.y)
      and is_within(inner.z, outer.z) {
    not moves_through(inner, direction, obstacle)
  }
}

// The harm that distinct names are there to prevent. Whichever hardware or tool a shopper finds by
// the name in a step, it's the one that was checked for that step.
pub proof fn names_leave_no_guess(design: Design, piece: Piece) {
  require has_distinct_names(design) and design.describes(piece)

  claim if piece.fastening is some(fastening) {
    design.fasteners.get(piece.id) is some(fastener)
      and (every id, hardware in design.bag {
        names_match(hardware.name, piece.name) == (id == fastener.hardware)
      })
      and every id, tool in design.tools {
        names_match(tool.name, fastening.tool) == (id == fastener.tool)
      }
  }

  claim if piece.fastening is some(fastening) {
    every washer in fastening.washers {
      design.bag.get(washer.hardware) is some(own) and every id, hardware in design.bag {
        names_match(hardware.name, own.name) == (id == washer.hardware)
      }
    }
  }
}

// A design that's read from the store twice is only known to be equal, and not identical.
pub proof fn equal_designs_share_leaflets(leaflet: Leaflet, design: Design, other: Design) {
  require is_leaflet_of(leaflet, design) and other == design
  claim is_leaflet_of(leaflet, other)

  prove every piece in leaflet.steps { other.describes(piece) } by {
    equal_designs_share_pieces(design, other, piece)
  }

  equal_designs_are_valid(design, other)
}

// The same goes for a leaflet, whose bag may be in another order.
pub proof fn equal_leaflets_are_alike(leaflet: Leaflet, other: Leaflet, design: Design) {
  require is_sound(leaflet) and is_leaflet_of(leaflet, design) and other == leaflet
  claim is_sound(other) and is_leaflet_of(other, design)
}
