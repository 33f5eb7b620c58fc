// What the pieces of a design have to be, in the writer's own points and sizes. None of this runs.
// It's what the claims judge piece_making.stet by, so the two share no code, however alike they
// look.
part of design

// Whether the piece is one of this design's parts or fasteners, just as the writer described it.
pub spec fn Design.describes(self, piece: Piece) -> Bool {
  opaque

  if piece.fastening is some(fastening) {
    @fasteners.get(piece.id) is some(fastener)
      and not @parts.has(piece.id)
      and (fastener.joins else []).all(part => @parts.has(part))
      and @bag.get(fastener.hardware) is some(hardware)
      and @tools.get(fastener.tool) is some(tool)
      and piece.name == hardware.name
      and piece.note == fastener.note
      and piece.direction == fastener.direction
      and piece.blocks.size == 1
      and is_around_axis(piece.blocks[0], fastener, 0, hardware.length, hardware.diameter)
      and fastening.hardware == fastener.hardware
      and fastening.joins == (fastener.joins else [])
      and fastening.onto == fastener.onto
      and fastening.receives == (fastener.receives else [])
      and fastening.barrel_nut == fastener.barrel_nut
      and fastening.tool == tool.name
      and fastening.approach == (fastener.approach else fastener.direction)
      and is_head(fastening.head, fastener, hardware)
      and @are_washers(fastening.washers, fastener, bearing_face_depth(fastener, hardware))
      and @is_tool_space(fastening.tool_space, fastener, hardware, tool)
      and @is_clearance(fastening.clearance, fastener, hardware, tool)
  } else {
    @parts.get(piece.id) is some(part)
      and piece.name == part.name
      and piece.note == part.note
      and piece.blocks == part.blocks
      and piece.direction == part.direction
  }
}

pub spec fn Design.is_tool_space(
  self,
  space: Block,
  fastener: Fastener,
  hardware: Hardware,
  tool: Tool,
) -> Bool {
  opaque

  length = hardware.length + (hardware.head_height else 0) + tool.length + @room_for_tip(fastener)
  widest_fitting = max(hardware.head_diameter else 0, @widest(fastener.washers else []))
  near_end = if tool.on_top == true {
    -(hardware.head_height else 0)
  } else {
    bearing_face_depth(fastener, hardware)
  }

  is_around_axis(
    space,
    fastener,
    -length,
    near_end,
    max(max(tool.width, hardware.diameter), widest_fitting),
  )
}

pub spec fn Design.is_clearance(
  self,
  clearance: Clearance?,
  fastener: Fastener,
  hardware: Hardware,
  tool: Tool,
) -> Bool {
  opaque

  if tool.on_top == true and hardware.head_height is some(height) {
    washers = fastener.washers else []
    width = max(hardware.diameter, max(hardware.head_diameter else 0, @widest(washers)))
    starts_with_shaft_alone =
      fastener.onto is none and @thickness(washers) + height <= hardware.length
    clearance is some(room)
      and is_around_axis(room.path, fastener, -height, 0, width)
      and is_around_axis(
        room.tip,
        fastener,
        -height,
        0,
        if starts_with_shaft_alone { hardware.diameter } else { width },
      )
  } else {
    clearance is none
  }
}

spec fn is_head(head: Block?, fastener: Fastener, hardware: Hardware) -> Bool {
  if hardware.head_height is some(height) and hardware.head_diameter is some(diameter) {
    head is some(block) and is_around_axis(block, fastener, -height, 0, diameter)
  } else {
    head is none
  }
}

// The depth of the face that presses down as the fastener is tightened. That's the underside of a
// head, or a nut's inner face. Washers start there, and a tool that grips the sides ends there.
pub spec fn bearing_face_depth(fastener: Fastener, hardware: Hardware) -> Int {
  if fastener.onto is none { 0 } else { hardware.length }
}

// Whether these are the fastener's washers, each against the last, with the first at depth `start`.
spec fn Design.are_washers(self, washers: [Washer], fastener: Fastener, start: Int) -> Bool {
  opaque

  ids = fastener.washers else []
  washers.size == ids.size and every at in 0..ids.size {
    @is_washer(washers[at], fastener, ids[at], start + @thickness(ids[..at]))
  }
}

spec fn Design.is_washer(self, washer: Washer, fastener: Fastener, id: Id, depth: Int) -> Bool {
  washer.hardware == id
    and @bag.get(id) is some(kind)
    and is_around_axis(washer.block, fastener, depth, depth + kind.length, kind.diameter)
    and is_around_axis(washer.path, fastener, 0, depth + kind.length, kind.diameter)
}

pub spec fn Design.thickness(self, washers: [Id]) -> Int {
  washers.sum(id => @bag.get(id)?.length else 0)
}

pub spec fn Design.widest(self, washers: [Id]) -> Int {
  washers.map(id => @bag.get(id)?.diameter else 0).max() else 0
}

// How much longer a nut's tool's space is, so that it gets over the tip of its bolt.
pub spec fn Design.room_for_tip(self, nut: Fastener) -> Int {
  opaque

  if nut.onto is some(id)
      and @fasteners.get(id) is some(bolt)
      and @bag.get(bolt.hardware) is some(shaft) {
    @thickness(nut.washers else []) + max(shaft.length - depth_of(nut.head, bolt), 0)
  } else {
    0
  }
}

// How far the point is past the fastener's `head` point, in the way that it's driven.
pub spec fn depth_of(point: Point, fastener: Fastener) -> Int {
  Point { x, y, z } = fastener.head
  match fastener.direction {
    :right => point.x - x
    :left => x - point.x
    :backward => point.y - y
    :forward => y - point.y
    :up => point.z - z
    :down => z - point.z
  }
}

// Whether the block is the square space around something round that lies on the fastener's axis,
// such as its shaft, its head, a washer or the sweep of its tool. `from` and `to` are depths,
// measured from where its head ends up in the way that it's driven. This doesn't use Direction's
// columns or `Fastener.block`, so that a slip in those can't change it.
pub spec fn is_around_axis(
  block: Block,
  fastener: Fastener,
  from: Int,
  to: Int,
  width: Int,
) -> Bool {
  Point { x, y, z } = fastener.head
  is_along_x = is_centered(block.y, y, width) and is_centered(block.z, z, width)
  is_along_y = is_centered(block.x, x, width) and is_centered(block.z, z, width)
  is_along_z = is_centered(block.x, x, width) and is_centered(block.y, y, width)
  match fastener.direction {
    :right => is_along_x and block.x.0 == x + from and block.x.1 == x + to
    :left => is_along_x and block.x.0 == x - to and block.x.1 == x - from
    :backward => is_along_y and block.y.0 == y + from and block.y.1 == y + to
    :forward => is_along_y and block.y.0 == y - to and block.y.1 == y - from
    :up => is_along_z and block.z.0 == z + from and block.z.1 == z + to
    :down => is_along_z and block.z.0 == z - to and block.z.1 == z - from
  }
}

spec fn is_centered(span: Span, middle: Int, width: Int) -> Bool {
  middle - span.0 == span.1 - middle and width <= span.1 - span.0 <= width + 1
}

// Whether these steps add each of the design's parts and fasteners once, in some order, and no
// more.
pub spec fn Design.is_built_by(self, steps: [Piece]) -> Bool {
  @has_valid_fasteners()
    and (every piece in steps { @describes(piece) })
    and (every id, _ in @parts {
      any piece in steps { piece.id == id }
    })
    and (every id, _ in @fasteners {
      any piece in steps { piece.id == id }
    })
    and has_no_repeats(steps)
}

// Whether the steps are also in the writer's order.
pub spec fn Design.is_built_as_written(self, steps: [Piece]) -> Bool {
  @is_built_by(steps)
    and steps.size == @steps.size
    and every at in 0..steps.size { steps[at].id == @steps[at] }
}

// Whether each step names a part or a fastener, and none repeats another.
pub spec fn Design.has_valid_steps(self) -> Bool {
  every at, id in @steps {
    (@parts.has(id) or @fasteners.has(id)) and not @steps[..at].has(id)
  }
}

// Whether these are all of the design's pieces, by id.
pub spec fn Design.has_pieces(self, all: Map<Id, Piece>) -> Bool {
  (every id, piece in all { piece.id == id and @describes(piece) })
    and (every id, _ in @parts { all.has(id) })
    and (every id, _ in @fasteners { all.has(id) })
}

// Whether `steps` has the piece of `all` that each of the writer's steps names.
pub spec fn Design.has_sequence(self, all: Map<Id, Piece>, steps: [Piece]) -> Bool {
  steps.size == @steps.size and every at in 0..steps.size {
    all.get(@steps[at]) == steps[at] and not @steps[..at].has(@steps[at])
  }
}
