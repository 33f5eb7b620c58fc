// A design as a writer describes it, and the pieces that it stands for.
part validity, proofs/design

import error
import json { Json }
import ./geometry { Block, Direction, Span }
import ./names { Id, Name, Note }
import ./pieces { Clearance, Fastening, Piece, Washer, has_no_repeats }

pub data Design is Json {
  title: Name,
  parts: Parts,
  fasteners: Fasteners = Map(),
  tools: Tools = Map(),
  bag: Bag = Map(),
  steps: Steps = [],
}

pub type Parts = Map<Id, Part> where 1 <= it.size <= 500, "must have 1 to 500 parts"
pub type Fasteners = Map<Id, Fastener> where it.size <= 2_000, "must have at most 2,000 fasteners"
pub type Tools = Map<Id, Tool> where it.size <= 100, "must have at most 100 tools"
pub type Bag = Map<Id, Hardware> where it.size <= 200, "must have at most 200 kinds of hardware"
pub type Steps = List<Id> where it.size <= 2_500, "must have at most 2,500 steps"

// A part with a groove, a tenon or a bend takes several blocks, which move as one.
pub data Part { name: Name, blocks: Blocks, direction: Direction, note: Note = "" }
pub type Blocks = List<Block> where 1 <= it.size <= 16, "must have 1 to 16 blocks"

// `head` is where the middle of its head ends up, and `direction` is the way that it's driven. The
// tool comes in the same way, unless there's an `approach`. A nut has `onto` in place of `joins`,
// and its `head` is its outer face.
pub data Fastener {
  hardware: Id,
  tool: Id,
  joins: Joins? = none,
  head: Point,
  direction: Direction,
  approach: Direction? = none,
  note: Note = "",
  washers: Washers? = none,
  barrel_nut: Id? = none,
  onto: Id? = none,
  receives: Receives? = none,
}

// The parts that slide onto a fastener later, as they do onto a dowel.
pub type Receives = List<Id>
  where it.size <= 8 and Set.of(it).size == it.size, "must name at most 8 different parts"

// Kinds of hardware, in order from the `head` point onward, or from a nut's inner face. A washer's
// `length` is its thickness.
pub type Washers = List<Id> where it.size <= 4, "must name at most 4 washers"

pub type Joins = List<Id>
  where 1 <= it.size <= 8 and Set.of(it).size == it.size, "must name 1 to 8 different parts"

// `width` is the diameter of the circle that the tool sweeps as it turns. One that's `on_top` works
// on top of the head, and any other grips its sides, or a nut's. That's optional, and not false by
// default, so that a revision's JSON has it only if the writer sent it.
pub data Tool { name: Name, length: Length, width: Length, on_top: Bool? = none }
pub Tool is Json { null_is_none = false }

// One kind of fastener or washer in the bag. `count` is how many are packed, including the spares.
// If it has the two sizes of a head, that stands behind the fastener's `head` point.
pub data Hardware is Json {
  name: Name,
  length: Length,
  diameter: Length,
  count: Count,
  spares: Count = 0,
  head_height: Length? = none,
  head_diameter: Length? = none,
}

pub data Point { x: Position, y: Position, z: Position }

// These leave room in a Coordinate for a fastener, its head, its washers and its tool.
pub type Position = Int where -900_000 <= it <= 900_000
pub type Length = Int where 1 <= it <= 10_000

pub type Count = Int where 0 <= it <= 100_000

// Whether the piece is one of this design's parts or fasteners, just as the writer described it.
pub spec fn Design.describes(self, piece: Piece) -> Bool {
  opaque

  if piece.fastening is some(fastening) {
    @fasteners.get(piece.id) is some(fastener)
      and not @parts.has(piece.id)
      and (fastener.joins else []).all(part => @parts.has(part))
      and @bag.get(fastener.hardware) is some(hardware)
      and @tools.get(fastener.tool) is some(tool)
      and piece.name == hardware.name
      and piece.note == fastener.note
      and piece.direction == fastener.direction
      and piece.blocks.size == 1
      and is_shaft(piece.blocks[0], fastener, 0, hardware.length, hardware.diameter)
      and fastening.hardware == fastener.hardware
      and fastening.joins == (fastener.joins else [])
      and fastening.onto == fastener.onto
      and fastening.receives == (fastener.receives else [])
      and fastening.barrel_nut == fastener.barrel_nut
      and fastening.tool == tool.name
      and fastening.approach == (fastener.approach else fastener.direction)
      and is_head(fastening.head, fastener, hardware)
      and @are_washers(fastening.washers, fastener, washers_start(fastener, hardware))
      and @is_tool_space(fastening.tool_space, fastener, hardware, tool)
      and @is_clearance(fastening.clearance, fastener, hardware, tool)
  } else {
    @parts.get(piece.id) is some(part)
      and piece.name == part.name
      and piece.note == part.note
      and piece.blocks == part.blocks
      and piece.direction == part.direction
  }
}

pub spec fn Design.is_tool_space(
  self,
  space: Block,
  fastener: Fastener,
  hardware: Hardware,
  tool: Tool,
) -> Bool {
  opaque

  length = hardware.length + (hardware.head_height else 0) + tool.length + @room_for_tip(fastener)
  widest_fitting = max(hardware.head_diameter else 0, @widest(fastener.washers else []))
  near_end = if tool.on_top == true {
    -(hardware.head_height else 0)
  } else {
    washers_start(fastener, hardware)
  }

  is_shaft(
    space,
    fastener,
    -length,
    near_end,
    max(max(tool.width, hardware.diameter), widest_fitting),
  )
}

pub spec fn Design.is_clearance(
  self,
  clearance: Clearance?,
  fastener: Fastener,
  hardware: Hardware,
  tool: Tool,
) -> Bool {
  opaque

  if tool.on_top == true and hardware.head_height is some(height) {
    washers = fastener.washers else []
    width = max(hardware.diameter, max(hardware.head_diameter else 0, @widest(washers)))
    is_bare = fastener.onto is none and @thickness(washers) + height <= hardware.length
    clearance is some(room)
      and is_shaft(room.path, fastener, -height, 0, width)
      and is_shaft(room.tip, fastener, -height, 0, if is_bare { hardware.diameter } else { width })
  } else {
    clearance is none
  }
}

spec fn is_head(head: Block?, fastener: Fastener, hardware: Hardware) -> Bool {
  if hardware.head_height is some(height) and hardware.head_diameter is some(diameter) {
    head is some(block) and is_shaft(block, fastener, -height, 0, diameter)
  } else {
    head is none
  }
}

pub spec fn washers_start(fastener: Fastener, hardware: Hardware) -> Int {
  if fastener.onto is none { 0 } else { hardware.length }
}

// Whether these are the fastener's washers, each against the last, with the first at depth `start`.
spec fn Design.are_washers(self, washers: [Washer], fastener: Fastener, start: Int) -> Bool {
  opaque

  ids = fastener.washers else []
  washers.size == ids.size and every at in 0..ids.size {
    @is_washer(washers[at], fastener, ids[at], start + @thickness(ids[..at]))
  }
}

spec fn Design.is_washer(self, washer: Washer, fastener: Fastener, id: Id, depth: Int) -> Bool {
  washer.hardware == id
    and @bag.get(id) is some(kind)
    and is_shaft(washer.block, fastener, depth, depth + kind.length, kind.diameter)
    and is_shaft(washer.path, fastener, 0, depth + kind.length, kind.diameter)
}

pub spec fn Design.thickness(self, washers: [Id]) -> Int {
  washers.sum(id => @bag.get(id)?.length else 0)
}

pub spec fn Design.widest(self, washers: [Id]) -> Int {
  washers.map(id => @bag.get(id)?.diameter else 0).max() else 0
}

// How much longer a nut's tool's space is, so that it gets over the tip of its bolt.
pub spec fn Design.room_for_tip(self, nut: Fastener) -> Int {
  opaque

  if nut.onto is some(id)
      and @fasteners.get(id) is some(bolt)
      and @bag.get(bolt.hardware) is some(shaft) {
    @thickness(nut.washers else []) + max(shaft.length - depth_of(nut.head, bolt), 0)
  } else {
    0
  }
}

// How far the point is past the fastener's `head` point, in the way that it's driven.
pub spec fn depth_of(point: Point, fastener: Fastener) -> Int {
  Point { x, y, z } = fastener.head
  match fastener.direction {
    :right => point.x - x
    :left => x - point.x
    :backward => point.y - y
    :forward => y - point.y
    :up => point.z - z
    :down => z - point.z
  }
}

// Whether the block is the square space around something round that lies on the fastener's axis.
// `from` and `to` are depths, measured from where its head ends up in the way that it's driven.
// This doesn't use Direction's columns or `Fastener.block`, so that a slip in those can't change
// it.
pub spec fn is_shaft(block: Block, fastener: Fastener, from: Int, to: Int, width: Int) -> Bool {
  Point { x, y, z } = fastener.head
  is_along_x = is_centered(block.y, y, width) and is_centered(block.z, z, width)
  is_along_y = is_centered(block.x, x, width) and is_centered(block.z, z, width)
  is_along_z = is_centered(block.x, x, width) and is_centered(block.y, y, width)
  match fastener.direction {
    :right => is_along_x and block.x.0 == x + from and block.x.1 == x + to
    :left => is_along_x and block.x.0 == x - to and block.x.1 == x - from
    :backward => is_along_y and block.y.0 == y + from and block.y.1 == y + to
    :forward => is_along_y and block.y.0 == y - to and block.y.1 == y - from
    :up => is_along_z and block.z.0 == z + from and block.z.1 == z + to
    :down => is_along_z and block.z.0 == z - to and block.z.1 == z - from
  }
}

spec fn is_centered(span: Span, middle: Int, width: Int) -> Bool {
  middle - span.0 == span.1 - middle and width <= span.1 - span.0 <= width + 1
}

// Whether these steps add each of the design's parts and fasteners once, in some order, and no
// more.
pub spec fn Design.is_built_by(self, steps: [Piece]) -> Bool {
  @has_valid_fasteners()
    and (every piece in steps { @describes(piece) })
    and (every id, _ in @parts {
      any piece in steps { piece.id == id }
    })
    and (every id, _ in @fasteners {
      any piece in steps { piece.id == id }
    })
    and has_no_repeats(steps)
}

// Whether the steps are also in the writer's order.
pub spec fn Design.is_built_as_written(self, steps: [Piece]) -> Bool {
  @is_built_by(steps)
    and steps.size == @steps.size
    and every at in 0..steps.size { steps[at].id == @steps[at] }
}

// Whether each step names a part or a fastener, and none repeats another.
pub spec fn Design.has_valid_steps(self) -> Bool {
  every at, id in @steps {
    (@parts.has(id) or @fasteners.has(id)) and not @steps[..at].has(id)
  }
}

// Whether these are all of the design's pieces, by id.
pub spec fn Design.has_pieces(self, all: Map<Id, Piece>) -> Bool {
  (every id, piece in all { piece.id == id and @describes(piece) })
    and (every id, _ in @parts { all.has(id) })
    and (every id, _ in @fasteners { all.has(id) })
}

// Returns every part and then every fastener, by id. Fails with 400 if the fasteners aren't valid.
pub fn Design.pieces(self) -> Map<Id, Piece> {
  claim succeeds == @has_valid_fasteners()
  claim if succeeds { @has_pieces(result) }

  @check_fasteners()
  var all = Map<Id, Piece>()
  for id, part in @parts {
    invariant every known, piece in all {
      piece.id == known and @describes(piece) and @parts.has(known)
    }

    invariant every known, _ in @parts { _rest.has(known) or all.has(known) }

    Part { name, blocks, direction, note } = part
    all[id] = Piece { id, name, note, blocks, direction, fastening: none }
  }

  for id, fastener in @fasteners {
    invariant every known, piece in all { piece.id == known and @describes(piece) }
    invariant every known, _ in @parts { all.has(known) }
    invariant every known, _ in @fasteners { _rest.has(known) or all.has(known) }

    all[id] = @fastener_piece(id, fastener)
  }

  all
}

// Whether `steps` has the piece of `all` that each of the writer's steps names.
pub spec fn Design.has_sequence(self, all: Map<Id, Piece>, steps: [Piece]) -> Bool {
  steps.size == @steps.size and every at in 0..steps.size {
    all.get(@steps[at]) == steps[at] and not @steps[..at].has(@steps[at])
  }
}

// Returns the piece that each step adds. Fails with 400 if a step names nothing, or repeats
// another.
pub fn Design.sequence(self, all: Map<Id, Piece>) -> List<Piece> {
  claim succeeds == every at, id in @steps { all.has(id) and not @steps[..at].has(id) }
  claim if succeeds { @has_sequence(all, result) }

  var sequence = List<Piece>()
  for at, id in @steps {
    if @steps[..at].has(id) { fail invalid("steps[{at}]", "repeats an earlier step") }
    sequence.push(all.get(id) else fail invalid("steps[{at}]", "isn't a part or a fastener"))
  }

  sequence
}

fn Design.fastener_piece(self, id: Id, fastener: Fastener) -> Piece {
  proved require @fasteners.get(id) == fastener and @has_valid_fasteners()
  claim result.id == id and @describes(result)

  Fastener { direction, note, onto, .. } = fastener
  (hardware, tool) = (@bag[fastener.hardware], @tools[fastener.tool])
  fastening = Fastening {
    hardware: fastener.hardware,
    joins: fastener.joins else [],
    tool: tool.name,
    tool_space: @tool_space(id, fastener, hardware, tool),
    approach: fastener.approach else direction,
    head: fastener.head_block(hardware),
    washers: @washers_on(fastener, if onto is none { 0 } else { hardware.length }),
    barrel_nut: fastener.barrel_nut,
    onto,
    receives: fastener.receives else [],
    clearance: @clearance(id, fastener, hardware, tool),
  }

  shaft = fastener.block(0, hardware.length, hardware.diameter)
  Piece { id, name: hardware.name, note, blocks: [shaft], direction, fastening }
}

// At the start the whole fastener stands outside its hole, with the tool behind it. A tool that
// grips a nut's sides ends at its inner face.
fn Design.tool_space(self, id: Id, fastener: Fastener, hardware: Hardware, tool: Tool) -> Block {
  proved require @is_valid_fastener(id, fastener)
  claim @is_tool_space(result, fastener, hardware, tool)
  claim never panics

  length = hardware.length + (hardware.head_height else 0) + tool.length + @run_up(id, fastener)
  width = max(tool.width, @full_width(fastener, hardware))
  grips_nut = fastener.onto is not none and tool.on_top != true
  near_end = if grips_nut { hardware.length } else { -(tool.lift(hardware) else 0) }
  fastener.block(-length, near_end, width)
}

// How far short of the `head` point the tool's space stops, if it does.
fn Tool.lift(self, hardware: Hardware) -> Length? {
  if @on_top == true { hardware.head_height } else { none }
}

// Where the tool's space stops short, the fastener still has to get through the rest. It starts
// with only its shaft there, unless it's a nut or is very short.
fn Design.clearance(
  self,
  id: Id,
  fastener: Fastener,
  hardware: Hardware,
  tool: Tool,
) -> Clearance? {
  proved require @is_valid_fastener(id, fastener)
  claim @is_clearance(result, fastener, hardware, tool)
  claim never panics

  height = try tool.lift(hardware)
  path = fastener.block(-height, 0, @full_width(fastener, hardware))
  thickness = (fastener.washers else []).sum(washer => @bag[washer].length)
  is_bare = fastener.onto is none and hardware.length - thickness >= height
  Clearance {
    path,
    tip: if is_bare { fastener.block(-height, 0, hardware.diameter) } else { path },
  }
}

// The widest of the fastener, its head and its washers.
fn Design.full_width(self, fastener: Fastener, hardware: Hardware) -> Length {
  washers = fastener.washers else []
  widest_washer = washers.map(washer => @bag[washer].diameter).max() else 0
  max(hardware.diameter, max(hardware.head_diameter else 0, widest_washer))
}

// A nut starts further back than other fasteners, with its washers clear of its bolt's tip.
fn Design.run_up(self, id: Id, nut: Fastener) -> Int {
  proved require @is_valid_fastener(id, nut)
  claim result == @room_for_tip(nut) and result >= 0
  claim nut.has_room_at(-result - 30_000)
  claim never panics

  bolt = @fasteners[nut.onto else return 0]
  depth = bolt.direction.x * (nut.head.x - bolt.head.x)
    + bolt.direction.y * (nut.head.y - bolt.head.y)
    + bolt.direction.z * (nut.head.z - bolt.head.z)
  sticks_out = max(@bag[bolt.hardware].length - depth, 0)
  thickness = (nut.washers else []).sum(washer => @bag[washer].length)
  prove thickness == @thickness(nut.washers else [])
  sticks_out + thickness
}

fn Fastener.head_block(self, hardware: Hardware) -> Block? {
  claim is_head(result, self, hardware)

  (height, diameter) = (try hardware.head_height, try hardware.head_diameter)
  @block(-height, 0, diameter)
}

fn Design.washers_on(self, fastener: Fastener, start: Int) -> List<Washer> {
  proved require 0 <= start <= 10_000 and every id in fastener.washers else [] { @bag.has(id) }
  claim @are_washers(result, fastener, start)
  claim never panics

  ids = fastener.washers else []
  var washers = List<Washer>(), depth = start
  for at, id in ids {
    invariant depth == start + @thickness(ids[..at]) and 0 <= depth <= (at + 1) * 10_000
    invariant washers.size == at and every done in 0..at {
      @is_washer(washers[done], fastener, ids[done], start + @thickness(ids[..done]))
    }

    Hardware { length, diameter, .. } = @bag[id]
    washers.push(Washer {
      hardware: id,
      block: fastener.block(depth, depth + length, diameter),
      path: fastener.block(0, depth + length, diameter),
    })

    depth += length
  }

  washers
}

// Returns the block around something round on the fastener's axis, between two depths from its
// `head` point. An odd diameter is rounded up, so the block never leaves any of it out.
fn Fastener.block(self, from: Int, to: Int, diameter: Length) -> Block {
  proved require from < to and @has_room_at(from) and @has_room_at(to)
  claim is_shaft(result, self, from, to, diameter)
  claim never panics

  radius = diameter.ceil_div(2)
  Block {
    x: span_of(@head.x, @direction.x, from, to, radius),
    y: span_of(@head.y, @direction.y, from, to, radius),
    z: span_of(@head.z, @direction.z, from, to, radius),
  }
}

// Whether the point at this depth on the fastener's axis has coordinates that a block can hold.
spec fn Fastener.has_room_at(self, depth: Int) -> Bool {
  -1_000_000 <= depth - depth_of(Point { x: 0, y: 0, z: 0 }, self) <= 1_000_000
}

fn span_of(start: Position, heading: Int, from: Int, to: Int, radius: Int) -> Span {
  if heading > 0 { return (start + from, start + to) }
  if heading < 0 { return (start - to, start - from) }
  (start - radius, start + radius)
}
