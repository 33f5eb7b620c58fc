// Turns a design's parts and fasteners into pieces, with the room that each one needs. The claims
// here say that those are the pieces that piece_specs.stet describes.
part of design

// Returns every part and then every fastener, by id. Fails with 400 if the fasteners aren't valid.
pub fn Design.pieces(self) -> Map<Id, Piece> {
  claim succeeds == @has_valid_fasteners()
  claim if succeeds { @has_pieces(result) }

  @check_fasteners()
  var all = Map<Id, Piece>()
  for id, part in @parts {
    invariant every known, piece in all {
      piece.id == known and @describes(piece) and @parts.has(known)
    }

    invariant every known, _ in @parts { _rest.has(known) or all.has(known) }

    Part { name, blocks, direction, note } = part
    all[id] = Piece { id, name, note, blocks, direction, fastening: none }
  }

  for id, fastener in @fasteners {
    invariant every known, piece in all { piece.id == known and @describes(piece) }
    invariant every known, _ in @parts { all.has(known) }
    invariant every known, _ in @fasteners { _rest.has(known) or all.has(known) }

    all[id] = @fastener_piece(id, fastener)
  }

  all
}

// Returns the piece that each step adds. Fails with 400 if a step names nothing, or repeats
// another.
pub fn Design.sequence(self, all: Map<Id, Piece>) -> List<Piece> {
  claim succeeds == every at, id in @steps { all.has(id) and not @steps[..at].has(id) }
  claim if succeeds { @has_sequence(all, result) }

  var sequence = List<Piece>()
  for at, id in @steps {
    if @steps[..at].has(id) { fail invalid("steps[{at}]", "repeats an earlier step") }
    sequence.push(all.get(id) else fail invalid("steps[{at}]", "isn't a part or a fastener"))
  }

  sequence
}

fn Design.fastener_piece(self, id: Id, fastener: Fastener) -> Piece {
  proved require @fasteners.get(id) == fastener and @has_valid_fasteners()
  claim result.id == id and @describes(result)

  Fastener { direction, note, onto, .. } = fastener
  (hardware, tool) = (@bag[fastener.hardware], @tools[fastener.tool])
  fastening = Fastening {
    hardware: fastener.hardware,
    joins: fastener.joins else [],
    tool: tool.name,
    tool_space: @tool_space(id, fastener, hardware, tool),
    approach: fastener.approach else direction,
    head: fastener.head_block(hardware),
    washers: @washers_on(fastener, fastener.measure_bearing_face(hardware)),
    barrel_nut: fastener.barrel_nut,
    onto,
    receives: fastener.receives else [],
    clearance: @clearance(id, fastener, hardware, tool),
  }

  shaft = fastener.block(0, hardware.length, hardware.diameter)
  Piece { id, name: hardware.name, note, blocks: [shaft], direction, fastening }
}

// At the start the whole fastener stands outside its hole, with the tool behind it.
fn Design.tool_space(self, id: Id, fastener: Fastener, hardware: Hardware, tool: Tool) -> Block {
  proved require @is_valid_fastener(id, fastener)
  claim @is_tool_space(result, fastener, hardware, tool)
  claim never panics

  length = hardware.length
    + (hardware.head_height else 0)
    + tool.length
    + @measure_room_for_tip(id, fastener)
  width = max(tool.width, @full_width(fastener, hardware))
  fastener.block(-length, tool.near_end(fastener, hardware), width)
}

// The depth at which the tool's space ends. A tool either works on top of any head, or grips the
// sides all the way down.
fn Tool.near_end(self, fastener: Fastener, hardware: Hardware) -> Int {
  if @on_top == true {
    -(hardware.head_height else 0)
  } else {
    fastener.measure_bearing_face(hardware)
  }
}

// The depth of a head's underside, or of a nut's inner face.
fn Fastener.measure_bearing_face(self, hardware: Hardware) -> Int {
  if @onto is none { 0 } else { hardware.length }
}

// An `on_top` tool's space stops short by the height of the head, and the fastener still has to get
// through that gap. It starts with only its shaft there, unless it's a nut or is very short.
fn Design.clearance(
  self,
  id: Id,
  fastener: Fastener,
  hardware: Hardware,
  tool: Tool,
) -> Clearance? {
  proved require @is_valid_fastener(id, fastener)
  claim @is_clearance(result, fastener, hardware, tool)
  claim never panics

  if tool.on_top != true { return none }
  height = try hardware.head_height
  path = fastener.block(-height, 0, @full_width(fastener, hardware))
  thickness = (fastener.washers else []).sum(washer => @bag[washer].length)
  starts_with_shaft_alone = fastener.onto is none and hardware.length - thickness >= height
  Clearance {
    path,
    tip: if starts_with_shaft_alone { fastener.block(-height, 0, hardware.diameter) } else { path },
  }
}

// The widest of the fastener, its head and its washers.
fn Design.full_width(self, fastener: Fastener, hardware: Hardware) -> Length {
  washers = fastener.washers else []
  widest_washer = washers.map(washer => @bag[washer].diameter).max() else 0
  max(hardware.diameter, max(hardware.head_diameter else 0, widest_washer))
}

// A nut starts further back than other fasteners, with its washers clear of its bolt's tip. Returns
// how much further.
fn Design.measure_room_for_tip(self, id: Id, nut: Fastener) -> Int {
  proved require @is_valid_fastener(id, nut)
  claim result == @room_for_tip(nut) and result >= 0

  // So the tool's space still fits in a block. It goes back by three more Lengths, of up to 10,000
  // each: the nut's, its cap's and the tool's.
  claim nut.has_room_at(-result - 3 * 10_000)
  claim never panics

  bolt = @fasteners[nut.onto else return 0]
  depth = bolt.direction.x * (nut.head.x - bolt.head.x)
    + bolt.direction.y * (nut.head.y - bolt.head.y)
    + bolt.direction.z * (nut.head.z - bolt.head.z)
  tip_past_nut = max(@bag[bolt.hardware].length - depth, 0)
  thickness = (nut.washers else []).sum(washer => @bag[washer].length)
  prove thickness == @thickness(nut.washers else [])
  tip_past_nut + thickness
}

fn Fastener.head_block(self, hardware: Hardware) -> Block? {
  claim is_head(result, self, hardware)

  (height, diameter) = (try hardware.head_height, try hardware.head_diameter)
  @block(-height, 0, diameter)
}

fn Design.washers_on(self, fastener: Fastener, start: Int) -> List<Washer> {
  proved require 0 <= start <= 10_000 and every id in fastener.washers else [] { @bag.has(id) }
  claim @are_washers(result, fastener, start)
  claim never panics

  ids = fastener.washers else []
  var washers = List<Washer>(), depth = start
  for at, id in ids {
    invariant depth == start + @thickness(ids[..at]) and 0 <= depth <= (at + 1) * 10_000
    invariant washers.size == at and every done in 0..at {
      @is_washer(washers[done], fastener, ids[done], start + @thickness(ids[..done]))
    }

    Hardware { length, diameter, .. } = @bag[id]
    washers.push(Washer {
      hardware: id,
      block: fastener.block(depth, depth + length, diameter),
      path: fastener.block(0, depth + length, diameter),
    })

    depth += length
  }

  washers
}

// Returns the block around something round on the fastener's axis, between two depths from its
// `head` point. An odd diameter is rounded up, so the block never leaves any of it out.
fn Fastener.block(self, from: Int, to: Int, diameter: Length) -> Block {
  proved require from < to and @has_room_at(from) and @has_room_at(to)
  claim is_around_axis(result, self, from, to, diameter)
  claim never panics

  radius = diameter.ceil_div(2)
  Block {
    x: span_of(@head.x, @direction.x, from, to, radius),
    y: span_of(@head.y, @direction.y, from, to, radius),
    z: span_of(@head.z, @direction.z, from, to, radius),
  }
}

// Whether the point at this depth on the fastener's axis has coordinates that a block can hold.
spec fn Fastener.has_room_at(self, depth: Int) -> Bool {
  -1_000_000 <= depth - depth_of(Point { x: 0, y: 0, z: 0 }, self) <= 1_000_000
}

fn span_of(start: Position, heading: Int, from: Int, to: Int, radius: Int) -> Span {
  if heading > 0 { return (start + from, start + to) }
  if heading < 0 { return (start - to, start - from) }
  (start - radius, start + radius)
}
