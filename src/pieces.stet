// A piece is a part or a fastener, with all that's needed to put it in. Each step adds one.
import json { Json }
import server/store
import ./geometry {
  Block, Diameter, Direction, axes_cross, is_on_shaft, moves_through, shaft_meets, shares_space,
}
import ./names { Id, Name, Note }

pub data Piece is Json {
  id: Id,
  name: Name,
  note: Note,
  blocks: List<Block>,  // where a part ends up, or a fastener's shaft
  direction: Direction,
  fastening: Fastening?,  // none for a part
}

pub data Fastening {
  hardware: Id,
  joins: List<Id>,
  tool: Name,
  // The room that the tool and the fastener need outside the hole, from start to finish. It stops
  // at the top of the head if there's a `clearance`, and takes in a nut that the tool grips.
  tool_space: Block,
  // The way that they travel to get there.
  approach: Direction,
  // Where its head ends up, if that stands out.
  head: Block? = none,
  washers: List<Washer> = [],
  barrel_nut: Id? = none,
  // The bolt, if this is a nut.
  onto: Id? = none,
  // The parts that slide onto it later.
  receives: List<Id> = [],
  clearance: Clearance? = none,
}

// So a leaflet that was released before a field was added keeps its JSON. The `clearance` is only
// for the checks, but it's stored, since the rules about saved leaflets cover it.
pub Fastening is Json {
  omits_defaults = true
  skip clearance
}

pub Fastening is store.Row

// The room that a fastener needs for itself, between an `on_top` tool's space and its `head` point.
pub data Clearance {
  // What its shaft, washers and head go through as it's driven.
  path: Block,
  // What it fills of that at the start, having come in by its `approach`.
  tip: Block,
}

pub data Washer is Json {
  hardware: Id,
  block: Block,  // where it ends up
  // The room that it needs from its fastener's `head` point, up to and including that block.
  path: Block,
}

pub spec fn has_no_repeats(pieces: [Piece]) -> Bool {
  every later in 0..pieces.size {
    every earlier in 0..later { pieces[earlier].id != pieces[later].id }
  }
}

// Whether the piece is fastened to this other one, which has to be in place first.
pub spec fn depends_on(piece: Piece, id: Id) -> Bool {
  piece.fastening is some(own) and (own.joins.has(id) or own.barrel_nut == id or own.onto == id)
}

pub fn Piece.needs(self, id: Id) -> Bool {
  claim result == depends_on(self, id)

  @fastening is some(own) and (own.joins.has(id) or own.barrel_nut == id or own.onto == id)
}

pub fn Piece.all_needed(self) -> List<Id> {
  claim every id: Id { result.has(id) == depends_on(self, id) }

  fastening = @fastening else return []
  var ids = copy fastening.joins
  if fastening.barrel_nut is some(id) { ids.push(id) }
  if fastening.onto is some(id) { ids.push(id) }
  ids
}

// Whether putting this piece in would move anything through one that's already in place. A shaft
// may go into the parts that it joins, and into its barrel nut's shaft. A bolt's shaft is no
// obstacle in its nut's step, nor a dowel's to a part that slides onto it the way that it was
// driven. Nothing may go through a head or a washer.
pub spec fn collides(piece: Piece, placed: Piece) -> Bool {
  may_enter =
    piece.fastening is some(own) and (own.joins.has(placed.id) or own.barrel_nut == placed.id)
  is_no_obstacle = if piece.fastening is some(own) {
    own.onto == placed.id
  } else {
    placed.fastening is some(dowel)
      and dowel.receives.has(piece.id)
      and piece.direction == placed.direction
  }

  (not is_no_obstacle and any obstacle in placed.blocks { hits(piece, obstacle, may_enter) })
    or (placed.fastening is some(other)
      and ((other.head is some(head) and hits(piece, head, false))
        or any washer in other.washers { hits(piece, washer.block, false) }))
}

// Whether anything that moves in this piece's step meets the obstacle, apart from its shaft if that
// may enter it.
spec fn hits(piece: Piece, obstacle: Block, may_enter: Bool) -> Bool {
  if piece.fastening is some(fastening) {
    moves_through(fastening.tool_space, fastening.approach, obstacle)
      or (fastening.clearance is some(room)
        and (shares_space(room.path, obstacle)
          or moves_through(room.tip, fastening.approach, obstacle)))
      or (any washer in fastening.washers { shares_space(washer.path, obstacle) })
      or (not may_enter and any block in piece.blocks { shares_space(block, obstacle) })
  } else {
    any block in piece.blocks { moves_through(block, piece.direction, obstacle) }
  }
}

// What it is that can't get past.
pub type Obstruction = part | tool | fastener | washer | clearance

pub fn Piece.obstruction(self, placed: Piece) -> Obstruction? {
  claim (result is not none) == collides(self, placed)

  fastening = @fastening else {
    return if @is_stopped(:part, placed) { :part } else { none }
  }

  if @is_stopped(:tool, placed) { return :tool }
  if @is_stopped(:fastener, placed) { return :fastener }
  if not fastening.washers.is_empty() and @is_stopped(:washer, placed) { return :washer }
  if fastening.clearance is not none and @is_stopped(:clearance, placed) { return :clearance }
  none
}

// The blocks are compared before the ids, since that's quicker and most pieces are far apart.
inline fn Piece.is_stopped(self, moving: Obstruction, placed: Piece) -> Bool {
  if placed.blocks.any(obstacle => @meets(moving, obstacle)) and not @may_pass(moving, placed) {
    return true
  }

  other = placed.fastening else return false
  (other.head is some(head) and @meets(moving, head))
    or other.washers.any(washer => @meets(moving, washer.block))
}

inline fn Piece.meets(self, moving: Obstruction, obstacle: Block) -> Bool {
  match moving {
    :part => @blocks.any(block => block.is_blocked_by(@direction, obstacle))
    :tool => @fastening is some(own) and own.tool_space.is_blocked_by(own.approach, obstacle)
    :fastener => @blocks.any(block => block.overlaps(obstacle))
    :washer => @fastening is some(own) and own.washers.any(washer => washer.path.overlaps(obstacle))
    :clearance => @fastening is some(own)
      and own.clearance is some(room)
      and (room.path.overlaps(obstacle) or room.tip.is_blocked_by(own.approach, obstacle))
  }
}

// Whether it may go through the `blocks` of the piece that's in place.
fn Piece.may_pass(self, moving: Obstruction, placed: Piece) -> Bool {
  match moving {
    :part => @direction == placed.direction and placed.receives(@id)
    :tool | :washer | :clearance => @fastening?.onto == placed.id
    :fastener => @needs(placed.id)
  }
}

fn Piece.receives(self, part: Id) -> Bool { @fastening is some(own) and own.receives.has(part) }

// Whether some of the fastener itself is in the part, and not just a corner of the block around it.
pub spec fn goes_into(fastener: Piece, diameter: Int, part: Piece) -> Bool {
  opaque

  any obstacle in part.blocks {
    any block in fastener.blocks { shaft_meets(block, fastener.direction, diameter, obstacle) }
  }
}

fn Piece.enters(self, diameter: Diameter, part: Piece) -> Bool {
  claim result == goes_into(self, diameter, part)

  part.blocks.any(obstacle => {
    @blocks.any(block => block.shaft_overlaps(@direction, diameter, obstacle))
  })
}

// Whether the fastener reaches the other piece in the way that it's meant to, if it's meant to.
pub spec fn reaches(fastener: Piece, diameter: Int, other: Piece) -> Bool {
  opaque

  if fastener.fastening is some(own) {
    (if own.joins.has(other.id) or own.receives.has(other.id) {
      goes_into(fastener, diameter, other)
    })
      and (if own.barrel_nut == other.id { shafts_cross(fastener, other) })
      and if own.onto == other.id { is_on_bolt(fastener, own.washers, other) }
  }
}

pub spec fn shafts_cross(bolt: Piece, barrel_nut: Piece) -> Bool {
  any shaft in bolt.blocks {
    any other in barrel_nut.blocks {
      axes_cross(shaft, bolt.direction, other, barrel_nut.direction)
    }
  }
}

pub spec fn is_on_bolt(nut: Piece, washers: [Washer], bolt: Piece) -> Bool {
  any shaft in bolt.blocks {
    (every block in nut.blocks { is_on_shaft(block, shaft, bolt.direction) })
      and every washer in washers { is_on_shaft(washer.block, shaft, bolt.direction) }
  }
}

// What it is that a fastener doesn't reach.
pub type Miss = part | barrel_nut | bolt

pub fn Piece.miss(self, diameter: Diameter, other: Piece) -> Miss? {
  claim (result is none) == reaches(self, diameter, other)

  fastening = try @fastening
  is_meant_to_enter = fastening.joins.has(other.id) or fastening.receives.has(other.id)
  if is_meant_to_enter and not @enters(diameter, other) { return :part }
  if fastening.barrel_nut == other.id and not @crosses(other) { return :barrel_nut }
  if fastening.onto == other.id and not @sits_on(fastening.washers, other) { return :bolt }
  none
}

fn Piece.crosses(self, barrel_nut: Piece) -> Bool {
  claim result == shafts_cross(self, barrel_nut)

  @blocks.any(shaft => {
    barrel_nut.blocks.any(other => shaft.crosses_axis(@direction, other, barrel_nut.direction))
  })
}

fn Piece.sits_on(self, washers: [Washer], bolt: Piece) -> Bool {
  claim result == is_on_bolt(self, washers, bolt)

  bolt.blocks.any(shaft => {
    @blocks.all(block => block.lies_on(shaft, bolt.direction))
      and washers.all(washer => washer.block.lies_on(shaft, bolt.direction))
  })
}

// How many of one kind of hardware its step takes from the bag.
pub fn Piece.items_used(self, hardware: Id) -> Int {
  claim 0 <= result <= 1 + (@fastening?.washers.size else 0)

  fastening = @fastening else return 0
  washers = fastening.washers.count(washer => washer.hardware == hardware)
  if fastening.hardware == hardware { washers + 1 } else { washers }
}
