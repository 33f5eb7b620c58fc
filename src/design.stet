// A design as a writer describes it, and the limits on its fields. The module's parts say what else
// makes a design valid, what its pieces have to be, and how they're made.
part validity, piece_specs, piece_making, proofs/design

import error
import json { Json }
import ./geometry { Block, Direction, Span }
import ./names { Id, Name, Note }
import ./pieces { Clearance, Fastening, Piece, Washer, has_no_repeats }

pub data Design is Json {
  title: Name,
  parts: Parts,
  fasteners: Fasteners = Map(),
  tools: Tools = Map(),
  bag: Bag = Map(),
  steps: Steps = [],
}

pub type Parts = Map<Id, Part> where 1 <= it.size <= 500, "must have 1 to 500 parts"
pub type Fasteners = Map<Id, Fastener> where it.size <= 2_000, "must have at most 2,000 fasteners"
pub type Tools = Map<Id, Tool> where it.size <= 100, "must have at most 100 tools"
pub type Bag = Map<Id, Hardware> where it.size <= 200, "must have at most 200 kinds of hardware"
pub type Steps = List<Id> where it.size <= 2_500, "must have at most 2,500 steps"

// A part with a groove, a tenon or a bend takes several blocks, which move as one.
pub data Part { name: Name, blocks: Blocks, direction: Direction, note: Note = "" }
pub type Blocks = List<Block> where 1 <= it.size <= 16, "must have 1 to 16 blocks"

// `head` is where the middle of its head ends up, and `direction` is the way that it's driven. The
// tool comes in the same way, unless there's an `approach`. A nut has `onto` in place of `joins`,
// and its `head` is its outer face.
pub data Fastener {
  hardware: Id,
  tool: Id,
  joins: Joins? = none,
  head: Point,
  direction: Direction,
  approach: Direction? = none,
  note: Note = "",
  washers: Washers? = none,
  barrel_nut: Id? = none,
  onto: Id? = none,
  receives: Receives? = none,
}

// The parts that slide onto a fastener later, as they do onto a dowel.
pub type Receives = List<Id>
  where it.size <= 8 and Set.of(it).size == it.size, "must name at most 8 different parts"

// Kinds of hardware, in order from the `head` point onward, or from a nut's inner face. A washer's
// `length` is its thickness.
pub type Washers = List<Id> where it.size <= 4, "must name at most 4 washers"

pub type Joins = List<Id>
  where 1 <= it.size <= 8 and Set.of(it).size == it.size, "must name 1 to 8 different parts"

// `width` is the diameter of the circle that the tool sweeps as it turns. One that's `on_top` works
// on top of the head, and any other grips its sides, or a nut's. That's optional, and not false by
// default, so that a revision's JSON has it only if the writer sent it.
pub data Tool { name: Name, length: Length, width: Length, on_top: Bool? = none }
pub Tool is Json { null_is_none = false }

// One kind of fastener or washer in the bag. `count` is how many are packed, including the spares.
// If it has the two sizes of a head, that stands behind the fastener's `head` point.
pub data Hardware is Json {
  name: Name,
  length: Length,
  diameter: Length,
  count: Count,
  spares: Count = 0,
  head_height: Length? = none,
  head_diameter: Length? = none,
}

pub data Point { x: Position, y: Position, z: Position }

// These leave room in a Coordinate for a fastener, its head, its washers and its tool.
pub type Position = Int where -900_000 <= it <= 900_000
pub type Length = Int where 1 <= it <= 10_000

pub type Count = Int where 0 <= it <= 100_000
