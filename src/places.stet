// Where a leaflet's pieces end up, as a shopper measures it. This works from the blocks that were
// checked, and not from the design, so it needs nothing that an earlier build didn't save.
import ./design { Design }
import ./geometry { Block, Coordinate, Span, is_within }
import ./leaflet { Leaflet, is_leaflet_of, is_sound }
import ./names { Id }
import ./pieces { Piece, depends_on }

// Millimetres to the right, to the back and up. They're negative for the other ways.
pub data Offset { x: Int, y: Int, z: Int }

// Whether the box holds all of the blocks, and each of its six sides touches one.
spec fn is_box_around(box: Block, blocks: [Block]) -> Bool {
  blocks.all(
    block => is_within(block.x, box.x) and is_within(block.y, box.y) and is_within(block.z, box.z)
  )
    and blocks.any(block => block.x.0 == box.x.0)
    and blocks.any(block => block.x.1 == box.x.1)
    and blocks.any(block => block.y.0 == box.y.0)
    and blocks.any(block => block.y.1 == box.y.1)
    and blocks.any(block => block.z.0 == box.z.0)
    and blocks.any(block => block.z.1 == box.z.1)
}

fn box_around(blocks: [Block]) -> Block {
  require not blocks.is_empty()
  claim is_box_around(result, blocks)

  var box = blocks[0]
  for block in blocks {
    box = Block { x: cover(box.x, block.x), y: cover(box.y, block.y), z: cover(box.z, block.z) }
  }

  box
}

fn cover(a: Span, b: Span) -> Span { (min(a.0, b.0), max(a.1, b.1)) }

// From the left, front, bottom corner of the box around the piece to the opposite one.
pub fn size_of(piece: Piece) -> Offset { size_of_block(box_around(piece.blocks)) }

pub fn size_of_block(block: Block) -> Offset {
  Block { x, y, z } = block
  Offset { x: x.1 - x.0, y: y.1 - y.0, z: z.1 - z.0 }
}

// Where a part's left, front, bottom corner ends up, or the middle of a fastener's head. It's
// measured from the starting corner, which is that corner of the first step's part.
pub fn place_of(piece: Piece, first: Piece) -> Offset {
  end = if piece.fastening is none { corner_of(box_around(piece.blocks)) } else { head_of(piece) }
  from_start(end, first)
}

pub fn place_of_block(block: Block, first: Piece) -> Offset { from_start(corner_of(block), first) }

fn from_start(end: Offset, first: Piece) -> Offset {
  start = corner_of(box_around(first.blocks))
  Offset { x: end.x - start.x, y: end.y - start.y, z: end.z - start.z }
}

// This and the next are measured from the design's origin.
fn corner_of(block: Block) -> Offset { Offset { x: block.x.0, y: block.y.0, z: block.z.0 } }

fn head_of(fastener: Piece) -> Offset {
  (Block { x, y, z }, direction) = (fastener.blocks[0], fastener.direction)
  Offset { x: head_in(x, direction.x), y: head_in(y, direction.y), z: head_in(z, direction.z) }
}

// A shaft runs on from its head. Across it, its block has an even width, so the middle is exact.
fn head_in(span: Span, heading: Int) -> Coordinate {
  if heading > 0 { span.0 } else if heading < 0 { span.1 } else { (span.0 + span.1) / 2 }
}

// Every leaflet has a starting corner.
pub proof fn first_step_is_a_part(leaflet: Leaflet, design: Design) {
  require is_sound(leaflet) and is_leaflet_of(leaflet, design)
  claim leaflet.steps.first() is some(first)
    and first.fastening is none
    and design.parts.has(first.id)

  first = leaflet.steps.first() else return
  fastener = design.fasteners.get(first.id) else return
  if first.fastening is none { return }

  // A fastener depends on something, which would have to come before it.
  prove every id: Id { not depends_on(first, id) }
  if fastener.joins is some(joins) { prove depends_on(first, joins[0]) }
}

// The sizes and places are the writer's own. `start` is the box around the first step's part.
pub proof fn measures_match_design(design: Design, piece: Piece, first: Piece, start: Block) {
  require design.describes(piece) and design.describes(first)
  require design.parts.get(first.id) is some(part) and is_box_around(start, part.blocks)

  claim if design.parts.get(piece.id) is some(part) {
    (box, size) = (box_around(part.blocks), size_of(piece))
    is_at(place_of(piece, first), start, box.x.0, box.y.0, box.z.0)
      and size.x == box.x.1 - box.x.0
      and size.y == box.y.1 - box.y.0
      and size.z == box.z.1 - box.z.0
  } else {
    design.fasteners.get(piece.id) is some(fastener)
      and is_at(place_of(piece, first), start, fastener.head.x, fastener.head.y, fastener.head.z)
  }

  // A block's size and place lead back to the writer's block at the same position in the list.
  claim if design.parts.get(piece.id) is some(part) {
    piece.blocks.size == part.blocks.size and every at, block in part.blocks {
      size = size_of_block(piece.blocks[at])
      is_at(place_of_block(piece.blocks[at], first), start, block.x.0, block.y.0, block.z.0)
        and block.x.0 + size.x == block.x.1
        and block.y.0 + size.y == block.y.1
        and block.z.0 + size.z == block.z.1
    }
  }
}

// Whether a shopper who measures this place from the box's corner gets to this point of the design.
spec fn is_at(place: Offset, start: Block, x: Int, y: Int, z: Int) -> Bool {
  start.x.0 + place.x == x and start.y.0 + place.y == y and start.z.0 + place.z == z
}
