// Where a leaflet's pieces end up, as a shopper measures it. This works from the blocks that were
// checked, and not from the design, so it needs nothing that an earlier build didn't save.
import ./geometry { Block, Coordinate, Span }
import ./pieces { Piece }

// Millimetres to the right, to the back and up. They're negative for the other ways.
pub data Offset { x: Int, y: Int, z: Int }

// The smallest box that holds all of the blocks.
pub fn box_around(blocks: [Block]) -> Block {
  var box = blocks[0]
  for block in blocks {
    box = Block { x: cover(box.x, block.x), y: cover(box.y, block.y), z: cover(box.z, block.z) }
  }

  box
}

fn cover(a: Span, b: Span) -> Span { (min(a.0, b.0), max(a.1, b.1)) }

// From the left, front, bottom corner of the box around the piece to the opposite one.
pub fn size_of(piece: Piece) -> Offset {
  Block { x, y, z } = box_around(piece.blocks)
  Offset { x: x.1 - x.0, y: y.1 - y.0, z: z.1 - z.0 }
}

// Where a part's left, front, bottom corner ends up, or the middle of a fastener's head. It's
// measured from the starting corner, which is that corner of the first step's part.
pub fn place_of(piece: Piece, first: Piece) -> Offset {
  start = corner_of(first)
  end = if piece.fastening is none { corner_of(piece) } else { head_of(piece) }
  Offset { x: end.x - start.x, y: end.y - start.y, z: end.z - start.z }
}

// This and the next are measured from the design's origin.
fn corner_of(part: Piece) -> Offset {
  Block { x, y, z } = box_around(part.blocks)
  Offset { x: x.0, y: y.0, z: z.0 }
}

fn head_of(fastener: Piece) -> Offset {
  (Block { x, y, z }, direction) = (fastener.blocks[0], fastener.direction)
  Offset { x: head_in(x, direction.x), y: head_in(y, direction.y), z: head_in(z, direction.z) }
}

// A shaft runs on from its head. Across it, its block has an even width, so the middle is exact.
fn head_in(span: Span, heading: Int) -> Coordinate {
  if heading > 0 { span.0 } else if heading < 0 { span.1 } else { (span.0 + span.1) / 2 }
}
