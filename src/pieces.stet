// A piece is a part or a fastener, with all that's needed to put it in. Each step adds one.
import json { Json }
import ./geometry { Block, Diameter, Direction, moves_through, shaft_meets, shares_space }
import ./names { Id, Name, Note }

pub data Piece is Json {
  id: Id,
  name: Name,
  note: Note,
  blocks: List<Block>,  // where it ends up
  direction: Direction,
  fastening: Fastening?,  // none for a part
}

pub data Fastening is Json {
  hardware: Id,
  joins: List<Id>,
  tool: Name,
  // The room that the tool and the fastener need outside the hole, from start to finish.
  tool_space: Block,
  // The way that they travel to get there.
  approach: Direction,
}

pub spec fn has_no_repeats(pieces: [Piece]) -> Bool {
  every later in 0..pieces.size {
    every earlier in 0..later { pieces[earlier].id != pieces[later].id }
  }
}

// Whether putting this piece in would move anything through one that's already in place. A fastener
// may go through the parts that it joins, but its tool may not.
pub spec fn collides(piece: Piece, placed: Piece) -> Bool {
  any obstacle in placed.blocks {
    if piece.fastening is some(fastening) {
      moves_through(fastening.tool_space, fastening.approach, obstacle)
        or (not fastening.joins.has(placed.id)
          and any block in piece.blocks { shares_space(block, obstacle) })
    } else {
      any block in piece.blocks { moves_through(block, piece.direction, obstacle) }
    }
  }
}

// What it is that can't get past.
pub type Obstruction = part | tool | fastener

pub fn Piece.obstruction(self, placed: Piece) -> Obstruction? {
  claim (result is not none) == collides(self, placed)

  fastening = @fastening else {
    is_blocked = placed.blocks.any(obstacle => {
      @blocks.any(block => block.is_blocked_by(@direction, obstacle))
    })

    return if is_blocked { :part } else { none }
  }

  Fastening { tool_space, approach, .. } = fastening
  if placed.blocks.any(obstacle => tool_space.is_blocked_by(approach, obstacle)) { return :tool }
  if @overlaps(placed) and not @joins(placed.id) { return :fastener }
  none
}

// Whether some of the fastener itself is in the part, and not just a corner of the block around it.
pub spec fn goes_into(fastener: Piece, diameter: Int, part: Piece) -> Bool {
  opaque

  any obstacle in part.blocks {
    any block in fastener.blocks { shaft_meets(block, fastener.direction, diameter, obstacle) }
  }
}

pub fn Piece.enters(self, diameter: Diameter, part: Piece) -> Bool {
  claim result == goes_into(self, diameter, part)

  part.blocks.any(obstacle => {
    @blocks.any(block => block.shaft_overlaps(@direction, diameter, obstacle))
  })
}

fn Piece.overlaps(self, other: Piece) -> Bool {
  claim result == any obstacle in other.blocks {
    any block in @blocks { shares_space(block, obstacle) }
  }

  other.blocks.any(obstacle => @blocks.any(block => block.overlaps(obstacle)))
}

pub fn Piece.joins(self, part: Id) -> Bool {
  @fastening is some(fastening) and fastening.joins.has(part)
}
