// A piece is a part or a fastener, with all that's needed to put it in. Each step adds one.
import json { Json }
import ./geometry { Block, Direction }
import ./names { Id, Name, Note }

pub data Piece is Json {
  id: Id,
  name: Name,
  note: Note,
  blocks: List<Block>,  // where it ends up
  direction: Direction,
  fastening: Fastening?,  // none for a part
}

pub data Fastening is Json {
  hardware: Id,
  joins: List<Id>,
  tool: Name,
  // The room that the tool and the fastener need outside the hole, from start to finish.
  tool_space: Block,
  // The way that they travel to get there.
  approach: Direction,
}
