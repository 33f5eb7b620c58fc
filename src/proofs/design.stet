// Lemmas about the steps that build a design.
part of design

// `describes` leaves nothing about a piece open, so a field that's added to Piece has to go there
// too.
pub proof fn pieces_are_unique(design: Design, a: Piece, b: Piece) {
  claim if design.describes(a) and design.describes(b) and a.id == b.id { a == b }
}

// Any steps that build a design have the very pieces that `pieces` returns.
pub proof fn same_pieces(design: Design, steps: [Piece], all: Map<Id, Piece>) {
  require design.is_built_by(steps) and design.has_pieces(all)
  claim every piece in steps { all.get(piece.id) == piece }
  claim every _, piece in all { steps.has(piece) }
}

// The writer's steps build the design if they leave nothing out, and no other list does so.
pub proof fn one_way_as_written(
  design: Design,
  all: Map<Id, Piece>,
  steps: [Piece],
  other: [Piece],
) {
  require design.has_valid_fasteners()
    and design.has_pieces(all)
    and design.has_sequence(all, steps)
  claim design.is_built_as_written(steps) == every id, _ in all { design.steps.has(id) }
  claim if design.is_built_as_written(other) { other == steps }

  prove every at in 0..steps.size { steps[at].id == design.steps[at] }
  prove every id in design.steps {
    any piece in steps { piece.id == id }
  }

  if design.is_built_as_written(steps) { same_pieces(design, steps, all) }
}

// Designs that are equal may still keep their maps in different orders.
pub proof fn equal_designs_share_pieces(design: Design, other: Design, piece: Piece) {
  require other == design and design.describes(piece)
  claim other.describes(piece)

  fastening = piece.fastening else return
  fastener = design.fasteners.get(piece.id) else return
  hardware = design.bag.get(fastener.hardware) else return
  tool = design.tools.get(fastener.tool) else return
  ids = fastener.washers else []
  prove every at in 0..=ids.size { other.thickness(ids[..at]) == design.thickness(ids[..at]) } by {
    equal_designs_share_sizes(design, other, ids[..at])
  }

  equal_designs_share_sizes(design, other, ids)
  prove other.room_for_tip(fastener) == design.room_for_tip(fastener)
  prove other.is_tool_space(fastening.tool_space, fastener, hardware, tool)
  prove other.are_washers(fastening.washers, fastener, bearing_face_depth(fastener, hardware))
}

proof fn equal_designs_share_sizes(design: Design, other: Design, washers: [Id]) {
  require other.bag == design.bag
  claim other.thickness(washers) == design.thickness(washers)
  claim other.widest(washers) == design.widest(washers)

  prove washers.map(id => other.bag.get(id)?.diameter else 0)
    == washers.map(id => design.bag.get(id)?.diameter else 0)
}

pub proof fn equal_designs_are_valid(design: Design, other: Design) {
  require other == design and design.has_valid_fasteners()
  claim other.has_valid_fasteners()

  prove every id, fastener in other.fasteners { other.is_valid_fastener(id, fastener) } by {
    prove design.fasteners.get(id) == fastener
    prove design.is_valid_fastener(id, fastener)
    prove every kind: Id { other.bag.get(kind) == design.bag.get(kind) }
    prove every named: Id { other.fasteners.get(named) == design.fasteners.get(named) }
    prove every named: Id { other.parts.has(named) == design.parts.has(named) }
  }

  prove other.shares_no_barrel_nut()
}
