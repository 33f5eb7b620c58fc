// Lemmas about the steps that build a design.
part of design

// `describes` leaves nothing about a piece open, so a field that's added to Piece has to go there
// too.
pub proof fn pieces_are_unique(design: Design, a: Piece, b: Piece) {
  claim if design.describes(a) and design.describes(b) and a.id == b.id { a == b }
}

// Any steps that build a design have the very pieces that `pieces` returns.
pub proof fn same_pieces(design: Design, steps: [Piece], all: Map<Id, Piece>) {
  require design.is_built_by(steps) and design.has_pieces(all)
  claim every piece in steps { all.get(piece.id) == piece }
  claim every _, piece in all { steps.has(piece) }
}

// The writer's steps build the design if they leave nothing out, and no other list does so.
pub proof fn one_way_as_written(
  design: Design,
  all: Map<Id, Piece>,
  steps: [Piece],
  other: [Piece],
) {
  require design.has_valid_fasteners()
    and design.has_pieces(all)
    and design.has_sequence(all, steps)
  claim design.is_built_as_written(steps) == every id, _ in all { design.steps.has(id) }
  claim if design.is_built_as_written(other) { other == steps }

  prove every at in 0..steps.size { steps[at].id == design.steps[at] }
  prove every id in design.steps {
    any piece in steps { piece.id == id }
  }

  if design.is_built_as_written(steps) { same_pieces(design, steps, all) }
}
