// Why a report's suggestion has all of the design's pieces.
part of report

proof fn three_groups(
  design: Design,
  all: Map<Id, Piece>,
  fasteners: [Piece],
  written: [Piece],
  parts: [Piece],
) {
  require design.has_valid_fasteners() and design.has_pieces(all)
  require has_no_repeats(fasteners) and has_no_repeats(parts) and has_no_repeats(written)
  require every piece in fasteners {
    all.get(piece.id) == piece and not design.steps.has(piece.id) and piece.fastening is not none
  }

  require every piece in parts {
    all.get(piece.id) == piece and not design.steps.has(piece.id) and piece.fastening is none
  }

  require every piece in written { all.get(piece.id) == piece and design.steps.has(piece.id) }
  require every _, piece in all {
    fasteners.has(piece) or written.has(piece) or parts.has(piece)
  }

  claim design.is_built_by(fasteners + written + parts)
    and has_joined_parts(fasteners + written + parts)

  steps = fasteners + written + parts
  prove has_no_repeats(fasteners + written)
  prove has_no_repeats(steps)
  prove every id, _ in all {
    any piece in steps { piece.id == id }
  }

  prove design.is_built_by(steps)
}

proof fn same_orders(design: Design, preferred: [Piece], steps: [Piece]) {
  require design.is_built_by(preferred)
  claim design.is_built_by(steps) == is_order_of(steps, preferred)

  if design.is_built_by(steps) {
    has_each(design, preferred, steps)
    has_each(design, steps, preferred)
  }
}

proof fn has_each(design: Design, steps: [Piece], others: [Piece]) {
  require design.is_built_by(steps) and design.is_built_by(others)
  claim every piece in others { steps.has(piece) }

  prove every piece in others { steps.has(piece) } by {
    prove design.parts.has(piece.id) or design.fasteners.has(piece.id)
    if steps.first_where(step => step.id == piece.id) is some(step) {
      pieces_are_unique(design, step, piece)
    }
  }
}
