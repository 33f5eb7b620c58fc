// Why a report's suggestion has all of the design's pieces.
part of report

proof fn three_groups(
  design: Design,
  all: Map<Id, Piece>,
  fasteners: [Piece],
  written: [Piece],
  parts: [Piece],
) {
  require design.has_valid_fasteners() and design.has_pieces(all)
  require has_no_repeats(fasteners) and has_no_repeats(parts) and has_no_repeats(written)
  require every piece in fasteners {
    all.get(piece.id) == piece and not design.steps.has(piece.id) and piece.fastening is not none
  }

  require every piece in parts {
    all.get(piece.id) == piece and not design.steps.has(piece.id) and piece.fastening is none
  }

  require every piece in written { all.get(piece.id) == piece and design.steps.has(piece.id) }
  require every _, piece in all {
    fasteners.has(piece) or written.has(piece) or parts.has(piece)
  }

  claim design.is_built_by(fasteners + written + parts)
    and has_needed_pieces(fasteners + written + parts)

  prove design.is_built_by(fasteners + written + parts)
}

proof fn same_orders(design: Design, preferred: [Piece], steps: [Piece]) {
  require design.is_built_by(preferred)
  claim design.is_built_by(steps) == is_order_of(steps, preferred)

  prove every piece in steps {
    every other in preferred {
      if design.describes(piece) and piece.id == other.id { piece == other }
    }
  } by {
    pieces_are_unique(design, piece, other)
  }
}
