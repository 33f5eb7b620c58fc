// Lemmas about the problems of a whole design.
part of problems

// Puts `is_faultless` and `works_as_written` in terms of what the searches in `find_all` look at.
pub proof fn faultless_in_parts(design: Design, all: Map<Id, Piece>, steps: List<Piece>) {
  require design.has_valid_fasteners()
    and design.has_pieces(all)
    and design.has_sequence(all, steps)
  claim is_faultless(design)
    == (has_distinct_names(design)
      and has_no_bare_points(design)
      and design.is_built_as_written(steps)
      and can_be_followed(steps, design.bag))
  claim works_as_written(design) == (design.is_built_as_written(steps) and order_works(steps))
  claim design.is_built_as_written(steps) == every id, _ in all { design.steps.has(id) }
  claim if design.is_built_as_written(steps) {
    fasteners_hold(steps, design.bag) == every _, piece in all { holds(piece, all, design.bag) }
  }

  one_way_as_written(design, all, steps, steps)
  prove every other: List<Piece> {
    if design.is_built_as_written(other) { other == steps }
  } by {
    one_way_as_written(design, all, steps, other)
  }

  if not design.is_built_as_written(steps) { return }
  same_pieces(design, steps, all)

  // Without this, the claim about `fasteners_hold` takes a long search.
  prove every piece in steps {
    every other in steps {
      if piece.fastening is some(own) and (own.joins.has(other.id) or own.receives.has(other.id)) {
        other.fastening is none
      }
    }
  }
}

proof fn valid_names_are_known(design: Design, all: Map<Id, Piece>, piece: Piece) {
  require design.has_valid_fasteners() and design.has_pieces(all) and design.describes(piece)
  claim names_are_known(piece, all, design.bag)
}

pub proof fn equal_designs_share_names(design: Design, other: Design) {
  require has_distinct_names(design) and other == design
  claim has_distinct_names(other)
}

pub proof fn equal_designs_share_points(design: Design, other: Design) {
  require has_no_bare_points(design) and other == design
  claim has_no_bare_points(other)
}

proof fn items_add_up(steps: [Piece], id: Id) {
  claim steps.sum(piece => piece.items_used(id))
    == steps.count(piece => piece.fastening is some(fastening) and fastening.hardware == id)
      + steps.sum(piece => washer_count(piece, id))

  if not steps.is_empty() { items_add_up(steps[..steps.size - 1], id) }
}
