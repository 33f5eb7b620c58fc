// What a writer is told about a design.
part proofs/report

import json { Json }
import ./design { Design, pieces_are_unique }
import ./names { Id }
import ./ordering { has_needed_pieces, is_order_of }
import ./pieces { Piece, has_no_repeats }
import ./problems { Problem, is_about_order, is_faultless, order_works, works_as_written }

// If the order is at fault, a report has either `suggested_steps` or a `deadlock`.
pub data Report is Json {
  can_release: Bool,
  problems: List<Problem>,
  suggested_steps: List<Id>? = none,
  deadlock: List<Problem>? = none,
}

// Fails with 400 if the design's fasteners or steps aren't valid.
pub fn Report.on(design: Design) -> Report {
  claim succeeds == (design.has_valid_fasteners() and design.has_valid_steps())
  claim never panics
  claim terminates

  // It agrees with `approve`, and never says no without a reason.
  claim if succeeds {
    result.can_release == is_faultless(design) and result.can_release == result.problems.is_empty()
  }

  // A suggested order has every part and fastener once, and works.
  claim if succeeds and result.suggested_steps is some(ids) {
    any steps: List<Piece> {
      design.is_built_by(steps) and order_works(steps) and steps.map(piece => piece.id) == ids
    }
  }

  // A writer is told that no order works only when that's true.
  claim if succeeds and result.deadlock is not none {
    every steps: List<Piece> {
      if design.is_built_by(steps) { not order_works(steps) }
    }
  }

  // They get one of those two answers exactly when their own order doesn't work.
  claim if succeeds {
    (result.suggested_steps is none and result.deadlock is none) == works_as_written(design)
  }

  found = problems.find_all(design)
  var report = Report { can_release: found.is_empty(), problems: found }
  if report.problems.any(problem => is_about_order(problem.kind)) {
    preferred = preferred_order(design)
    prove every steps: List<Piece> {
      design.is_built_by(steps) == is_order_of(steps, preferred)
    } by {
      same_orders(design, preferred, steps)
    }

    match ordering.suggest(preferred) {
      :order(steps) => report.suggested_steps = steps.map(piece => piece.id)
      :deadlock(ring) => report.deadlock = ring
    }
  }

  report
}

// The writer's steps, and then the parts that they left out. A fastener that they left out is put
// first, so that it goes in as soon as it can, and parts aren't left loose.
fn preferred_order(design: Design) -> List<Piece> {
  claim succeeds == (design.has_valid_fasteners() and design.has_valid_steps())
  claim if succeeds { design.is_built_by(result) and has_needed_pieces(result) }

  all = design.pieces()
  left_out = all.values().filter(piece => not design.steps.has(piece.id))
  fasteners = left_out.filter(piece => piece.fastening is not none)
  written = design.sequence(all)
  parts = left_out.filter(piece => piece.fastening is none)
  prove has_no_repeats(all.values())
  prove has_no_repeats(left_out)

  prove every _, piece in all { left_out.has(piece) or written.has(piece) }
  proof three_groups(design, all, fasteners, written, parts)
  fasteners + written + parts
}
