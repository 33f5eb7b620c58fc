// What a writer is told about a design.
part proofs/report

import json { Json }
import ./design { Design }
import ./names { Id }
import ./ordering { has_joined_parts }
import ./pieces { Piece, has_no_repeats }
import ./problems { Kind, Problem }

// If the order is at fault, a report has either `suggested_steps` or a `deadlock`.
pub data Report is Json {
  can_release: Bool,
  problems: List<Problem>,
  suggested_steps: List<Id>? = none,
  deadlock: List<Problem>? = none,
}

// Fails with 400 if the design names something that it doesn't have.
pub fn Report.on(design: Design) -> Report {
  found = problems.find_all(design)
  var report = Report { can_release: found.is_empty(), problems: found }
  if report.problems.any(problem => is_about_order(problem.kind)) {
    match ordering.suggest(preferred_order(design)) {
      :order(steps) => report.suggested_steps = steps.map(piece => piece.id)
      :deadlock(ring) => report.deadlock = ring
    }
  }

  report
}

table is_about_order(kind: Kind) -> Bool {
  :part_blocked or :tool_blocked or :fastener_blocked or :too_early or :left_out => true
  :misses or :bag_mismatch => false
}

// The writer's steps, and then the parts that they left out. A fastener that they left out is put
// first, so that it goes in as soon as it can, and parts aren't left loose.
fn preferred_order(design: Design) -> List<Piece> {
  claim succeeds == (design.has_valid_fasteners() and design.has_valid_steps())
  claim if succeeds { design.is_built_by(result) and has_joined_parts(result) }

  all = design.pieces()
  left_out = all.values().filter(piece => not design.steps.has(piece.id))
  fasteners = left_out.filter(piece => piece.fastening is not none)
  written = design.sequence(all)
  parts = left_out.filter(piece => piece.fastening is none)
  prove has_no_repeats(all.values())
  prove has_no_repeats(left_out)
  prove has_no_repeats(fasteners) and has_no_repeats(parts) and has_no_repeats(written)
  prove every piece in left_out {
    all.get(piece.id) == piece and not design.steps.has(piece.id)
  }

  prove every piece in written { all.get(piece.id) == piece and design.steps.has(piece.id) }
  prove every _, piece in all { left_out.has(piece) or written.has(piece) }
  proof three_groups(design, all, fasteners, written, parts)
  fasteners + written + parts
}
