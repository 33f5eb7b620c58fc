// What a writer is told about a design.
import json { Json }
import ./design { Design }
import ./names { Id }
import ./ordering
import ./pieces { Piece }
import ./problems { Kind, Problem }

// If the order is at fault, a report has either `suggested_steps` or a `deadlock`.
pub data Report is Json {
  can_release: Bool,
  problems: List<Problem>,
  suggested_steps: List<Id>? = none,
  deadlock: List<Problem>? = none,
}

// Fails with 400 if the design names something that it doesn't have.
pub fn Report.on(design: Design) -> Report {
  found = problems.find_all(design)
  var report = Report { can_release: found.is_empty(), problems: found }
  if report.problems.any(problem => is_about_order(problem.kind)) {
    match ordering.suggest(preferred_order(design)) {
      :order(steps) => report.suggested_steps = steps.map(piece => piece.id)
      :deadlock(ring) => report.deadlock = ring
    }
  }

  report
}

table is_about_order(kind: Kind) -> Bool {
  :part_blocked or :tool_blocked or :fastener_blocked or :too_early or :left_out => true
  :misses or :bag_mismatch => false
}

// The writer's steps, and then the parts that they left out. A fastener that they left out is put
// first, so that it goes in as soon as it can, and parts aren't left loose.
fn preferred_order(design: Design) -> List<Piece> {
  all = design.pieces()
  left_out = all.values().filter(piece => not design.steps.has(piece.id))
  left_out.filter(piece => piece.fastening is not none)
    + design.sequence(all)
    + left_out.filter(piece => piece.fastening is none)
}
