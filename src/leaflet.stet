// What shoppers are given, and the check that it has to pass first.
import json { Json }
import ./design { Bag, Design }
import ./names { Name }
import ./pieces { Piece }
import ./problems { counts_match, nothing_collides, parts_come_first }

// It has its own copy of everything, so it doesn't depend on how a later build reads a design.
pub data Leaflet is Json { title: Name, bag: Bag, steps: List<Piece> }

pub spec fn is_sound(leaflet: Leaflet) -> Bool {
  Leaflet { steps, bag, .. } = leaflet
  nothing_collides(steps)
    and parts_come_first(steps)
    and counts_match(steps, bag)
    and every piece in steps {
      if piece.fastening is some(fastening) { bag.has(fastening.hardware) }
    }
}

// Only `approve` makes one.
pub type Approved { pub readonly leaflet: Leaflet }
  claim is_sound(@leaflet)

// Returns none if the design has any problem. Its report says which.
pub fn approve(design: Design) -> Approved? {
  claim if succeeds and result is some(approved) {
    Leaflet { steps, bag, .. } = approved.leaflet
    identical(bag, design.bag)
      and steps.size == design.steps.size
      and every at in 0..steps.size { steps[at].id == design.steps[at] }
  }

  // Nothing is left in the carton, and nothing is asked for twice.
  claim if succeeds and result is not none {
    (every id, _ in design.parts { design.steps.has(id) })
      and (every id, _ in design.fasteners { design.steps.has(id) })
      and every at in 0..design.steps.size { not design.steps[..at].has(design.steps[at]) }
  }

  // What was checked is the writer's own part, and not some other shape.
  claim if succeeds and result is some(approved) {
    every piece in approved.leaflet.steps { design.describes(piece) }
  }

  if not problems.find_all(design).is_empty() { return none }
  steps = design.sequence(design.pieces())
  Approved { leaflet: Leaflet { title: design.title, bag: design.bag, steps } }
}
