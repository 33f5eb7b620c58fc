// What shoppers are given, and the check that it has to pass first. harms.stet proves what that
// check spares them.
import json { Json }
import ./design { Bag, Design }
import ./names { Name }
import ./pieces { Piece }
import ./problems {
  can_be_followed, faultless_in_parts, has_distinct_names, has_no_bare_points, is_faultless,
}

// It has its own copy of everything, so it doesn't depend on how a later build reads a design.
pub data Leaflet is Json { title: Name, bag: Bag, steps: List<Piece> }

pub spec fn is_sound(leaflet: Leaflet) -> Bool {
  Leaflet { steps, bag, .. } = leaflet
  can_be_followed(steps, bag) and every piece in steps {
    if piece.fastening is some(fastening) {
      bag.has(fastening.hardware) and every washer in fastening.washers { bag.has(washer.hardware) }
    }
  }
}

// Whether the leaflet has this design's title and bag, and all of its pieces in the writer's order.
pub spec fn is_leaflet_of(leaflet: Leaflet, design: Design) -> Bool {
  leaflet.title == design.title
    and leaflet.bag == design.bag
    and design.is_built_as_written(leaflet.steps)
}

// Only `approve` makes one.
pub type Approved { pub readonly design: Design, pub readonly leaflet: Leaflet }
  claim is_sound(@leaflet) and is_leaflet_of(@leaflet, @design) and has_distinct_names(@design)
  claim has_no_bare_points(@design)

// Returns none if the design has any problem. Its report says which.
pub fn approve(design: Design) -> Approved? {
  // A design is approved exactly when it can be built as it's written, its names are distinct
  // and no point is bare.
  claim (succeeds and result is not none) == is_faultless(design)
  claim succeeds == (design.has_valid_fasteners() and design.has_valid_steps())
  claim never panics
  claim terminates

  claim if succeeds and result is some(approved) { identical(approved.design, design) }

  // The next three mostly follow from Approved's claims. They're spelled out without
  // `is_leaflet_of`, `is_built_as_written` or `is_built_by`, so that a slip which weakened one of
  // those couldn't weaken them too.

  // The steps are in the writer's order. So are the bag's rows, which `==` doesn't promise.
  claim if succeeds and result is some(approved) {
    Leaflet { steps, bag, .. } = approved.leaflet
    identical(bag, design.bag)
      and steps.size == design.steps.size
      and every at in 0..steps.size { steps[at].id == design.steps[at] }
  }

  // Nothing is left in the carton, and nothing is asked for twice.
  claim if succeeds and result is not none {
    (every id, _ in design.parts { design.steps.has(id) })
      and (every id, _ in design.fasteners { design.steps.has(id) })
      and every at in 0..design.steps.size { not design.steps[..at].has(design.steps[at]) }
  }

  // What was checked is the writer's own part or fastener, and not some other shape.
  claim if succeeds and result is some(approved) {
    every piece in approved.leaflet.steps { design.describes(piece) }
  }

  if not problems.find_all(design).is_empty() { return none }
  all = design.pieces()
  steps = design.sequence(all)
  proof faultless_in_parts(design, all, steps)
  Approved { design, leaflet: Leaflet { title: design.title, bag: design.bag, steps } }
}
