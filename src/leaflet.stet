// What shoppers are given, and the check that it has to pass first.
import json { Json }
import ./design { Bag, Design, is_shaft }
import ./geometry { Block, moves_through, shares_space }
import ./names { Name, names_match }
import ./pieces { Piece, collides }
import ./problems { can_be_followed, faultless_in_parts, has_distinct_names, is_faultless }

// It has its own copy of everything, so it doesn't depend on how a later build reads a design.
pub data Leaflet is Json { title: Name, bag: Bag, steps: List<Piece> }

pub spec fn is_sound(leaflet: Leaflet) -> Bool {
  Leaflet { steps, bag, .. } = leaflet
  can_be_followed(steps, bag) and every piece in steps {
    if piece.fastening is some(fastening) {
      bag.has(fastening.hardware) and every washer in fastening.washers { bag.has(washer.hardware) }
    }
  }
}

// Whether the leaflet has this design's title and bag, and all of its pieces in the writer's order.
pub spec fn is_leaflet_of(leaflet: Leaflet, design: Design) -> Bool {
  leaflet.title == design.title
    and leaflet.bag == design.bag
    and design.is_built_as_written(leaflet.steps)
}

// Only `approve` makes one.
pub type Approved { pub readonly design: Design, pub readonly leaflet: Leaflet }
  claim is_sound(@leaflet) and is_leaflet_of(@leaflet, @design) and has_distinct_names(@design)

// Returns none if the design has any problem. Its report says which.
pub fn approve(design: Design) -> Approved? {
  // A design is approved exactly when it can be built as it's written, and its names are distinct.
  claim (succeeds and result is not none) == is_faultless(design)
  claim succeeds == (design.has_valid_fasteners() and design.has_valid_steps())
  claim never panics
  claim terminates

  claim if succeeds and result is some(approved) { identical(approved.design, design) }

  claim if succeeds and result is some(approved) {
    Leaflet { steps, bag, .. } = approved.leaflet
    identical(bag, design.bag)
      and steps.size == design.steps.size
      and every at in 0..steps.size { steps[at].id == design.steps[at] }
  }

  // Nothing is left in the carton, and nothing is asked for twice.
  claim if succeeds and result is not none {
    (every id, _ in design.parts { design.steps.has(id) })
      and (every id, _ in design.fasteners { design.steps.has(id) })
      and every at in 0..design.steps.size { not design.steps[..at].has(design.steps[at]) }
  }

  // What was checked is the writer's own part or fastener, and not some other shape.
  claim if succeeds and result is some(approved) {
    every piece in approved.leaflet.steps { design.describes(piece) }
  }

  if not problems.find_all(design).is_empty() { return none }
  all = design.pieces()
  steps = design.sequence(all)
  proof faultless_in_parts(design, all, steps)
  Approved { design, leaflet: Leaflet { title: design.title, bag: design.bag, steps } }
}

// The harm that a tool's space is there to prevent, in terms of the writer's own sizes. The tool is
// behind the fastener, which still sticks out of its hole by `sticks_out`. Neither meets an earlier
// piece as they're brought to the hole, or as it's driven, except that the fastener enters the
// parts that it joins.
pub proof fn driving_meets_nothing(
  design: Design,
  piece: Piece,
  placed: Piece,
  sticks_out: Int,
  tool_now: Block,
  fastener_now: Block,
) {
  require design.describes(piece) and not collides(piece, placed) and piece.fastening is not none

  claim if design.fasteners.get(piece.id) is some(fastener)
      and design.bag.get(fastener.hardware) is some(hardware)
      and design.tools.get(fastener.tool) is some(tool)
      and 0 <= sticks_out <= hardware.length
      and is_shaft(tool_now, fastener, -sticks_out - tool.length, -sticks_out, tool.width)
      and is_shaft(
        fastener_now,
        fastener,
        -sticks_out,
        hardware.length - sticks_out,
        hardware.diameter,
      ) {
    approach = fastener.approach else fastener.direction
    every obstacle in placed.blocks {
      not moves_through(tool_now, approach, obstacle)
        and (sticks_out < hardware.length or not moves_through(fastener_now, approach, obstacle))
        and ((fastener.joins else []).has(placed.id) or not shares_space(fastener_now, obstacle))
    }
  }
}

// The harm that distinct names are there to prevent. Whichever hardware or tool a shopper finds by
// the name in a step, it's the one that was checked for that step.
pub proof fn names_leave_no_guess(design: Design, piece: Piece) {
  require has_distinct_names(design) and design.describes(piece)

  claim if piece.fastening is some(fastening) {
    design.fasteners.get(piece.id) is some(fastener)
      and (every id, hardware in design.bag {
        names_match(hardware.name, piece.name) == (id == fastener.hardware)
      })
      and every id, tool in design.tools {
        names_match(tool.name, fastening.tool) == (id == fastener.tool)
      }
  }
}

// A design that's read from the store twice is only known to be equal, and not identical.
pub proof fn equal_designs_share_leaflets(leaflet: Leaflet, design: Design, other: Design) {
  require is_leaflet_of(leaflet, design) and other == design
  claim is_leaflet_of(leaflet, other)

  prove every piece in leaflet.steps { other.describes(piece) }
  prove other.has_valid_fasteners()
}
