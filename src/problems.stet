// Builds a design step by step, and says what goes wrong. Each search here finds nothing exactly
// when the rule above it holds.
part tips, same_names, proofs/problems

import json { Json }
import ./design { Bag, Design, Fastener, Point, one_way_as_written, same_pieces }
import ./geometry { Block }
import ./names { Id, match_key, names_match }
import ./pieces { Miss, Obstruction, Piece, collides, depends_on, reaches }

pub type Kind =
  | part_blocked
  | tool_blocked
  | fastener_blocked
  | too_early
  | misses
  | sticks_out
  | left_out
  | bag_mismatch
  | same_name

pub table is_about_order(kind: Kind) -> Bool {
  :part_blocked or :tool_blocked or :fastener_blocked or :too_early or :left_out => true
  :misses or :sticks_out or :bag_mismatch or :same_name                          => false
}

// `subject` is the piece, hardware or tool that's at fault, and `other` is the one that it meets,
// needs, misses or shares a name with. Steps count from 1.
pub data Problem is Json {
  kind: Kind,
  step: Int? = none,
  subject: Id,
  other: Id? = none,
  message: Text,
}

// Without this limit, a design whose parts are all in one place would get millions of problems.
const max_obstructions_per_step = 10

pub spec fn nothing_collides(steps: [Piece]) -> Bool {
  every later in 0..steps.size {
    every earlier in 0..later { not collides(steps[later], steps[earlier]) }
  }
}

pub fn obstructions(steps: [Piece]) -> List<Problem> {
  claim result.is_empty() == nothing_collides(steps)
  claim every problem in result { is_about_order(problem.kind) }

  var found = List<Problem>()
  for at, piece in steps { found.append(obstructions_at(at + 1, piece, steps[..at])) }
  found
}

fn obstructions_at(step: Int, piece: Piece, assembled: [Piece]) -> List<Problem> {
  claim result.is_empty() == every placed in assembled { not collides(piece, placed) }
  claim every problem in result { is_about_order(problem.kind) }

  var found = List<Problem>()
  for placed in assembled {
    obstruction = piece.obstruction(placed) else continue
    found.push(Problem { ..blocked(piece, obstruction, placed), step })
    if found.size == max_obstructions_per_step { break }
  }

  found
}

pub fn blocked(piece: Piece, obstruction: Obstruction, placed: Piece) -> Problem {
  (kind, message): (Kind, Text) = match obstruction {
    :part => (:part_blocked, "{piece.id} can't slide {piece.direction.name} past {placed.id}.")
    :tool => (:tool_blocked, "The tool can't reach {piece.id}, as {placed.id} is in the way.")
    :fastener => (:fastener_blocked, "{piece.id} would be driven into {placed.id}.")
    :washer => (:fastener_blocked, "A washer of {piece.id} would be pushed into {placed.id}.")
    :clearance =>
      (:fastener_blocked, "The tool clears {placed.id}, but {piece.id} can't get past it.")
  }

  Problem { kind, subject: piece.id, other: placed.id, message }
}

pub spec fn needs_come_first(steps: [Piece]) -> Bool {
  every at in 0..steps.size {
    every id: Id {
      if depends_on(steps[at], id) {
        any placed in steps[..at] { placed.id == id }
      }
    }
  }
}

pub fn early_fasteners(steps: [Piece]) -> List<Problem> {
  claim result.is_empty() == needs_come_first(steps)
  claim every problem in result { is_about_order(problem.kind) }

  var found = List<Problem>()
  for at, piece in steps {
    absent = piece.all_needed().filter(id => not steps[..at].any(placed => placed.id == id))
    found.append(absent.map(id => Problem { ..too_early(piece, id), step: at + 1 }))
  }

  found
}

pub fn too_early(fastener: Piece, needed: Id) -> Problem {
  message = "{fastener.id} can't go in until {needed} is in place."
  Problem { kind: :too_early, subject: fastener.id, other: needed, message }
}

// Whether the piece reaches everything that it's meant to. A part needn't reach anything.
pub spec fn holds(piece: Piece, all: Map<Id, Piece>, bag: Bag) -> Bool {
  if piece.fastening is some(fastening) {
    bag.get(fastening.hardware) is some(hardware)
      and every _, other in all { reaches(piece, hardware.diameter, other) }
  }
}

// A fastener that stops short of something, or passes by it, holds nothing, whatever the order.
pub fn misses(all: Map<Id, Piece>, bag: Bag) -> List<Problem> {
  proved require every id, piece in all { piece.id == id and names_are_known(piece, all, bag) }
  claim result.is_empty() == every _, piece in all { holds(piece, all, bag) }
  claim every problem in result { not is_about_order(problem.kind) }

  var found = List<Problem>()
  for _, piece in all { found.append(misses_of(piece, all, bag)) }
  found
}

spec fn names_are_known(piece: Piece, all: Map<Id, Piece>, bag: Bag) -> Bool {
  if piece.fastening is some(fastening) {
    bag.has(fastening.hardware) and every id: Id {
      if depends_on(piece, id) or fastening.receives.has(id) { all.has(id) }
    }
  }
}

fn misses_of(piece: Piece, all: Map<Id, Piece>, bag: Bag) -> List<Problem> {
  proved require names_are_known(piece, all, bag) and every id, other in all { other.id == id }
  claim result.is_empty() == holds(piece, all, bag)
  claim every problem in result { problem.kind == :misses }

  fastening = piece.fastening else return []
  diameter = bag[fastening.hardware].diameter
  var found = List<Problem>()
  targets = piece.all_needed() + fastening.receives
  prove every id, other in all { targets.has(id) or reaches(piece, diameter, other) }
  for at, id in targets {
    invariant found.is_empty() == every done in targets[..at] {
      all.get(done) is some(other) and reaches(piece, diameter, other)
    }

    miss = piece.miss(diameter, all[id]) else continue
    found.push(missed(piece, miss, id))
  }

  found
}

fn missed(piece: Piece, miss: Miss, other: Id) -> Problem {
  message = match miss {
    :part => "{piece.id} doesn't go into {other}."
    :barrel_nut => "{piece.id} doesn't cross the axis of {other} squarely, within both shafts."
    :bolt => "{piece.id} and any washers don't lie wholly on the shaft of {other}."
  }

  Problem { kind: :misses, subject: piece.id, other, message }
}

pub fn left_out(steps: [Id], all: Map<Id, Piece>) -> List<Problem> {
  claim result.is_empty() == every id, _ in all { steps.has(id) }
  claim every problem in result { is_about_order(problem.kind) }

  all.keys()
    .filter(id => not steps.has(id))
    .map(id => Problem { kind: :left_out, subject: id, message: "No step adds {id}." })
}

pub spec fn counts_match(steps: [Piece], bag: Bag) -> Bool {
  every id, hardware in bag {
    steps.count(piece => piece.fastening is some(fastening) and fastening.hardware == id)
        + steps.sum(piece => washer_count(piece, id))
        + hardware.spares
      == hardware.count
  }
}

spec fn washer_count(piece: Piece, id: Id) -> Int {
  if piece.fastening is some(own) { own.washers.count(washer => washer.hardware == id) } else { 0 }
}

pub fn bag_mismatches(steps: [Piece], bag: Bag) -> List<Problem> {
  proved require every piece in steps { (piece.fastening?.washers.size else 0) <= 4 }
  claim never panics
  claim result.is_empty() == counts_match(steps, bag)
  claim every problem in result { not is_about_order(problem.kind) }

  var found = List<Problem>()
  for id, hardware in bag {
    used = steps.sum(piece => piece.items_used(id))
    proof items_add_up(steps, id)
    if used + hardware.spares == hardware.count { continue }
    message = "The steps use {used} of {id} and {hardware.spares} are spare, but the bag has {hardware.count}."
    found.push(Problem { kind: :bag_mismatch, subject: id, message })
  }

  found
}

pub spec fn order_works(steps: [Piece]) -> Bool {
  nothing_collides(steps) and needs_come_first(steps)
}

// Whether the writer's steps add every piece, in an order that works.
pub spec fn works_as_written(design: Design) -> Bool {
  any steps: List<Piece> { design.is_built_as_written(steps) and order_works(steps) }
}

// Whether each fastener in a leaflet's steps reaches everything that it's meant to. It's what
// `holds` asks, but of a list of steps. What a fastener joins or receives is always a part.
pub spec fn fasteners_hold(steps: [Piece], bag: Bag) -> Bool {
  every piece in steps {
    every other in steps {
      if piece.fastening is some(fastening) {
        (if fastening.joins.has(other.id) or fastening.receives.has(other.id) {
          other.fastening is none
        })
          and bag.get(fastening.hardware) is some(hardware)
          and reaches(piece, hardware.diameter, other)
      }
    }
  }
}

// Whether a shopper could follow these steps with this bag.
pub spec fn can_be_followed(steps: [Piece], bag: Bag) -> Bool {
  order_works(steps) and fasteners_hold(steps, bag) and counts_match(steps, bag)
}

// Whether the design can be built just as it's written, with no guess at what a name means, and
// leaves no point bare.
pub spec fn is_faultless(design: Design) -> Bool {
  has_distinct_names(design) and has_no_bare_points(design) and any steps: List<Piece> {
    design.is_built_as_written(steps) and can_be_followed(steps, design.bag)
  }
}

// Fails with 400 if the design's fasteners or steps aren't valid.
pub fn find_all(design: Design) -> List<Problem> {
  claim succeeds == (design.has_valid_fasteners() and design.has_valid_steps())
  claim (succeeds and result.is_empty()) == is_faultless(design)
  claim if succeeds {
    result.any(problem => is_about_order(problem.kind)) == not works_as_written(design)
  }

  all = design.pieces()
  steps = design.sequence(all)
  proof faultless_in_parts(design, all, steps)
  prove every _, piece in all { names_are_known(piece, all, design.bag) } by {
    valid_names_are_known(design, all, piece)
  }

  found = obstructions(steps)
    + early_fasteners(steps)
    + misses(all, design.bag)
    + bare_points(design)
    + left_out(design.steps, all)
    + bag_mismatches(steps, design.bag)
    + same_names(design)

  prove if obstructions(steps).first() is some(first) { found.has(first) }
  prove if early_fasteners(steps).first() is some(first) { found.has(first) }
  prove if left_out(design.steps, all).first() is some(first) { found.has(first) }
  found
}
