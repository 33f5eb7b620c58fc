// Builds a design step by step, and says what goes wrong. Each search here finds nothing exactly
// when the rule above it holds.
part proofs/problems

import json { Json }
import ./design { Bag, Design, Fastener, Point, one_way_as_written, same_pieces }
import ./geometry { Block }
import ./names { Id, match_key, names_match }
import ./pieces { Miss, Obstruction, Piece, collides, depends_on, reaches }

pub type Kind =
  | part_blocked
  | tool_blocked
  | fastener_blocked
  | too_early
  | misses
  | sticks_out
  | left_out
  | bag_mismatch
  | same_name

pub table is_about_order(kind: Kind) -> Bool {
  :part_blocked or :tool_blocked or :fastener_blocked or :too_early or :left_out => true
  :misses or :sticks_out or :bag_mismatch or :same_name                          => false
}

// `subject` is the piece, hardware or tool that's at fault, and `other` is the one that it meets,
// needs, misses or shares a name with. Steps count from 1.
pub data Problem is Json {
  kind: Kind,
  step: Int? = none,
  subject: Id,
  other: Id? = none,
  message: Text,
}

// Without this limit, a design whose parts are all in one place would get millions of problems.
const max_obstructions_per_step = 10

pub spec fn nothing_collides(steps: [Piece]) -> Bool {
  every later in 0..steps.size {
    every earlier in 0..later { not collides(steps[later], steps[earlier]) }
  }
}

pub fn obstructions(steps: [Piece]) -> List<Problem> {
  claim result.is_empty() == nothing_collides(steps)
  claim every problem in result { is_about_order(problem.kind) }

  var found = List<Problem>()
  for at, piece in steps { found.append(obstructions_at(at + 1, piece, steps[..at])) }
  found
}

fn obstructions_at(step: Int, piece: Piece, assembled: [Piece]) -> List<Problem> {
  claim result.is_empty() == every placed in assembled { not collides(piece, placed) }
  claim every problem in result { is_about_order(problem.kind) }

  var found = List<Problem>()
  for placed in assembled {
    obstruction = piece.obstruction(placed) else continue
    found.push(Problem { ..blocked(piece, obstruction, placed), step })
    if found.size == max_obstructions_per_step { break }
  }

  found
}

pub fn blocked(piece: Piece, obstruction: Obstruction, placed: Piece) -> Problem {
  (kind, message): (Kind, Text) = match obstruction {
    :part => (:part_blocked, "{piece.id} can't slide {piece.direction.name} past {placed.id}.")
    :tool => (:tool_blocked, "The tool can't reach {piece.id}, as {placed.id} is in the way.")
    :fastener => (:fastener_blocked, "{piece.id} would be driven into {placed.id}.")
    :washer => (:fastener_blocked, "A washer of {piece.id} would be pushed into {placed.id}.")
    :clearance =>
      (:fastener_blocked, "The tool clears {placed.id}, but {piece.id} can't get past it.")
  }

  Problem { kind, subject: piece.id, other: placed.id, message }
}

pub spec fn needs_come_first(steps: [Piece]) -> Bool {
  every at in 0..steps.size {
    every id: Id {
      if depends_on(steps[at], id) {
        any placed in steps[..at] { placed.id == id }
      }
    }
  }
}

pub fn early_fasteners(steps: [Piece]) -> List<Problem> {
  claim result.is_empty() == needs_come_first(steps)
  claim every problem in result { is_about_order(problem.kind) }

  var found = List<Problem>()
  for at, piece in steps {
    absent = piece.all_needed().filter(id => not steps[..at].any(placed => placed.id == id))
    found.append(absent.map(id => Problem { ..too_early(piece, id), step: at + 1 }))
  }

  found
}

pub fn too_early(fastener: Piece, needed: Id) -> Problem {
  message = "{fastener.id} can't go in until {needed} is in place."
  Problem { kind: :too_early, subject: fastener.id, other: needed, message }
}

// Whether the piece reaches everything that it's meant to. A part needn't reach anything.
pub spec fn holds(piece: Piece, all: Map<Id, Piece>, bag: Bag) -> Bool {
  if piece.fastening is some(fastening) {
    bag.get(fastening.hardware) is some(hardware)
      and every _, other in all { reaches(piece, hardware.diameter, other) }
  }
}

// A fastener that stops short of something, or passes by it, holds nothing, whatever the order.
pub fn misses(all: Map<Id, Piece>, bag: Bag) -> List<Problem> {
  proved require every id, piece in all { piece.id == id and names_are_known(piece, all, bag) }
  claim result.is_empty() == every _, piece in all { holds(piece, all, bag) }
  claim every problem in result { not is_about_order(problem.kind) }

  var found = List<Problem>()
  for _, piece in all { found.append(misses_of(piece, all, bag)) }
  found
}

spec fn names_are_known(piece: Piece, all: Map<Id, Piece>, bag: Bag) -> Bool {
  if piece.fastening is some(fastening) {
    bag.has(fastening.hardware) and every id: Id {
      if depends_on(piece, id) or fastening.receives.has(id) { all.has(id) }
    }
  }
}

fn misses_of(piece: Piece, all: Map<Id, Piece>, bag: Bag) -> List<Problem> {
  proved require names_are_known(piece, all, bag) and every id, other in all { other.id == id }
  claim result.is_empty() == holds(piece, all, bag)
  claim every problem in result { problem.kind == :misses }

  fastening = piece.fastening else return []
  diameter = bag[fastening.hardware].diameter
  var found = List<Problem>()
  targets = piece.all_needed() + fastening.receives
  prove every id, other in all { targets.has(id) or reaches(piece, diameter, other) }
  for at, id in targets {
    invariant found.is_empty() == every done in targets[..at] {
      all.get(done) is some(other) and reaches(piece, diameter, other)
    }

    miss = piece.miss(diameter, all[id]) else continue
    found.push(missed(piece, miss, id))
  }

  found
}

fn missed(piece: Piece, miss: Miss, other: Id) -> Problem {
  message = match miss {
    :part => "{piece.id} doesn't go into {other}."
    :barrel_nut => "{piece.id} doesn't cross the axis of {other} squarely, within both shafts."
    :bolt => "{piece.id} and any washers don't lie wholly on the shaft of {other}."
  }

  Problem { kind: :misses, subject: piece.id, other, message }
}

// The same rule, for a leaflet's steps. What a fastener joins or receives is always a part.
pub spec fn fasteners_hold(steps: [Piece], bag: Bag) -> Bool {
  every piece in steps {
    every other in steps {
      if piece.fastening is some(fastening) {
        (if fastening.joins.has(other.id) or fastening.receives.has(other.id) {
          other.fastening is none
        })
          and bag.get(fastening.hardware) is some(hardware)
          and reaches(piece, hardware.diameter, other)
      }
    }
  }
}

// Whether no point ends in the open, unless its bolt has a nut or a barrel nut. A nut has no point.
pub spec fn has_no_bare_points(design: Design) -> Bool {
  opaque

  every id, fastener in design.fasteners {
    fastener.onto is not none
      or fastener.barrel_nut is not none
      or (any _, nut in design.fasteners { nut.onto == id })
      or ends_in_a_part(fastener, design)
  }
}

spec fn ends_in_a_part(fastener: Fastener, design: Design) -> Bool {
  design.bag.get(fastener.hardware) is some(hardware) and any _, part in design.parts {
    any block in part.blocks { ends_in(fastener, hardware.length, block) }
  }
}

// Whether the middle of the tip is inside the block, or on its surface.
spec fn ends_in(fastener: Fastener, length: Int, block: Block) -> Bool {
  Point { x, y, z } = fastener.head
  match fastener.direction {
    :right => has_point(block, x + length, y, z)
    :left => has_point(block, x - length, y, z)
    :backward => has_point(block, x, y + length, z)
    :forward => has_point(block, x, y - length, z)
    :up => has_point(block, x, y, z + length)
    :down => has_point(block, x, y, z - length)
  }
}

spec fn has_point(block: Block, x: Int, y: Int, z: Int) -> Bool {
  block.x.0 <= x <= block.x.1 and block.y.0 <= y <= block.y.1 and block.z.0 <= z <= block.z.1
}

fn bare_points(design: Design) -> List<Problem> {
  proved require design.has_valid_fasteners()
  claim result.is_empty() == has_no_bare_points(design)
  claim every problem in result { not is_about_order(problem.kind) }

  var found = List<Problem>()
  for id, fastener in design.fasteners {
    if fastener.onto is not none or fastener.barrel_nut is not none { continue }
    if is_tip_in_a_part(fastener, design) or design.fasteners.any((_, nut) => nut.onto == id) {
      continue
    }

    message = "The tip of {id} ends outside every part."
    found.push(Problem { kind: :sticks_out, subject: id, message })
  }

  found
}

fn is_tip_in_a_part(fastener: Fastener, design: Design) -> Bool {
  proved require design.bag.has(fastener.hardware)
  claim result == ends_in_a_part(fastener, design)

  (head, way, length) = (fastener.head, fastener.direction, design.bag[fastener.hardware].length)
  (x, y, z) = (head.x + way.x * length, head.y + way.y * length, head.z + way.z * length)
  design.parts.any((_, part) => part.blocks.any(block => block.contains(x, y, z)))
}

pub fn left_out(steps: [Id], all: Map<Id, Piece>) -> List<Problem> {
  claim result.is_empty() == every id, _ in all { steps.has(id) }
  claim every problem in result { is_about_order(problem.kind) }

  all.keys()
    .filter(id => not steps.has(id))
    .map(id => Problem { kind: :left_out, subject: id, message: "No step adds {id}." })
}

pub spec fn counts_match(steps: [Piece], bag: Bag) -> Bool {
  every id, hardware in bag {
    steps.count(piece => piece.fastening is some(fastening) and fastening.hardware == id)
        + steps.sum(piece => washer_count(piece, id))
        + hardware.spares
      == hardware.count
  }
}

spec fn washer_count(piece: Piece, id: Id) -> Int {
  if piece.fastening is some(own) { own.washers.count(washer => washer.hardware == id) } else { 0 }
}

pub fn bag_mismatches(steps: [Piece], bag: Bag) -> List<Problem> {
  proved require every piece in steps { (piece.fastening?.washers.size else 0) <= 4 }
  claim never panics
  claim result.is_empty() == counts_match(steps, bag)
  claim every problem in result { not is_about_order(problem.kind) }

  var found = List<Problem>()
  for id, hardware in bag {
    used = steps.sum(piece => piece.items_used(id))
    proof items_add_up(steps, id)
    if used + hardware.spares == hardware.count { continue }
    message = "The steps use {used} of {id} and {hardware.spares} are spare, but the bag has {hardware.count}."
    found.push(Problem { kind: :bag_mismatch, subject: id, message })
  }

  found
}

// Whether a name means one kind of hardware, or one tool, even among those that no step uses.
pub spec fn has_distinct_names(design: Design) -> Bool {
  opaque

  (every id, hardware in design.bag {
    every other_id, other in design.bag {
      if names_match(hardware.name, other.name) { id == other_id }
    }
  })
    and every id, tool in design.tools {
      every other_id, other in design.tools {
        if names_match(tool.name, other.name) { id == other_id }
      }
    }
}

pub fn same_names(design: Design) -> List<Problem> {
  claim result.is_empty() == has_distinct_names(design)
  claim every problem in result { not is_about_order(problem.kind) }

  same_names_among("hardware", design.bag.map((id, hardware) => (id, match_key(hardware.name))))
    + same_names_among("tool", design.tools.map((id, tool) => (id, match_key(tool.name))))
}

// Among those with one key, each is reported against the id that sorts first.
fn same_names_among(noun: Str, keys: [(Id, Text)]) -> List<Problem> {
  claim result.is_empty() == every one in keys {
    every other in keys {
      if one.1 == other.1 { one.0 == other.0 }
    }
  }

  claim every problem in result { problem.kind == :same_name }

  var found = List<Problem>()
  in_order = keys.sorted()
  for at, (id, key) in in_order {
    invariant found.is_empty()
      == every one in in_order[..at] { in_order.first_where(other => other.1 == one.1)?.0 == one.0 }

    (first, _) = in_order.first_where(other => other.1 == key) else panic("it has its own key")
    if first == id { continue }
    message = "The {noun} {id} has the same name as {first}."
    found.push(Problem { kind: :same_name, subject: id, other: first, message })
  }

  found
}

pub spec fn order_works(steps: [Piece]) -> Bool {
  nothing_collides(steps) and needs_come_first(steps)
}

// Whether the writer's steps add every piece, in an order that works.
pub spec fn works_as_written(design: Design) -> Bool {
  any steps: List<Piece> { design.is_built_as_written(steps) and order_works(steps) }
}

// Whether a shopper could follow these steps with this bag.
pub spec fn can_be_followed(steps: [Piece], bag: Bag) -> Bool {
  order_works(steps) and fasteners_hold(steps, bag) and counts_match(steps, bag)
}

// Whether the design can be built just as it's written, with no guess at what a name means, and
// leaves no point bare.
pub spec fn is_faultless(design: Design) -> Bool {
  has_distinct_names(design) and has_no_bare_points(design) and any steps: List<Piece> {
    design.is_built_as_written(steps) and can_be_followed(steps, design.bag)
  }
}

// Fails with 400 if the design's fasteners or steps aren't valid.
pub fn find_all(design: Design) -> List<Problem> {
  claim succeeds == (design.has_valid_fasteners() and design.has_valid_steps())
  claim (succeeds and result.is_empty()) == is_faultless(design)
  claim if succeeds {
    result.any(problem => is_about_order(problem.kind)) == not works_as_written(design)
  }

  all = design.pieces()
  steps = design.sequence(all)
  proof faultless_in_parts(design, all, steps)
  prove every _, piece in all { names_are_known(piece, all, design.bag) } by {
    valid_names_are_known(design, all, piece)
  }

  found = obstructions(steps)
    + early_fasteners(steps)
    + misses(all, design.bag)
    + bare_points(design)
    + left_out(design.steps, all)
    + bag_mismatches(steps, design.bag)
    + same_names(design)

  prove if obstructions(steps).first() is some(first) { found.has(first) }
  prove if early_fasteners(steps).first() is some(first) { found.has(first) }
  prove if left_out(design.steps, all).first() is some(first) { found.has(first) }
  found
}
