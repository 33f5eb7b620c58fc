// Compares the search with trying every order, on pieces that are crowded into a small grid.
import random
import ./geometry { Block, Direction }
import ./pieces { Fastening, Washer }

fn cell(number: Int) -> Block {
  (x, y, z) = (number % 3, number / 3 % 3, number / 9)
  Block { x: (x, x + 1), y: (y, y + 1), z: (z, z + 1) }
}

fn crowded_pieces(seed: Int) -> List<Piece> {
  var rng = random.new(u64(seed)), cells = List.filled_by(18, number => cell(number))
  rng.shuffle(edit cells)

  var all = List<Piece>()
  for at in 0..5 {
    direction = Direction.all[rng.below(6)]
    var piece = Piece {
      id: "p{at}",
      name: "Piece",
      note: "",
      blocks: copy cells[at * 2..at * 2 + 2],
      direction,
      fastening: none,
    }

    if at >= 3 and rng.below(2) == 0 {
      piece.blocks = [cells[rng.below(18)]]
      piece.fastening = Fastening {
        hardware: "screw",
        joins: ["p{rng.below(3)}"],
        tool: "Tool",
        tool_space: cells[10 + at],
        approach: direction,
      }
    }

    all.push(piece)
  }

  rng.shuffle(edit all)
  all
}

// Each fastener also gets a head or a washer, and is made a dowel, a nut or a barrel nut's bolt.
// The pieces that it now goes through are in its own cell, so the outcome hangs on those rules.
fn with_more_hardware(take all: List<Piece>, seed: Int) -> List<Piece> {
  var rng = random.new(u64(seed))
  for at in 0..all.size {
    var fastening = all[at].fastening else continue
    room = cell(rng.below(18))
    if rng.below(2) == 0 {
      fastening.head = room
    } else {
      fastening.washers = [Washer { hardware: "washer", block: room, path: room }]
    }

    other = copy all[(at + 1 + rng.below(all.size - 1)) % all.size]
    if fastening.joins.has(other.id) { continue }
    all[at].blocks = [other.blocks[0]]
    if other.fastening is none {
      fastening.receives = [other.id]
      all[at].direction = other.direction
    } else if rng.below(2) == 0 {
      fastening.barrel_nut = other.id
    } else {
      fastening.onto = other.id
      fastening.joins = []
    }

    all[at].fastening = fastening
  }

  all
}

fn works(steps: [Piece]) -> Bool {
  problems.obstructions(steps).is_empty() and problems.early_fasteners(steps).is_empty()
}

fn can_finish(done: [Piece], left: [Piece]) -> Bool {
  if not works(done) { return false }
  for at, piece in left {
    if can_finish(done + [piece], left[..at] + left[at + 1..]) { return true }
  }

  left.is_empty()
}

test "an order is found whenever there is one, with every piece in it once" {
  has_more_hardware = each(false, true)
  var kept = 0, reordered = 0, deadlocks = 0
  for seed in 0..600 {
    plain = crowded_pieces(seed)
    all = if has_more_hardware { with_more_hardware(plain, seed) } else { plain }
    match suggest(all) {
      :order(steps) => {
        expect works(steps)
          and steps.sorted_by(piece => piece.id) == all.sorted_by(piece => piece.id)
        expect (steps == all) == works(all)
        if steps == all { kept += 1 } else { reordered += 1 }
      }
      :deadlock(ring) => {
        expect not can_finish([], all)

        // The pieces that are named can't be ordered even by themselves.
        named =
          all.filter(piece => ring.any(link => link.subject == piece.id or link.other == piece.id))
        expect named.size == ring.size and not can_finish([], named)
        deadlocks += 1
      }
    }
  }

  expect kept > 10 and reordered > 50 and deadlocks > 50
}
