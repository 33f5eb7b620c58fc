// Finds an order of steps that works. Whether one piece has to wait for another depends only on
// those two, so an order exists unless some pieces wait for each other in a ring.
part proofs/ordering

import ./names { Id }
import ./pieces { Piece, collides, depends_on, has_no_repeats }
import ./problems { Problem, nothing_collides, order_works, needs_come_first }

// A deadlock has, for each piece of a ring, what would go wrong if it went in before the next one.
pub type Suggestion = order(List<Piece>) | deadlock(List<Problem>)

// Whether the steps have each of the pieces once, and no others.
pub spec fn is_order_of(steps: [Piece], pieces: [Piece]) -> Bool {
  has_no_repeats(steps)
    and (every piece in steps { pieces.has(piece) })
    and every piece in pieces { steps.has(piece) }
}

// Whether all that each fastener needs is among the other pieces.
pub spec fn has_needed_pieces(pieces: [Piece]) -> Bool {
  every piece in pieces {
    every id: Id {
      if depends_on(piece, id) {
        id != piece.id and any other in pieces { other.id == id }
      }
    }
  }
}

// Each step takes the first of `preferred` that needn't wait, so an order that works is kept as it
// is.
pub fn suggest(preferred: [Piece]) -> Suggestion {
  proved require has_no_repeats(preferred) and has_needed_pieces(preferred)
  claim if result is :order(steps) { is_order_of(steps, preferred) and order_works(steps) }
  claim if result is :deadlock(_) {
    every steps: List<Piece> {
      if is_order_of(steps, preferred) { not order_works(steps) }
    }
  }

  claim never panics
  claim terminates

  count = preferred.size
  waits = table_of_waits(preferred)
  var waiting_on = waits.map(row => row.count(is_waiting => is_waiting))
  var left = List.filled_by(count, at => at), steps = List<Piece>()
  prove counts_waits(waiting_on, left, waits) by { first_counts(waiting_on, left, waits) }

  while not left.is_empty() {
    invariant is_under_way(preferred, steps, left)
    invariant counts_waits(waiting_on, left, waits)
    decreases left.size

    ready = left.find_where(at => waiting_on[at] == 0) else {
      prove all_wait(left, waits)
      prove every order: List<Piece> {
        if is_order_of(order, preferred) { not order_works(order) }
      } by {
        order_fails(order, preferred, left, waits)
      }

      var reasons = List<Problem>()
      for (a, b) in ring(left, waits) { reasons.push(why_it_waits(preferred[a], preferred[b])) }
      return :deadlock(reasons)
    }

    prove every other in left { not waits[left[ready]][other] }
    proof one_more_step(preferred, steps, left, ready, waits)
    spec (was_left, was_waiting_on) = (left, waiting_on)
    next = left.remove(ready)
    steps.push(preferred[next])
    for done, at in left {
      invariant waiting_on.size == count
      invariant every i in 0..left.size {
        waiting_on[left[i]]
          == was_waiting_on[left[i]] - if i < done and waits[left[i]][next] { 1 } else { 0 }
      }

      if waits[at][next] { waiting_on[at] -= 1 }
    }
  }

  :order(steps)
}

// Row `a` says which of the other pieces have to go in before piece `a`.
fn table_of_waits(pieces: [Piece]) -> List<List<Bool>> {
  claim is_table_of_waits(result, pieces)
  claim never panics

  var waits = List<List<Bool>>()
  for a, piece in pieces {
    invariant waits.size == a and every at in 0..a { is_row_of_waits(waits[at], pieces, at) }

    var row = List<Bool>()
    for b, other in pieces { row.push(a != b and waits_for(piece, other)) }
    waits.push(row)
  }

  waits
}

fn waits_for(piece: Piece, other: Piece) -> Bool {
  claim result == must_follow(piece, other)

  piece.needs(other.id) or other.obstruction(piece) is not none
}

fn why_it_waits(piece: Piece, other: Piece) -> Problem {
  if other.obstruction(piece) is some(obstruction) {
    problems.blocked(other, obstruction, piece)
  } else {
    problems.too_early(piece, other.id)
  }
}

// Returns the links of a ring. Every piece that's left waits for another, so following them has to
// come back to one that was already passed.
fn ring(left: [Int], waits: [List<Bool>]) -> List<(Int, Int)> {
  proved require not left.is_empty()
    and is_square(waits)
    and are_positions(left, waits.size)
    and all_wait(left, waits)
  claim every link in result {
    left.has(link.0) and left.has(link.1) and waits[link.0][link.1]
  }

  claim not result.is_empty()
  claim never panics
  claim terminates

  var links = List<(Int, Int)>(), at = left[0]
  loop {
    invariant left.has(at)

    // No piece is passed twice, so there can't be more links than pieces.
    invariant every later in 0..links.size {
      every earlier in 0..later { links[earlier].0 != links[later].0 }
    }

    decreases waits.size - links.size

    if links.find_where(link => link.0 == at) is some(start) { return links.split_off(start) }
    next = left.first_where(other => waits[at][other]) else panic("every piece left is waiting")
    links.push((at, next))
    proof pigeonhole_in_range(links, link => link.0, 0, waits.size)
    at = next
  }
}
