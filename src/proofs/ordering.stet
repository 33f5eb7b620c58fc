// Why `suggest` finds an order whenever there is one. `left` has the positions of the pieces that
// have no step yet.
part of ordering

spec fn must_follow(piece: Piece, other: Piece) -> Bool {
  opaque

  depends_on(piece, other.id) or collides(other, piece)
}

spec fn is_square(waits: [List<Bool>]) -> Bool {
  every row in waits { row.size == waits.size }
}

spec fn is_row_of_waits(row: [Bool], pieces: [Piece], a: Int) -> Bool {
  0 <= a < pieces.size
    and row.size == pieces.size
    and every b in 0..pieces.size { row[b] == (a != b and must_follow(pieces[a], pieces[b])) }
}

spec fn is_table_of_waits(waits: [List<Bool>], pieces: [Piece]) -> Bool {
  waits.size == pieces.size
    and is_square(waits)
    and every a in 0..pieces.size { is_row_of_waits(waits[a], pieces, a) }
}

spec fn are_positions(left: [Int], count: Int) -> Bool {
  (every at in left { 0 <= at < count }) and every later in 0..left.size {
    every earlier in 0..later { left[earlier] < left[later] }
  }
}

// The steps so far work, and none of them should have waited for a piece that's left.
spec fn is_under_way(pieces: [Piece], steps: [Piece], left: [Int]) -> Bool {
  are_positions(left, pieces.size)
    and steps.size + left.size == pieces.size
    and has_no_repeats(steps)
    and order_works(steps)
    and (every piece in steps { pieces.has(piece) })
    and (every at in 0..pieces.size { left.has(at) or steps.has(pieces[at]) })
    and every piece in steps {
      every at in left {
        piece.id != pieces[at].id and not must_follow(piece, pieces[at])
      }
    }
}

spec fn wait_count(row: [Bool], left: [Int]) -> Int { left.count(other => row.get(other) == true) }

spec fn counts_waits(waiting_on: [Int], left: [Int], waits: [List<Bool>]) -> Bool {
  waiting_on.size == waits.size and every at in left {
    0 <= at < waits.size and waiting_on[at] == wait_count(waits[at], left)
  }
}

spec fn all_wait(left: [Int], waits: [List<Bool>]) -> Bool {
  every at in left {
    waits.get(at) is some(row) and any other in left { row.get(other) == true }
  }
}

proof fn first_counts(waiting_on: [Int], left: [Int], waits: [List<Bool>]) {
  require is_square(waits) and left == range_list(0, waits.size) and waiting_on.size == waits.size
  require every at in 0..waits.size { waiting_on[at] == waits[at].count(is_waiting => is_waiting) }
  claim counts_waits(waiting_on, left, waits)
}

proof fn one_more_step(
  pieces: [Piece],
  steps: [Piece],
  left: [Int],
  ready: Int,
  waits: [List<Bool>],
) {
  require has_no_repeats(pieces) and has_needed_pieces(pieces) and is_table_of_waits(waits, pieces)
  require is_under_way(pieces, steps, left) and 0 <= ready < left.size
  require every other in left { not waits[left[ready]][other] }
  claim is_under_way(pieces, steps + [pieces[left[ready]]], left.without(ready))
}

// In any order, the first of the pieces that are left comes before one that it has to follow.
proof fn order_fails(steps: [Piece], pieces: [Piece], left: [Int], waits: [List<Bool>]) {
  require has_no_repeats(pieces) and is_table_of_waits(waits, pieces) and is_order_of(steps, pieces)
  require not left.is_empty() and are_positions(left, pieces.size) and all_wait(left, waits)
  claim not order_works(steps)

  first = steps.find_where(piece => left.any(at => pieces.get(at) == piece)) else return
  at = left.first_where(at => pieces.get(at) == steps[first]) else return
  other = left.first_where(other => waits[at].get(other) == true) else return
  later = steps.find(pieces[other]) else return
  out_of_order(steps, first, later)
}

proof fn out_of_order(steps: [Piece], first: Int, later: Int) {
  require has_no_repeats(steps)
    and 0 <= first < later < steps.size
    and must_follow(steps[first], steps[later])
  claim not order_works(steps)
}
