// Finds an order of steps that works. Whether one piece has to wait for another depends only on
// those two, so an order exists unless some pieces wait for each other in a ring.
import ./pieces { Piece }
import ./problems { Problem, nothing_collides, parts_come_first }

// A deadlock has, for each piece of a ring, what would go wrong if it went in before the next one.
pub type Suggestion = order(List<Piece>) | deadlock(List<Problem>)

// Each step takes the first of `preferred` that needn't wait, so an order that works is kept as it
// is. `preferred` has to have every part that one of its fasteners joins.
pub fn suggest(preferred: [Piece]) -> Suggestion {
  claim if result is :order(steps) { nothing_collides(steps) and parts_come_first(steps) }

  count = preferred.size
  waits = List.filled_by(count, a => {
    List.filled_by(count, b => a != b and waits_for(preferred[a], preferred[b]))
  })

  var waiting_on = waits.map(row => row.count(is_waiting => is_waiting))
  var left = List.filled_by(count, at => at), steps = List<Piece>()
  while not left.is_empty() {
    ready = left.find_where(at => waiting_on[at] == 0) else return :deadlock(
      ring(left, waits).map(((a, b)) => why_it_waits(preferred[a], preferred[b]))
    )

    next = left.remove(ready)
    steps.push(preferred[next])
    for at in left {
      if waits[at][next] { waiting_on[at] -= 1 }
    }
  }

  if not problems.obstructions(steps).is_empty() or not problems.early_fasteners(steps).is_empty() {
    panic("the suggested order doesn't work")
  }

  :order(steps)
}

fn waits_for(piece: Piece, other: Piece) -> Bool {
  piece.joins(other.id) or other.obstruction(piece) is not none
}

fn why_it_waits(piece: Piece, other: Piece) -> Problem {
  if other.obstruction(piece) is some(obstruction) {
    problems.blocked(other, obstruction, piece)
  } else {
    problems.too_early(piece, other.id)
  }
}

// Returns the links of a ring. Every piece that's left waits for another, so following them has to
// come back to one that was already passed.
fn ring(left: [Int], waits: [List<Bool>]) -> List<(Int, Int)> {
  var links = List<(Int, Int)>(), at = left[0]
  loop {
    if links.find_where(link => link.0 == at) is some(start) { return links.split_off(start) }
    next = left.first_where(other => waits[at][other]) else panic("every piece left is waiting")
    links.push((at, next))
    at = next
  }
}
