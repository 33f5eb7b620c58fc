// Rectangular blocks, and whether one gets in the way of another. Lengths are whole millimetres,
// so every test here is exact. Blocks that only touch aren't in each other's way.
import json { Json }

pub type Coordinate = Int where -1_000_000 <= it <= 1_000_000

pub type Diameter = Coordinate where it > 0

// Where something starts and ends along one axis.
pub type Span = (Coordinate, Coordinate) where it.0 < it.1, "must start before it ends"

// As seen from the front of the piece, x runs to the right, y to the back, and z up.
pub data Block is Json { x: Span, y: Span, z: Span }

type Heading = Int where -1 <= it <= 1

// The way that something travels.
pub table Direction | x: Heading | y: Heading | z: Heading {
  right             | 1          | 0          | 0
  left              | -1         | 0          | 0
  backward          | 0          | 1          | 0
  forward           | 0          | -1         | 0
  up                | 0          | 0          | 1
  down              | 0          | 0          | -1
}

pub Direction is Json

pub fn Direction.is_opposite(self, other: Direction) -> Bool {
  claim result
    == ((self, other) is (:right, :left)
      | (:left, :right)
      | (:backward, :forward)
      | (:forward, :backward)
      | (:up, :down)
      | (:down, :up))

  @x == -other.x and @y == -other.y and @z == -other.z
}

// Whether the block, moved back by `distance` against `direction`, shares space with the obstacle.
pub spec fn clashes_at(block: Block, direction: Direction, distance: Int, obstacle: Block) -> Bool {
  clashes_along(block.x, direction.x * distance, obstacle.x)
    and clashes_along(block.y, direction.y * distance, obstacle.y)
    and clashes_along(block.z, direction.z * distance, obstacle.z)
}

spec fn clashes_along(span: Span, moved_back: Int, obstacle: Span) -> Bool {
  max(span.0 - moved_back, obstacle.0) < min(span.1 - moved_back, obstacle.1)
}

pub spec fn shares_space(a: Block, b: Block) -> Bool {
  clashes_along(a.x, 0, b.x) and clashes_along(a.y, 0, b.y) and clashes_along(a.z, 0, b.z)
}

// Whether the block meets the obstacle anywhere on its way in from far away, or where it stops.
pub spec fn moves_through(block: Block, direction: Direction, obstacle: Block) -> Bool {
  any distance: Int {
    distance >= 0 and clashes_at(block, direction, distance, obstacle)
  }
}

// Whether a round shaft shares space with the obstacle. It runs down the middle of `around`, from
// end to end, so it doesn't fill that block's corners.
pub spec fn shaft_meets(around: Block, axis: Direction, diameter: Int, obstacle: Block) -> Bool {
  shares_space(around, obstacle) and match axis {
    :right | :left => circle_meets(around.y, around.z, diameter, obstacle.y, obstacle.z)
    :backward | :forward => circle_meets(around.x, around.z, diameter, obstacle.x, obstacle.z)
    :up | :down => circle_meets(around.x, around.y, diameter, obstacle.x, obstacle.y)
  }
}

// Whether some point of a rectangle is inside the circle that's centered on spans `a` and `b`. The
// point is in half millimetres, so the circle's radius is `diameter`.
spec fn circle_meets(a: Span, b: Span, diameter: Int, side_a: Span, side_b: Span) -> Bool {
  any from_a: Int, from_b: Int {
    leads_into(a, from_a, side_a)
      and leads_into(b, from_b, side_b)
      and from_a * from_a + from_b * from_b < diameter * diameter
  }
}

spec fn leads_into(span: Span, from_middle: Int, side: Span) -> Bool {
  opaque

  2 * side.0 <= span.0 + span.1 + from_middle <= 2 * side.1
}

// Whether the lines down the middle of two shafts cross at a right angle, strictly between the ends
// of each.
pub spec fn axes_cross(a: Block, a_axis: Direction, b: Block, b_axis: Direction) -> Bool {
  a_axis.x * b_axis.x + a_axis.y * b_axis.y + a_axis.z * b_axis.z == 0
    and share_a_point(a.x, a_axis.x, b.x, b_axis.x)
    and share_a_point(a.y, a_axis.y, b.y, b_axis.y)
    and share_a_point(a.z, a_axis.z, b.z, b_axis.z)
}

spec fn share_a_point(a: Span, a_heading: Int, b: Span, b_heading: Int) -> Bool {
  any point: Int {
    is_on_axis(point, a, a_heading) and is_on_axis(point, b, b_heading)
  }
}

// The point is in half millimetres.
spec fn is_on_axis(point: Int, span: Span, heading: Int) -> Bool {
  if heading == 0 { point == span.0 + span.1 } else { 2 * span.0 < point < 2 * span.1 }
}

// Whether the block has the shaft's axis down its middle, and goes past neither of its ends.
pub spec fn is_on_shaft(block: Block, shaft: Block, axis: Direction) -> Bool {
  (is_on_x, is_on_y, is_on_z) = (
    has_same_middle(block.x, shaft.x),
    has_same_middle(block.y, shaft.y),
    has_same_middle(block.z, shaft.z),
  )
  match axis {
    :right | :left => is_within(block.x, shaft.x) and is_on_y and is_on_z
    :backward | :forward => is_within(block.y, shaft.y) and is_on_x and is_on_z
    :up | :down => is_within(block.z, shaft.z) and is_on_x and is_on_y
  }
}

spec fn has_same_middle(a: Span, b: Span) -> Bool { a.0 + a.1 == b.0 + b.1 }

pub spec fn is_within(span: Span, outer: Span) -> Bool { outer.0 <= span.0 and span.1 <= outer.1 }

// A point on the surface counts.
pub fn Block.contains(self, x: Int, y: Int, z: Int) -> Bool {
  @x.0 <= x <= @x.1 and @y.0 <= y <= @y.1 and @z.0 <= z <= @z.1
}

pub fn Block.overlaps(self, other: Block) -> Bool {
  claim result == shares_space(self, other)

  crosses(@x, 0, other.x) and crosses(@y, 0, other.y) and crosses(@z, 0, other.z)
}

// Whether the round shaft that runs down the middle of this block shares space with the obstacle.
pub fn Block.shaft_overlaps(self, axis: Direction, diameter: Diameter, obstacle: Block) -> Bool {
  claim result == shaft_meets(self, axis, diameter, obstacle)

  @overlaps(obstacle) and match axis {
    :right | :left => circle_overlaps(@y, @z, diameter, obstacle.y, obstacle.z)
    :backward | :forward => circle_overlaps(@x, @z, diameter, obstacle.x, obstacle.z)
    :up | :down => circle_overlaps(@x, @y, diameter, obstacle.x, obstacle.y)
  }
}

pub fn Block.is_blocked_by(self, direction: Direction, obstacle: Block) -> Bool {
  claim result == moves_through(self, direction, obstacle)

  is_blocked = crosses(@x, direction.x, obstacle.x)
    and crosses(@y, direction.y, obstacle.y)
    and crosses(@z, direction.z, obstacle.z)

  // If they meet at all, they do so at this distance, just before the block comes clear.
  spec last_contact = max(0, match direction {
    :right => @x.0 - obstacle.x.1 + 1
    :left => obstacle.x.0 - @x.1 + 1
    :backward => @y.0 - obstacle.y.1 + 1
    :forward => obstacle.y.0 - @y.1 + 1
    :up => @z.0 - obstacle.z.1 + 1
    :down => obstacle.z.0 - @z.1 + 1
  })

  prove if is_blocked { clashes_at(self, direction, last_contact, obstacle) }

  is_blocked
}

// Whether a span that arrives with this heading passes over any of the obstacle.
fn crosses(span: Span, heading: Heading, obstacle: Span) -> Bool {
  (heading > 0 or span.0 < obstacle.1) and (heading < 0 or obstacle.0 < span.1)
}

fn circle_overlaps(a: Span, b: Span, diameter: Diameter, side_a: Span, side_b: Span) -> Bool {
  claim result == circle_meets(a, b, diameter, side_a, side_b)

  (from_a, from_b) = (nearest_offset(a, side_a), nearest_offset(b, side_b))
  from_a * from_a + from_b * from_b < diameter * diameter
}

// How far it is from the middle of the span to the nearest point of `side`, in half millimetres.
fn nearest_offset(span: Span, side: Span) -> Int {
  claim leads_into(span, result, side)
  claim every other: Int {
    if leads_into(span, other, side) { result * result <= other * other }
  }

  middle = span.0 + span.1
  nearest = middle.clamp(2 * side.0, 2 * side.1) - middle
  prove every other: Int {
    if leads_into(span, other, side) { nearest * nearest <= other * other }
  } by {
    squares_grow(nearest, other)
  }

  nearest
}

proof fn squares_grow(near: Int, far: Int) {
  claim if near == 0 or 0 < near <= far or far <= near < 0 { near * near <= far * far }
}

pub fn Block.crosses_axis(self, axis: Direction, other: Block, other_axis: Direction) -> Bool {
  claim result == axes_cross(self, axis, other, other_axis)

  axes_meet(@x, axis.x, other.x, other_axis.x)
    and axes_meet(@y, axis.y, other.y, other_axis.y)
    and axes_meet(@z, axis.z, other.z, other_axis.z)
}

fn axes_meet(a: Span, a_heading: Heading, b: Span, b_heading: Heading) -> Bool {
  claim result == (a_heading * b_heading == 0 and share_a_point(a, a_heading, b, b_heading))

  (a_middle, b_middle) = (a.0 + a.1, b.0 + b.1)
  spec point = if a_heading == 0 { a_middle } else { b_middle }
  prove if is_on_axis(point, a, a_heading) and is_on_axis(point, b, b_heading) {
    share_a_point(a, a_heading, b, b_heading)
  }

  match (a_heading, b_heading) {
    (0, 0) => a_middle == b_middle
    (0, _) => 2 * b.0 < a_middle < 2 * b.1
    (_, 0) => 2 * a.0 < b_middle < 2 * a.1
    else => false  // They're parallel.
  }
}

pub fn Block.lies_on(self, shaft: Block, axis: Direction) -> Bool {
  claim result == is_on_shaft(self, shaft, axis)

  lies_along(@x, shaft.x, axis.x)
    and lies_along(@y, shaft.y, axis.y)
    and lies_along(@z, shaft.z, axis.z)
}

fn lies_along(span: Span, shaft: Span, heading: Heading) -> Bool {
  if heading == 0 { return span.0 + span.1 == shaft.0 + shaft.1 }
  shaft.0 <= span.0 and span.1 <= shaft.1
}
