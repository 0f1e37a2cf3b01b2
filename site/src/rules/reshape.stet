// The changes that can be made to one ring. With `mirrors`, a symmetric ring stays symmetric.
import ./curve
import ./shape { Point, Ring, board_size, max_points, min_points, nearest_point }

const middle = board_size / 2
const least_size = 16
const snap_distance = 8

// What a ring is being pulled by.
pub type Grip = whole | size | point(Int)

pub fn pull(edit ring: Ring, grip: Grip, dx: Int, dy: Int, mirrors: Bool) {
  match grip {
    :whole => slide(edit ring, dx, dy)
    :size => resize(edit ring, dx, dy)
    :point(index) => move_point(edit ring, index, dx, dy, mirrors)
  }
}

// Stops at the board's edge, so that the ring isn't squashed against it.
fn slide(edit ring: Ring, dx: Int, dy: Int) {
  bounds = ring.bounds()
  across = dx.clamp(-bounds.left, board_size - bounds.right)
  down = dy.clamp(-bounds.top, board_size - bounds.bottom)
  ring.points = ring.points.map(point => Point { ..point, x: point.x + across, y: point.y + down })
}

// Adjusts a slide that would leave a ring nearly centered, so that it's exactly centered.
pub fn snapped(ring: Ring, dx: Int) -> Int {
  bounds = ring.bounds()
  to_center = middle - (bounds.left + bounds.right) / 2
  if (dx - to_center).abs() <= snap_distance { to_center } else { dx }
}

// Moves the bottom right corner of the ring's bounds, and keeps their middle in place.
fn resize(edit ring: Ring, dx: Int, dy: Int) {
  bounds = ring.bounds()
  ring.points = ring.points.map(point => {
    x = stretched(point.x, bounds.left, bounds.right, dx)
    y = stretched(point.y, bounds.top, bounds.bottom, dy)
    Point { ..nearest_point(x, y), is_corner: point.is_corner }
  })
}

fn stretched(position: Int, low: Int, high: Int, growth: Int) -> F64 {
  if low == high { return F64(position) }
  allowed = growth.clamp(min(0, (least_size - (high - low)) / 2), min(low, board_size - high))

  // Rounding the shift, and not the position, treats both sides alike.
  F64(position) + (F64(allowed * (2 * position - low - high)) / F64(high - low)).round()
}

fn move_point(edit ring: Ring, index: Int, dx: Int, dy: Int, mirrors: Bool) {
  start = ring.points[index]
  across = if mirrors and twin_of(ring, index) == index { 0 } else { dx }
  moved = nearest_point(F64(start.x + across), F64(start.y + dy))
  set_point(edit ring, index, Point { ..moved, is_corner: start.is_corner }, mirrors)
}

pub fn toggle_corner(edit ring: Ring, index: Int, mirrors: Bool) {
  point = ring.points[index]
  set_point(edit ring, index, Point { ..point, is_corner: not point.is_corner }, mirrors)
}

fn set_point(edit ring: Ring, index: Int, take point: Point, mirrors: Bool) {
  if mirrors and twin_of(ring, index) is some(twin) { ring.points[twin] = point.mirrored() }
  ring.points[index] = point
}

// Adds a point after the one at `index`, and returns its place, or none if the ring is full.
pub fn add_point(edit ring: Ring, index: Int, point: Point, mirrors: Bool) -> Int? {
  // The mirror reverses a ring's order, so the twin goes after the twin of the next point.
  twin_index = if mirrors { twin_of(ring, (index + 1) % ring.points.size) } else { none }
  var points = List<Point>(), place = 0
  for i, existing in ring.points {
    points.push(existing)
    if i == index {
      place = points.size
      points.push(point)
    }

    if i == twin_index and not (i == index and point.x == middle) {
      // Where both go on the same stretch, the one on the side that it starts from comes first.
      goes_first = i == index and (point.x < middle) != (existing.x < middle)
      if goes_first { place += 1 }
      points.insert(points.size - if goes_first { 1 } else { 0 }, point.mirrored())
    }
  }

  if points.size > max_points { return none }
  ring.points = points
  place
}

// Returns false if too few points would be left.
pub fn remove_point(edit ring: Ring, index: Int, mirrors: Bool) -> Bool {
  twin = if mirrors { twin_of(ring, index) } else { none }
  var points = List<Point>()
  for i, point in ring.points {
    if i != index and i != twin { points.push(point) }
  }

  if points.size < min_points { return false }
  ring.points = points
  true
}

// The point that's opposite this one, if the whole ring is symmetric. That may be the point itself.
fn twin_of(ring: Ring, index: Int) -> Int? {
  count = ring.points.size
  for turn in 0..count {
    var is_match = true, i = 0
    while is_match and i < count {
      is_match = ring.point(turn - i) == ring.points[i].mirrored()
      i += 1
    }

    if is_match { return (turn - index).floor_mod(count) }
  }

  none
}

// The spot on the outline that's nearest to `target`, and the index of the point before it.
pub fn nearest_spot(ring: Ring, target: Point) -> (Int, Point) {
  var best: (Int, Point) = (0, ring.points[0])
  for index in 0..ring.points.size {
    for step in 1..100 {
      spot = spot_along(ring, index, F64(step) / 100.0)
      if spot.distance_to(target) < best.1.distance_to(target) { best = (index, spot) }
    }
  }

  best
}

// A spot on a straight side is a corner, so that the side stays straight on each hand.
pub fn spot_along(ring: Ring, index: Int, fraction: F64) -> Point {
  (x, y) = curve.position_along(ring, index, fraction)
  is_corner = ring.point(index).is_corner and ring.point(index + 1).is_corner
  Point { ..nearest_point(x, y), is_corner }
}
