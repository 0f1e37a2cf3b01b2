// Turns a stroke of the pointer into a ring with a few points, which is then easy to reshape.
import ./shape { Point, Ring, max_points, min_points, oval }

// A stroke that stays this near to its start is a tap.
const tap_reach = 12.0

// The outline is sharp where it turns by more than about 70°.
const corner_cosine = 0.35

// A tap makes a circle. Returns none if the stroke is too straight to enclose anything.
pub fn ring_from(stroke: [Point], is_hole: Bool) -> Ring? {
  start = try stroke.first()
  extent = try stroke.map(point => point.distance_to(start)).max()
  if extent < tap_reach {
    radius = if is_hole { 35 } else { 90 }
    return Ring { ..oval(start.x, start.y, radius, radius), is_hole }
  }

  kept = key_points(stroke, (extent / 25.0).clamp(2.0, 7.0))
  if kept.size < min_points { return none }
  ring = Ring { points: kept }
  points = List.filled_by(kept.size, i => Point { ..kept[i], is_corner: is_sharp(ring, i) })
  Ring { points, is_hole }
}

// Keeps adding the point that's farthest from the outline so far, until all are within `tolerance`.
fn key_points(stroke: [Point], tolerance: F64) -> List<Point> {
  closed = stroke.list() + [stroke[0]]
  var kept: List<Int> = [0, stroke.size]
  while kept.size <= max_points {
    var worst = (tolerance, 0, 0)
    for place in 1..kept.size {
      (from, to) = (kept[place - 1], kept[place])
      for index in from + 1..to {
        distance = distance_from_side(closed[index], closed[from], closed[to])
        if distance > worst.0 { worst = (distance, place, index) }
      }
    }

    (_, place, index) = worst
    if place == 0 { break }
    kept.insert(place, index)
  }

  kept[..kept.size - 1].map(index => stroke[index])
}

fn distance_from_side(point: Point, from: Point, to: Point) -> F64 {
  squared_length = dot(from, to, to)
  along = if squared_length == 0.0 {
    0.0
  } else {
    (dot(from, point, to) / squared_length).clamp(0.0, 1.0)
  }

  dx = F64(point.x - from.x) - along * F64(to.x - from.x)
  dy = F64(point.y - from.y) - along * F64(to.y - from.y)
  dx.hypot(dy)
}

fn is_sharp(ring: Ring, index: Int) -> Bool {
  (before, point, after) = (ring.point(index - 1), ring.point(index), ring.point(index + 1))
  -dot(point, before, after) < corner_cosine * point.distance_to(before) * point.distance_to(after)
}

// The dot product of the steps from `origin` to `a` and to `b`.
fn dot(origin: Point, a: Point, b: Point) -> F64 {
  F64((a.x - origin.x) * (b.x - origin.x) + (a.y - origin.y) * (b.y - origin.y))
}
