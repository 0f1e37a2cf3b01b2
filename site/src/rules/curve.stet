// Turns a ring into short straight edges. The page draws and measures these same edges, so the
// picture and its area can't drift apart.
import ./shape { Point, Ring, board_size }

// Curves are placed on a finer grid than the points, so that they stay smooth on paper.
pub const cells_per_unit = 10
pub const board_cells = board_size * cells_per_unit

// How far a curve's control points reach along it. With this, eight points make a good circle.
const reach = 0.345
const units_per_edge = 7.0

pub type Cell = Int where 0 <= it <= board_cells
pub data Vertex { x: Cell, y: Cell }

pub fn flatten(ring: Ring) -> List<Vertex> {
  var vertices = List<Vertex>()
  for index in 0..ring.points.size {
    count = edge_count(ring.point(index), ring.point(index + 1))
    for step in 0..count {
      (x, y) = position_along(ring, index, F64(step) / F64(count))
      vertices.push(Vertex { x: to_cell(x), y: to_cell(y) })
    }
  }

  vertices
}

// Where the curve is, a fraction of the way from the point at `index` to the next one.
pub fn position_along(ring: Ring, index: Int, fraction: F64) -> (F64, F64) {
  (from, to) = (ring.point(index), ring.point(index + 1))
  leaving = control_point(ring.point(index - 1), from, to)
  arriving = control_point(ring.point(index + 2), to, from)
  x = bezier(F64(from.x), leaving.0, arriving.0, F64(to.x), fraction)
  y = bezier(F64(from.y), leaving.1, arriving.1, F64(to.y), fraction)
  (x, y)
}

fn edge_count(from: Point, to: Point) -> Int {
  if from.is_corner and to.is_corner { return 1 }
  (from.distance_to(to) / units_per_edge).to_int_clamped(5, 40)
}

// A curve leaves a smooth point parallel to the line between that point's neighbors.
fn control_point(behind: Point, point: Point, ahead: Point) -> (F64, F64) {
  gap = behind.distance_to(ahead)
  scale = if point.is_corner or gap == 0.0 { 0.0 } else { reach * point.distance_to(ahead) / gap }
  (F64(point.x) + F64(ahead.x - behind.x) * scale, F64(point.y) + F64(ahead.y - behind.y) * scale)
}

fn bezier(start: F64, leaving: F64, arriving: F64, end: F64, t: F64) -> F64 {
  s = 1.0 - t
  s * s * s * start + 3.0 * s * t * (s * leaving + t * arriving) + t * t * t * end
}

fn to_cell(units: F64) -> Cell {
  (units * F64(cells_per_unit)).round().to_int_clamped(0, board_cells)
}
