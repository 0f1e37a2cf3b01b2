// A shape as the designer edits it: rings of points on a square board, where y grows downward.
import json { Json }

pub const board_size = 1000
pub const min_points = 3
pub const max_points = 120
pub const max_rings = 40

pub type Coordinate = Int where 0 <= it <= board_size

// The outline bends smoothly through a point, unless that's a corner.
pub data Point is Json { x: Coordinate, y: Coordinate, is_corner: Bool = false }

pub type Points = List<Point> where min_points <= it.size <= max_points

// A closed outline. It's a part of the picture, or a hole that's cut through all of the parts.
pub data Ring is Json { points: Points, is_hole: Bool = false }

pub type Shape = List<Ring> where it.size <= max_rings

// The point of the board that's nearest to a position, which may be off the board.
pub fn nearest_point(x: F64, y: F64) -> Point {
  Point { x: x.round().to_int_clamped(0, board_size), y: y.round().to_int_clamped(0, board_size) }
}

pub fn Point.distance_to(self, other: Point) -> F64 { F64(@x - other.x).hypot(F64(@y - other.y)) }

// The point at an index that may have gone round the ring in either direction.
pub fn Ring.point(self, index: Int) -> Point { @points[index.floor_mod(@points.size)] }

// The board's mirror runs down its middle.
pub fn Point.mirrored(self) -> Point { Point { ..self, x: board_size - @x } }

pub fn Ring.mirrored(self) -> Ring {
  Ring { ..self, points: @points.map(point => point.mirrored()) }
}

pub fn oval(x: Int, y: Int, across: Int, down: Int) -> Ring {
  points = List.filled_by(8, i => {
    angle = (F64(i) * 45.0).to_radians()
    (dx, dy) = ((F64(across) * angle.sin()).round(), (F64(down) * angle.cos()).round())
    nearest_point(F64(x) + dx, F64(y) - dy)
  })

  Ring { points }
}

// The smallest box that holds a ring's points.
pub data Bounds { left: Int, top: Int, right: Int, bottom: Int }

pub fn Ring.bounds(self) -> Bounds {
  var bounds = Bounds { left: board_size, top: board_size, right: 0, bottom: 0 }
  for point in @points {
    (bounds.left, bounds.right) = (min(bounds.left, point.x), max(bounds.right, point.x))
    (bounds.top, bounds.bottom) = (min(bounds.top, point.y), max(bounds.bottom, point.y))
  }

  bounds
}

pub fn Bounds.width(self) -> Int { @right - @left }

pub fn Bounds.height(self) -> Int { @bottom - @top }
