// Shapes whose areas are easy to work out by hand.
import ./design { Design }
import ./gauge { Gauge }
import ./profile
import ./scan
import ./shape { Coordinate, Point, Ring }

pub fn polygon(corners: [(Coordinate, Coordinate)], is_hole: Bool = false) -> Ring {
  Ring { points: corners.map(((x, y)) => Point { x, y, is_corner: true }), is_hole }
}

pub fn box(left: Coordinate, top: Coordinate, right: Coordinate, bottom: Coordinate) -> Ring {
  polygon([(left, top), (right, top), (right, bottom), (left, bottom)])
}

pub fn hole(left: Coordinate, top: Coordinate, right: Coordinate, bottom: Coordinate) -> Ring {
  Ring { ..box(left, top, right, bottom), is_hole: true }
}

pub fn gauge_of(design: Design) -> Gauge {
  Gauge(design, profile.measure(design.shape.map(scan.outline_of)) else panic("nothing is painted"))
}
