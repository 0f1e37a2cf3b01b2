import ./samples { box }
import ./shape { nearest_point }

fn line(from: (F64, F64), to: (F64, F64)) -> List<Point> {
  List.filled_by(50, i => {
    along = F64(i) / 50.0
    nearest_point(from.0 + (to.0 - from.0) * along, from.1 + (to.1 - from.1) * along)
  })
}

test "a drawn square comes out as four corners" {
  a = (100.0, 100.0)
  b = (400.0, 100.0)
  c = (400.0, 400.0)
  d = (100.0, 400.0)
  expect ring_from(line(a, b) + line(b, c) + line(c, d) + line(d, a), false)
    == box(100, 100, 400, 400)
}

test "a drawn circle comes out as a few smooth points" {
  stroke = List.filled_by(360, degrees => {
    angle = F64(degrees).to_radians()
    nearest_point(500.0 + 200.0 * angle.cos(), 500.0 + 200.0 * angle.sin())
  })

  ring = ring_from(stroke, true) else panic("no ring was made")
  expect ring.is_hole and ring.points.size == 16 and ring.points.all(point => not point.is_corner)
}

test "a tap makes a circle, and a straight line makes nothing" {
  expect ring_from([Point { x: 300, y: 300 }], false) == oval(300, 300, 90, 90)
  expect ring_from(line((0.0, 0.0), (500.0, 300.0)), false) is none
  expect ring_from([], false) is none
}

test "a long scribble is cut down to the most points that a ring can have" {
  scribble = List.filled_by(500, i => Point { x: i * 2, y: i % 2 * 900 })
  expect ring_from(scribble, false)?.points.size == max_points
}

test "no stroke makes it panic" (stroke: List<Point>) { _ = ring_from(stroke, false) }
