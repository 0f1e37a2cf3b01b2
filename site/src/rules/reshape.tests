import ./samples { box, polygon }
import ./shape { Coordinate }

fn positions(ring: Ring) -> List<(Int, Int)> {
  ring.points.map(point => (Int(point.x), Int(point.y)))
}

fn pulled(take ring: Ring, grip: Grip, dx: Int, dy: Int, mirrors: Bool = true) -> Ring {
  pull(edit ring, grip, dx, dy, mirrors)
  ring
}

const gable = polygon([(500, 100), (700, 300), (700, 600), (300, 600), (300, 300)])

test "a ring stops at the board's edge, and keeps its shape" {
  expect pulled(box(100, 100, 300, 200), :whole, -500, 2000) == box(0, 900, 200, 1000)
}

test "a ring is resized about its middle, within limits" {
  ring = box(100, 100, 300, 200)
  expect pulled(ring, :size, 50, -20) == box(50, 120, 350, 180)
  expect pulled(ring, :size, 900, -900) == box(0, 142, 400, 158)
}

test "a point's twin follows it, but only with the mirror on" {
  expect positions(pulled(gable, :point(1), 50, 10))
    == [(500, 100), (750, 310), (700, 600), (300, 600), (250, 310)]
  expect positions(pulled(gable, :point(1), 50, 10, mirrors: false))
    == [(500, 100), (750, 310), (700, 600), (300, 600), (300, 300)]
}

test "a point on the mirror stays on it" {
  expect positions(pulled(gable, :point(0), 50, -500))[0] == (500, 0)
}

test "two points that are added across the mirror are in order" {
  x: Coordinate = each(400, 600)
  var ring = gable
  place = add_point(edit ring, 2, Point { x, y: 600 }, true) else panic("it's full")
  expect positions(ring)[2..6] == [(700, 600), (600, 600), (400, 600), (300, 600)]
  expect ring.points[place].x == x
}

test "a ring keeps from 3 to 120 points" {
  var ring = gable
  expect remove_point(edit ring, 1, true) and ring.points.size == 3
  expect not remove_point(edit ring, 0, true) and ring.points.size == 3
  for _ in 0..117 {
    expect add_point(edit ring, 0, Point { x: 1, y: 1 }, false) == 1
  }

  expect add_point(edit ring, 0, Point { x: 1, y: 1 }, false) is none
}

test "the nearest spot is on the outline" {
  expect nearest_spot(gable, Point { x: 720, y: 450 })
    == (1, Point { x: 700, y: 450, is_corner: true })
}

type Step = move(u8, i16, i16) | resize(i16, i16) | toggle(u8) | add(u8, Point) | remove(u8)

test "with the mirror on, a symmetric ring stays symmetric" (steps: List<Step>) {
  var ring = gable
  for step in steps {
    count = ring.points.size
    match step {
      :move(i, dx, dy) => pull(edit ring, :point(Int(i) % count), dx, dy, true)
      :resize(dx, dy) => pull(edit ring, :size, dx, dy, true)
      :toggle(i) => toggle_corner(edit ring, Int(i) % count, true)
      :add(i, point) => _ = add_point(edit ring, Int(i) % count, point, true)
      :remove(i) => _ = remove_point(edit ring, Int(i) % count, true)
    }

    expect ring.points.all(point => ring.points.has(point.mirrored()))
  }
}
