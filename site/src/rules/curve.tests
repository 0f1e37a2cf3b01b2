import ./samples { box }
import ./shape { oval }

test "corners are joined by straight edges" {
  vertices = flatten(box(10, 20, 30, 40)).map(vertex => (vertex.x, vertex.y))
  expect vertices == [(100, 200), (300, 200), (300, 400), (100, 400)]
}

test "eight smooth points make a circle" {
  for vertex in flatten(oval(500, 500, 400, 400)) {
    expect 3990.0 < F64(vertex.x - 5000).hypot(F64(vertex.y - 5000)) < 4010.0
  }
}

test "the curve goes through every point" (ring: Ring) {
  vertices = flatten(ring)
  for point in ring.points {
    expect vertices.has(Vertex { x: point.x * 10, y: point.y * 10 })
  }
}
