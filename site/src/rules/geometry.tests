pub fn segment(x: Int, y: Int, to_x: Int, to_y: Int) -> Segment {
  Segment { from: Spot { x: F64(x), y: F64(y) }, to: Spot { x: F64(to_x), y: F64(to_y) } }
}

test "a segment is cut to a frame, and kept if it runs along the border" {
  frame = Frame { left: 0.0, top: 0.0, right: 10.0, bottom: 10.0 }
  expect segment(-10, 0, 30, 20).within(frame) == segment(0, 5, 10, 10)
  expect segment(10, -5, 10, 5).within(frame) == segment(10, 0, 10, 5)
  expect segment(10, 5, 20, 5).within(frame) is none
  expect segment(8, 20, 20, 8).within(frame) is none
}
