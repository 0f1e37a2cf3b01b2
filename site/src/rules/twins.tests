import ./samples { box, hole }

test "twins are added, changed and removed together" {
  var shape: Shape = [box(400, 0, 600, 900)]
  expect add_ring(edit shape, hole(100, 0, 200, 50), true) == 1
  expect shape.size == 3 and shape[2].is_hole and shape[2].bounds().left == 800

  replace_ring(edit shape, 2, hole(700, 0, 750, 50), true)
  expect shape[1].bounds().left == 250
  remove_ring(edit shape, 1, true)
  expect shape == [box(400, 0, 600, 900)]
}

test "with the mirror off, a twin is left alone" {
  var shape: Shape = []
  _ = add_ring(edit shape, box(100, 0, 200, 50), true)
  replace_ring(edit shape, 0, box(0, 0, 9, 9), false)
  expect shape[1].bounds().left == 800
}

test "a ring across the mirror has no twin, and a pair needs room for both" {
  var shape: Shape = []
  for i in 0..max_rings - 1 { expect add_ring(edit shape, box(400, 0, 501, 9), true) == i }
  expect add_ring(edit shape, box(0, 0, 9, 9), true) is none
  expect add_ring(edit shape, box(0, 0, 9, 9), false) == max_rings - 1
}
